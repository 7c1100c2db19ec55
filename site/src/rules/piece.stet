// A pattern piece, as it's drawn: upright, with the grain running down it. Its outline is the
// stitching line, and the seam allowance is added round that.
import ./geometry { Bounds, Point, Share }

pub const max_side = 3000
pub const min_side = 20
pub const max_corners = 60
pub const max_copies = 6

// A curve is drawn as this many straight edges.
const curve_steps = 8

// A point that's this many millimetres from an outline, or nearer, is on it.
pub const on_the_line = 2

pub table Cutting | label: Str {
  single          | "Just as drawn"
  pair            | "Left and right"
  on_fold         | "On the fold"
}

// The outline passes through a sharp corner, and bends toward a curved one.
pub data Corner { at: Point, is_curved: Bool = false }

pub type Copies = Int where 1 <= it <= max_copies

// `copies` counts pairs, for a piece that's cut as a pair.
pub data Piece {
  name: Text,
  corners: List<Corner>,
  cutting: Cutting = :pair,
  copies: Copies = 1,
  is_same_in_every_size: Bool = false,
}

pub table Flaw     | advice: Str {
  too_few_corners  | "A piece needs at least three corners."
  too_many_corners | "A piece can have up to 60 corners."
  too_large        | "A piece can be up to 3 m each way."
  too_small        | "A piece has to be at least 2 cm each way."
  crossed          | "The outline can't cross itself."
  no_fold_edge     | "A piece on the fold needs a straight, upright edge on its left."
}

// Says why this piece couldn't be cut, if there's a reason.
pub fn Piece.flaw(self) -> Flaw? {
  claim if result is none and @cutting == :on_fold { lies_against_fold(@outline()) }

  if @corners.size < 3 { return :too_few_corners }
  if @corners.size > max_corners { return :too_many_corners }
  if not @corners.all(corner => is_on_paper(corner.at)) { return :too_large }

  outline = @outline()
  bounds = Bounds.of(outline)
  if geometry.crosses_itself(outline) { return :crossed }
  if min(bounds.width(), bounds.length()) < min_side { return :too_small }
  if geometry.area(outline) < min_side * min_side / 2 { return :too_small }
  if @lacks_fold_edge() { return :no_fold_edge }
  none
}

pub fn is_on_paper(point: Point) -> Bool {
  0 <= point.across <= max_side and 0 <= point.along <= max_side
}

// The fold is the left edge of the paper. The outline has a whole edge on it, and doesn't cross it.
pub spec fn lies_against_fold(outline: [Point]) -> Bool {
  (every point in outline { point.across >= 0 }) and has_edge_on_fold(outline)
}

pub spec fn has_edge_on_fold(outline: [Point]) -> Bool {
  any i in 0..outline.size {
    next = outline[if i + 1 < outline.size { i + 1 } else { 0 }]
    outline[i].across == 0 and next.across == 0 and outline[i].along != next.along
  }
}

pub fn Piece.lacks_fold_edge(self) -> Bool {
  @cutting == :on_fold and not has_fold_edge(@outline())
}

fn has_fold_edge(outline: [Point]) -> Bool {
  claim result == lies_against_fold(outline)

  outline.all(point => point.across >= 0) and geometry.edges(outline).any(edge => {
    edge.from.across == 0 and edge.to.across == 0 and edge.from != edge.to
  })
}

// The point is inside the outline, or within 2 mm of it.
pub spec fn is_on_piece(outline: [Point], point: Point) -> Bool {
  opaque
  geometry.encloses(outline, point) or is_on_line(outline, point)
}

// The point is within 2 mm of the outline, on either side of it.
pub spec fn is_on_line(outline: [Point], point: Point) -> Bool {
  any edge in geometry.edges(outline) {
    any share: Share { edge.is_within_at(share, 2, point) }
  }
}

pub fn Piece.has_point(self, point: Point) -> Bool {
  claim if result { is_on_piece(@outline(), point) }

  geometry.encloses(@outline(), point) or @has_on_outline(point)
}

pub fn Piece.has_on_outline(self, point: Point) -> Bool {
  claim result == is_on_line(@outline(), point)

  geometry.edges(@outline()).any(edge => edge.is_within(on_the_line, point))
}

pub fn Piece.outline(self) -> List<Point> { outline_of(@corners) }
pub fn Piece.bounds(self) -> Bounds { Bounds.of(@outline()) }

pub fn outline_of(corners: [Corner]) -> List<Point> {
  claim every corner in corners { corner.is_curved or result.has(corner.at) }
  claim if every corner in corners { not corner.is_curved } {
    result.size == corners.size and every i, corner in corners { result[i] == corner.at }
  }

  var points = List<Point>()
  for i, corner in corners {
    if not corner.is_curved {
      points.push(corner.at)
      continue
    }

    start = curve_end(corner, corners[(i + corners.size - 1) % corners.size])
    end = curve_end(corner, corners[(i + 1) % corners.size])
    for step in 1..=curve_steps {
      share = F64(step) / F64(curve_steps)
      points.push(start.toward(corner.at, share).toward(corner.at.toward(end, share), share))
    }
  }

  points
}

// Two curves in a row meet halfway between their corners, which makes the join smooth.
fn curve_end(corner: Corner, neighbor: Corner) -> Point {
  if neighbor.is_curved { corner.at.toward(neighbor.at, 0.5) } else { neighbor.at }
}

// How far the piece is from the top left corner of its paper.
pub fn Piece.margin(self) -> Point { Bounds.of(@corners.map(corner => corner.at)).low }

pub fn Piece.moved(take self, to: fn(Point) -> Point) -> Piece {
  for edit corner in @corners { corner.at = to(corner.at) }
  self
}

// Brings a point onto the piece, at the nearest place on its outline. It stays where it is if it's
// inside, or no more than `leeway` outside.
pub fn Piece.nearest_point(self, point: Point, leeway: Int = 0) -> Point {
  outline = @outline()
  can_stay = geometry.encloses(outline, point)
    or geometry.edges(outline).any(edge => edge.is_within(leeway, point))
  if can_stay { point } else { geometry.nearest_on(outline, point) }
}

// A piece on the fold can't cross it, and keeps an edge against it.
pub fn Piece.with_corner_at(self, index: Size, to: Point) -> Piece {
  var moved = self
  moved.corners[index].at = to
  if @cutting == :on_fold and (to.across < 0 or not has_fold_edge(moved.outline())) {
    moved.corners[index].at.across = 0
  }

  moved
}

// Halfway from one corner to the next.
pub fn Piece.midpoint_after(self, index: Size) -> Point {
  @corners[index].at.toward(@corners[(index + 1) % @corners.size].at, 0.5)
}

// The new corner comes just after `index`. One that's added between two curves is a curve too.
pub fn Piece.with_corner_after(self, index: Size) -> Piece {
  is_curved = @corners[index].is_curved and @corners[(index + 1) % @corners.size].is_curved
  var grown = self
  grown.corners.insert(index + 1, Corner { at: @midpoint_after(index), is_curved })
  grown
}
