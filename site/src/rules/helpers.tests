// Small pieces and cloths with round numbers, for answers that can be worked out by hand.
import ./chorus { Chorus, Entry }
import ./cloth { Cloth, Repeat, Shrinkage }
import ./cuts { Side, Spot, cuts_of }
import ./geometry { Point }
import ./layout { Layout, Placed }
import ./pattern { Notch, Pattern, Seam }
import ./piece { Corner, Cutting, Piece }
import ./stretching { Stretch }

pub fn at(across: Int, along: Int) -> Point { Point { across, along } }

pub fn polygon(points: [(Int, Int)], cutting: Cutting = :single) -> Piece {
  corners = points.map(((across, along)) => Corner { at: at(across, along) })
  Piece { name: "Panel", corners, cutting }
}

pub fn rectangle(width: Int, length: Int, cutting: Cutting = :single) -> Piece {
  polygon([(0, 0), (width, 0), (width, length), (0, length)], cutting: cutting)
}

// It's a metre wide and doesn't shrink. Its repeat is 100 mm along and 80 mm across.
pub fn plaid(is_one_way: Bool = false) -> Cloth {
  Cloth { width: 1000, repeat_along: 100, repeat_across: 80, is_one_way }
}

// The pieces' ids count from 1, and there's 10 mm of seam allowance.
pub fn pattern_of(pieces: [Piece], seams: [Seam] = []) -> Pattern {
  var pattern = Pattern { seams, allowance: 10 }
  for i, piece in pieces { pattern.pieces[i + 1] = piece }
  pattern
}

// It's one-way, 150 cm wide and doesn't shrink.
pub fn wool(along: Repeat = 160, across: Repeat = 140) -> Cloth {
  Cloth { width: 1500, repeat_along: along, repeat_across: across, is_one_way: true }
}

// The same as `pattern_of`, with 15 mm of seam allowance.
pub fn costume_of(pieces: [Piece], seams: [Seam] = []) -> Pattern {
  Pattern { ..pattern_of(pieces, seams: seams), allowance: 15 }
}

pub fn named(name: Str, take piece: Piece) -> Piece { Piece { ..piece, name } }

pub fn spot(across: Int, along: Int, is_turned: Bool = false) -> Spot {
  Spot { at: at(across, along), is_turned }
}

pub fn laid_at(cloth: Cloth, pattern: Pattern, spots: [Spot]) -> Layout {
  required = cuts_of(pattern.pieces)
  Layout(cloth, pattern, List.filled_by(spots.size, i => Placed {
    cut: required[i],
    spot: spots[i],
  }))
}

pub fn entry(name: Str, costumes: Int, width: Int = 100, length: Int = 100) -> Entry {
  Entry { name, costumes, stretch: Stretch { width, length } }
}

// The sizes' ids count from 1. The first keeps this layout, unless it's stretched.
pub fn chorus_of(layout: Layout, entries: [Entry]) -> Chorus {
  var chorus = Chorus(layout)
  for i, it in entries {
    if i > 0 { chorus.add_size() }
    chorus.enter(i + 1, it)
  }

  chorus
}

pub fn seam(first: Int, first_at: Point, second: Int, second_at: Point) -> Seam {
  Seam {
    first: Notch { piece: first, at: first_at },
    second: Notch { piece: second, at: second_at },
  }
}

// The slow and plain way to find how far apart two outlines are. It's 0 if they overlap.
pub fn gap_between(first: [Point], second: [Point]) -> F64 {
  if geometry.encloses(first, second[0]) or geometry.encloses(second, first[0]) { return 0.0 }
  var gap = F64.infinity()
  for a in geometry.edges(first) {
    for b in geometry.edges(second) {
      if a.crosses(b) { return 0.0 }
      gap = min(gap, min(distance_from(a, b.from), distance_from(b, a.from)))
    }
  }

  gap
}

// How far a point is from a piece, which is 0 if the outline winds round it an odd number of times.
pub fn distance_outside(outline: [Point], point: Point) -> F64 {
  var angle = 0.0, distance = F64.infinity()
  for edge in geometry.edges(outline) {
    (a, b) = (edge.from.minus(point), edge.to.minus(point))
    angle += F64(a.across * b.along - a.along * b.across)
      .atan2(F64(a.across * b.across + a.along * b.along))
    distance = min(distance, distance_from(edge, point))
  }

  if geometry.rounded(angle.to_degrees() / 360.0) % 2 == 0 { distance } else { 0.0 }
}

fn distance_from(edge: geometry.Edge, point: Point) -> F64 {
  (run, reach) = (edge.to.minus(edge.from), point.minus(edge.from))
  (x, y) = (F64(run.across), F64(run.along))
  share = ((F64(reach.across) * x + F64(reach.along) * y) / max(x * x + y * y, 1.0)).clamp(0.0, 1.0)
  (F64(reach.across) - share * x).hypot(F64(reach.along) - share * y)
}

// Whether every copy and side of a seam is under a millimetre from the same part of the repeat.
// This is the slow and plain way, which goes by the cloth's own fields.
pub fn is_on_stripes(layout: Layout, joined: Seam) -> Bool {
  cloth = layout.cloth
  for (first, first_side) in places_of(layout, joined.first) {
    for (second, second_side) in places_of(layout, joined.second) {
      if (first_side != second_side) != joined.joins_opposites { continue }
      apart = first.minus(second)
      along = is_whole_repeats(apart.along, cloth.repeat_along, cloth.shrinkage_along)
      across = is_whole_repeats(apart.across, cloth.repeat_across, cloth.shrinkage_across)
      if (joined.stripes != :long and not along) or (joined.stripes != :cross and not across) {
        return false
      }
    }
  }

  true
}

pub fn places_of(layout: Layout, notch: Notch) -> List<(Point, Side)> {
  layout.placed.filter(it => it.cut.piece == notch.piece).flat_map(it => {
    it.cut.sides()
      .map(side => (cuts.turned_if(it.spot.locate(notch.at, side), it.spot.is_turned), side))
  })
}

fn is_whole_repeats(distance: Int, repeat: Repeat, shrinkage: Shrinkage) -> Bool {
  (step, millimetre) = (repeat.units * (10_000 - shrinkage.units), 1_000_000_000)
  var rest = distance.abs() * millimetre
  while rest >= millimetre { rest -= step }
  rest > -millimetre
}
