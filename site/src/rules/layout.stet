// A cutting layout. Only this file can make one, so no layout anywhere breaks the claims below.
import json { Json }
import ./cloth { Cloth }
import ./cuts { Cut, Spot, cuts_of }
import ./geometry { Bounds, Edge, Point }
import ./pattern { Pattern }
import ./piece

// A pinned cut was put there by hand, and the others are arranged round it.
pub data Placed { cut: Cut, spot: Spot, is_pinned: Bool = false }

pub type Layout {
  pub readonly cloth: Cloth,
  pub readonly pattern: Pattern,
  pub readonly placed: List<Placed>,
}
  // It has just the cuts that the pattern calls for, once each.
  claim @placed.map(it => it.cut) == cuts_of(@pattern.pieces)
  // On one-way cloth, nothing is upside down.
  claim every it in @placed { not (@cloth.is_one_way and it.spot.is_turned) }
  // What's cut on the fold is against it.
  claim every it in @placed { it.cut.hand != :both or it.spot.at.across == 0 }

// A saved layout that breaks a claim isn't read.
pub Layout is Json

// `proposed` has a spot for each of the pattern's cuts, in order. It can come from anywhere, since
// a spot that breaks a rule is put right.
pub fn Layout.new(take cloth: Cloth, take pattern: Pattern, proposed: [Placed]) -> Layout {
  require proposed.size == cuts_of(pattern.pieces).size
  claim result.is_of(cloth, pattern)
  claim result.placed.size == proposed.size and every i, it in result.placed {
    it.is_pinned == proposed[i].is_pinned
      and it.spot == lawful_spot(cloth, it.cut, proposed[i].spot)
  }

  var placed = List<Placed>()
  for i, cut in cuts_of(pattern.pieces) {
    placed.push(Placed { ..proposed[i], cut, spot: lawful_spot(cloth, cut, proposed[i].spot) })
  }

  Layout { cloth, pattern, placed }
}

pub spec fn Layout.is_of(self, cloth: Cloth, pattern: Pattern) -> Bool {
  @cloth == cloth and identical(@pattern, pattern)
}

// Each cut that was pinned is just as it was, unless it's the one in hand.
pub spec fn Layout.keeps_pins_of(self, before: Layout, in_hand: Size?) -> Bool {
  @placed.size == before.placed.size
    and every i, it in before.placed { not it.is_pinned or i == in_hand or @placed[i] == it }
}

fn lawful_spot(cloth: Cloth, cut: Cut, spot: Spot) -> Spot {
  across = if cut.hand == :both { 0 } else { spot.at.across }
  Spot { at: Point { ..spot.at, across }, is_turned: spot.is_turned and not cloth.is_one_way }
}

// The spot at which a cut lies the other way up, in the same room.
pub fn turned_in_place(pattern: Pattern, placed: Placed) -> Spot {
  outlines = cuts.outlines_at(pattern.piece(placed.cut.piece).outline(), placed.cut, placed.spot)
  bounds = Bounds.of(outlines.flat_map(outline => outline))
  Spot {
    at: bounds.low.plus(bounds.high).minus(placed.spot.at),
    is_turned: not placed.spot.is_turned,
  }
}

pub fn Layout.position_of(self, cut: Cut) -> Size? { @placed.find_where(it => it.cut == cut) }

pub fn Layout.outlines(self, placed: Placed) -> List<List<Point>> {
  spec drawn = @pattern.piece(placed.cut.piece).outline()
  claim result.size == if placed.cut.hand == :both { 2 } else { 1 }
  claim every i, line in result {
    cuts.is_traced(line, drawn, placed.spot, placed.cut.hand == :right or i == 1)
  }

  // On one-way cloth, what's nearer the hem on the paper is further from the cut end.
  claim if @placed.has(placed) and @cloth.is_one_way {
    every line in result {
      every i, point in drawn { line[i].along == placed.spot.at.along + point.along }
    }
  }

  // Both halves of a piece on the fold have an edge on the cloth's fold, and lie on either side.
  claim if @placed.has(placed)
      and @pattern.is_sound()
      and @pattern.piece(placed.cut.piece).cutting == :on_fold {
    result.size == 2 and meet_at_fold(result[0], result[1])
  }

  cuts.outlines_at(@pattern.piece(placed.cut.piece).outline(), placed.cut, placed.spot)
}

spec fn meet_at_fold(one: [Point], other: [Point]) -> Bool {
  one.size == other.size
    and (every i, point in one {
      other[i].across == -point.across and other[i].along == point.along
    })
    and ((every point in one { point.across >= 0 }) or (every point in one { point.across <= 0 }))
    and piece.has_edge_on_fold(one)
}

// Every point of those outlines.
pub fn Layout.stitches(self, placed: Placed) -> List<Point> {
  claim every outline in @outlines(placed) {
    every point in outline { result.has(point) }
  }

  claim every point in result {
    any outline in @outlines(placed) { outline.has(point) }
  }

  @outlines(placed).flat_map(outline => outline)
}

// Every edge of those outlines.
pub fn Layout.edges(self, placed: Placed) -> List<Edge> {
  claim every outline in @outlines(placed) {
    every edge in geometry.edges(outline) { result.has(edge) }
  }

  @outlines(placed).flat_map(outline => geometry.edges(outline))
}

// The room that a cut takes on the cloth, with its seam allowance.
pub fn Layout.bounds(self, placed: Placed) -> Bounds {
  claim every outline in @outlines(placed) {
    every point in outline {
      result.low.across + @pattern.allowance
          <= point.across
          <= result.high.across - @pattern.allowance
        and result.low.along + @pattern.allowance
          <= point.along
          <= result.high.along - @pattern.allowance
    }
  }

  claim @stitches(placed).is_empty()
    or any point in @stitches(placed) { point.along + @pattern.allowance == result.high.along }

  stitched = Bounds.of(@stitches(placed))
  allowance = Point { across: @pattern.allowance, along: @pattern.allowance }
  Bounds { low: stitched.low.minus(allowance), high: stitched.high.plus(allowance) }
}

// How much shrunk cloth the layout covers, from the cut end.
pub fn Layout.length(self) -> Int {
  claim result >= 0
  claim every it in @placed { @bounds(it).high.along <= result }
  claim result == 0 or any it in @placed { @bounds(it).high.along == result }

  var length = 0
  for it in @placed { length = max(length, @bounds(it).high.along) }
  length
}

// Whether a cut reaches past a selvage, or back past the cut end.
pub fn Layout.overhangs(self, placed: Placed) -> Bool {
  claim result or every outline in @outlines(placed) {
    every point in outline { @has_room_round(point) }
  }

  claim if result and not @stitches(placed).is_empty() {
    any point in @stitches(placed) { not @has_room_round(point) }
  }

  (bounds, half) = (@bounds(placed), @cloth.half_width())
  bounds.low.across < -half or bounds.high.across > half or bounds.low.along < 0
}

// Whether a cut would overhang wherever it was put.
pub fn Layout.is_too_wide(self, placed: Placed) -> Bool {
  @bounds(placed).width() > 2 * @cloth.half_width()
}

// A point of a stitching line has its seam allowance between the selvages, and after the cut end.
pub spec fn Layout.has_room_round(self, point: Point) -> Bool {
  shrunk_width = @cloth.width * (10_000 - @cloth.shrinkage_across.units)
  2 * (point.across.abs() + @pattern.allowance) * 10_000 <= shrunk_width
    and point.along >= @pattern.allowance
}
