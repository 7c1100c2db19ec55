// A cutting layout. Only this file can make one, so no layout anywhere breaks the claims below.
import json { Json }
import ./cloth { Cloth }
import ./cuts { Cut, Spot, cuts_of }
import ./geometry { Bounds, Point }
import ./pattern { Pattern }

// A pinned cut was put there by hand, and the others are arranged round it.
pub data Placed { cut: Cut, spot: Spot, is_pinned: Bool = false }

pub type Layout {
  pub readonly cloth: Cloth,
  pub readonly pattern: Pattern,
  pub readonly placed: List<Placed>,
}
  // It has just the cuts that the pattern calls for, once each.
  claim @placed.map(it => it.cut) == cuts_of(@pattern.pieces)
  // On one-way cloth, nothing is upside down.
  claim every it in @placed { not (@cloth.is_one_way and it.spot.is_turned) }
  // What's cut on the fold is against it.
  claim every it in @placed { it.cut.hand != :both or it.spot.at.across == 0 }

// A saved layout that breaks a claim isn't read.
pub Layout is Json

// `proposed` has a spot for each of the pattern's cuts, in order. It can come from anywhere, since
// a spot that breaks a rule is put right.
pub fn Layout.new(take cloth: Cloth, take pattern: Pattern, proposed: [Placed]) -> Layout {
  require proposed.size == cuts_of(pattern.pieces).size

  var placed = List<Placed>()
  for i, cut in cuts_of(pattern.pieces) {
    placed.push(Placed { ..proposed[i], cut, spot: lawful_spot(cloth, cut, proposed[i].spot) })
  }

  Layout { cloth, pattern, placed }
}

fn lawful_spot(cloth: Cloth, cut: Cut, spot: Spot) -> Spot {
  across = if cut.hand == :both { 0 } else { spot.at.across }
  Spot { at: Point { ..spot.at, across }, is_turned: spot.is_turned and not cloth.is_one_way }
}

pub fn Layout.position_of(self, cut: Cut) -> Size? { @placed.find_where(it => it.cut == cut) }

pub fn Layout.outlines(self, placed: Placed) -> List<List<Point>> {
  cuts.outlines_at(@pattern.piece(placed.cut.piece).outline(), placed.cut, placed.spot)
}

// The room that a cut takes on the cloth, with its seam allowance.
pub fn Layout.bounds(self, placed: Placed) -> Bounds {
  claim every outline in @outlines(placed) {
    every point in outline {
      result.low.across + @pattern.allowance
          <= point.across
          <= result.high.across - @pattern.allowance
        and result.low.along + @pattern.allowance
          <= point.along
          <= result.high.along - @pattern.allowance
    }
  }

  stitched = Bounds.of(@outlines(placed).flat_map(outline => outline))
  allowance = Point { across: @pattern.allowance, along: @pattern.allowance }
  Bounds { low: stitched.low.minus(allowance), high: stitched.high.plus(allowance) }
}

// How much shrunk cloth the layout covers.
pub fn Layout.length(self) -> Int {
  claim result >= 0
  claim every it in @placed { @bounds(it).high.along <= result }

  var length = 0
  for it in @placed { length = max(length, @bounds(it).high.along) }
  length
}

// Whether a cut reaches past a selvage.
pub fn Layout.overhangs(self, placed: Placed) -> Bool {
  bounds = @bounds(placed)
  bounds.low.across < -@cloth.half_width() or bounds.high.across > @cloth.half_width()
}
