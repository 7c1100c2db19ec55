// Whether a seam's points land on the same part of the repeat. This judges a finished layout, and
// takes nothing on trust from the code that arranged it.
import ./cloth { Repeat, Shrinkage }
import ./cuts { Side, Spot, has_side }
import ./exact { Exact, millimetre }
import ./geometry { Point }
import ./layout { Layout, Placed }
import ./pattern { Notch, Seam }

// One side of one cut, by its position in a layout.
pub data Half { position: Size, side: Side }

// Two halves that a seam sews together. A seam has one on each side of the body, and more if its
// pieces have several copies, since any copy may be sewn to any other.
pub data Join { first: Half, second: Half }

spec fn has_notch(placed: [Placed], half: Half, notch: Notch) -> Bool {
  it = placed.get(half.position) else return false
  it.cut.piece == notch.piece and has_side(it.cut.hand, half.side)
}

pub spec fn is_joined(placed: [Placed], seam: Seam, join: Join) -> Bool {
  has_notch(placed, join.first, seam.first)
    and has_notch(placed, join.second, seam.second)
    and (join.first.side != join.second.side) == seam.joins_opposites
}

pub fn joins(placed: [Placed], seam: Seam) -> List<Join> {
  claim every join: Join { result.has(join) == is_joined(placed, seam, join) }

  firsts = halves_of(placed, seam.first)
  seconds = halves_of(placed, seam.second)
  pairings(firsts, seconds).filter(it => (it.first.side != it.second.side) == seam.joins_opposites)
}

fn pairings(firsts: [Half], seconds: [Half]) -> List<Join> {
  claim every join: Join {
    result.has(join) == (firsts.has(join.first) and seconds.has(join.second))
  }

  var all = List<Join>()
  for first in firsts {
    spec before = all
    for j, second in seconds {
      invariant every join: Join {
        all.has(join)
          == (before.has(join) or (join.first == first and seconds[..j].has(join.second)))
      }

      all.push(Join { first, second })
    }
  }

  all
}

// Every half that has this notch on it.
fn halves_of(placed: [Placed], notch: Notch) -> List<Half> {
  claim every half: Half { result.has(half) == has_notch(placed, half, notch) }

  var halves = List<Half>()
  for position, it in placed {
    if it.cut.piece != notch.piece { continue }
    if has_side(it.cut.hand, :left) { halves.push(Half { position, side: :left }) }
    if has_side(it.cut.hand, :right) { halves.push(Half { position, side: :right }) }
  }

  halves
}

// Where a point is in the plaid once its piece is cut out and held upright. A turned piece meets
// the stripes in the opposite order, so its place is counted backward from the main stripe, about
// which a two-way plaid is symmetrical.
pub fn place_in_plaid(spot: Spot, point: Point, side: Side) -> Point {
  claim result
    == if spot.is_turned {
      Point { across: -spot.locate(point, side).across, along: -spot.locate(point, side).along }
    } else {
      spot.locate(point, side)
    }

  cuts.turned_if(spot.locate(point, side), spot.is_turned)
}

// The places in the plaid of a join's two points.
pub fn places(layout: Layout, seam: Seam, join: Join) -> (Point, Point) {
  first = layout.placed[join.first.position].spot
  second = layout.placed[join.second.position].spot
  (
    place_in_plaid(first, seam.first.at, join.first.side),
    place_in_plaid(second, seam.second.at, join.second.side),
  )
}

// How far a distance is from a whole number of repeats. Under a millimetre counts as no distance,
// since that's as near as a cut can be placed.
fn step_between(distance: Int, repeat: Exact) -> Exact {
  require repeat > 0
  claim 0 <= 2 * result.units <= repeat.units

  rest = exact.remainder(Exact(distance), repeat)
  step = min(rest, repeat - rest)
  if step < 1 { 0 } else { step }
}

pub data Jump { across: Exact, along: Exact }

// How far the stripes jump at a join, in the directions that the seam cares about.
pub fn jump_at(layout: Layout, seam: Seam, join: Join) -> Jump {
  claim (result.across == 0 and result.along == 0) == lands_on_same_part(layout, seam, join)

  (first, second) = places(layout, seam, join)
  (apart, bolt) = (first.minus(second), layout.cloth)
  Jump {
    across: if seam.stripes.matches_across {
      step_between(apart.across, bolt.true_across())
    } else {
      0
    },
    along: if seam.stripes.matches_along {
      step_between(apart.along, bolt.true_along())
    } else {
      0
    },
  }
}

// The rule: the two points are a whole number of repeats apart, to less than a millimetre.
pub spec fn lands_on_same_part(layout: Layout, seam: Seam, join: Join) -> Bool {
  first = place_in_plaid(layout.placed[join.first.position].spot, seam.first.at, join.first.side)
  second =
    place_in_plaid(layout.placed[join.second.position].spot, seam.second.at, join.second.side)
  bolt = layout.cloth
  along = is_whole_repeats(first.along - second.along, bolt.repeat_along, bolt.shrinkage_along)
  across = is_whole_repeats(first.across - second.across, bolt.repeat_across, bolt.shrinkage_across)
  (seam.stripes == :long or along) and (seam.stripes == :cross or across)
}

// This works from the cloth's own fields, in billionths of a millimetre, so that it would notice
// any rounding of the repeat.
spec fn is_whole_repeats(distance: Int, repeat: Repeat, shrinkage: Shrinkage) -> Bool {
  step = repeat.units * (10_000 - shrinkage.units)
  rest = (distance * millimetre).floor_mod(step)
  rest < millimetre or step - rest < millimetre
}

// A seam is `unjoined` if it needs a right side, and neither of its pieces has one. Every verdict
// but `matched` is a flag.
pub type Verdict = matched(Join) | off(Join) | unjoined

pub fn verdict(layout: Layout, seam: Seam) -> Verdict {
  claim match result {
    :matched(shown) => is_joined(layout.placed, seam, shown) and every join: Join {
      if is_joined(layout.placed, seam, join) { lands_on_same_part(layout, seam, join) }
    }
    :off(join) =>
      is_joined(layout.placed, seam, join) and not lands_on_same_part(layout, seam, join)
    :unjoined => every join: Join { not is_joined(layout.placed, seam, join) }
  }

  all = joins(layout.placed, seam)
  for join in all {
    if jump_at(layout, seam, join) != Jump { across: 0, along: 0 } { return :off(join) }
  }

  :matched(all.first() else return :unjoined)
}

pub fn flag_count(layout: Layout) -> Int {
  layout.pattern.seams.count(seam => verdict(layout, seam) is not :matched(_))
}
