// Whether a seam's points land on the same part of the repeat. This judges a finished layout, and
// takes nothing on trust from the code that arranged it.
import ./cloth { Repeat, Shrinkage }
import ./cuts { Hand, Side, Spot, has_side }
import ./exact { Exact, millimetre }
import ./geometry { Point }
import ./layout { Layout, Placed }
import ./pattern { Notch, Seam }

// One side of one cut, by its position in a layout.
pub data Half { position: Size, side: Side }

// Two halves that a seam sews together. A seam has one on each side of the body, and more if its
// pieces have several copies, since any copy may be sewn to any other.
pub data Join { first: Half, second: Half }

pub spec fn has_notch(placed: [Placed], half: Half, notch: Notch) -> Bool {
  it = placed.get(half.position) else return false
  lacking: Hand = if half.side == :left { :right } else { :left }
  it.cut.piece == notch.piece and it.cut.hand != lacking
}

pub spec fn is_joined(placed: [Placed], seam: Seam, join: Join) -> Bool {
  has_notch(placed, join.first, seam.first)
    and has_notch(placed, join.second, seam.second)
    and (join.first.side != join.second.side) == seam.joins_opposites
}

pub fn joins(placed: [Placed], seam: Seam) -> List<Join> {
  claim every join: Join { result.has(join) == is_joined(placed, seam, join) }

  firsts = halves_of(placed, seam.first)
  seconds = halves_of(placed, seam.second)
  pairings(firsts, seconds).filter(it => (it.first.side != it.second.side) == seam.joins_opposites)
}

fn pairings(firsts: [Half], seconds: [Half]) -> List<Join> {
  claim every join: Join {
    result.has(join) == (firsts.has(join.first) and seconds.has(join.second))
  }

  var all = List<Join>()
  for first in firsts {
    spec before = all
    for j, second in seconds {
      invariant every join: Join {
        all.has(join)
          == (before.has(join) or (join.first == first and seconds[..j].has(join.second)))
      }

      all.push(Join { first, second })
    }
  }

  all
}

// Every half that has this notch on it.
fn halves_of(placed: [Placed], notch: Notch) -> List<Half> {
  claim every half: Half { result.has(half) == has_notch(placed, half, notch) }

  var halves = List<Half>()
  for position, it in placed {
    if it.cut.piece != notch.piece { continue }
    if has_side(it.cut.hand, :left) { halves.push(Half { position, side: :left }) }
    if has_side(it.cut.hand, :right) { halves.push(Half { position, side: :right }) }
  }

  halves
}

// Where a point is in the plaid once its piece is cut out and held upright. A turned piece meets
// the stripes in the opposite order, so its place is counted backward from the main stripe, about
// which a two-way plaid is symmetrical.
pub fn place_in_plaid(spot: Spot, point: Point, side: Side) -> Point {
  claim result
    == if spot.is_turned {
      Point { across: -spot.locate(point, side).across, along: -spot.locate(point, side).along }
    } else {
      spot.locate(point, side)
    }

  cuts.turned_if(spot.locate(point, side), spot.is_turned)
}

// The places in the plaid of a join's two points.
pub fn places(layout: Layout, seam: Seam, join: Join) -> (Point, Point) {
  first = layout.placed[join.first.position].spot
  second = layout.placed[join.second.position].spot
  (
    place_in_plaid(first, seam.first.at, join.first.side),
    place_in_plaid(second, seam.second.at, join.second.side),
  )
}

// How far a distance is from a whole number of repeats. Under a millimetre counts as no distance,
// since that's as near as a cut can be placed.
fn step_between(distance: Int, repeat: Exact) -> Exact {
  require repeat > 0
  claim 0 <= 2 * result.units <= repeat.units

  rest = exact.remainder(Exact(distance), repeat)
  step = min(rest, repeat - rest)
  if step < 1 { 0 } else { step }
}

pub data Jump { across: Exact, along: Exact }

// How far the stripes jump at a join, in the directions that the seam cares about.
pub fn jump_at(layout: Layout, seam: Seam, join: Join) -> Jump {
  claim (result.across == 0 and result.along == 0) == lands_on_same_part(layout, seam, join)
  claim result.along.units == off_along(layout, seam, join)
  claim result.across.units == off_across(layout, seam, join)

  (first, second) = places(layout, seam, join)
  (apart, bolt) = (first.minus(second), layout.cloth)
  Jump {
    across: if seam.stripes.matches_across {
      step_between(apart.across, bolt.true_across())
    } else {
      0
    },
    along: if seam.stripes.matches_along {
      step_between(apart.along, bolt.true_along())
    } else {
      0
    },
  }
}

// The claims' own account of where a notch is in the plaid, which shares nothing with the code.
spec data Place { across: Int, along: Int }

spec fn place_of(layout: Layout, half: Half, notch: Notch) -> Place {
  spot = layout.placed[half.position].spot
  across = if half.side == :left { notch.at.across } else { -notch.at.across }
  if spot.is_turned {
    Place { across: across - spot.at.across, along: notch.at.along - spot.at.along }
  } else {
    Place { across: across + spot.at.across, along: notch.at.along + spot.at.along }
  }
}

spec fn apart_at(layout: Layout, seam: Seam, join: Join) -> Place {
  (first, second) =
    (place_of(layout, join.first, seam.first), place_of(layout, join.second, seam.second))
  Place { across: first.across - second.across, along: first.along - second.along }
}

// The rule: the two points are a whole number of repeats apart, to less than a millimetre.
pub spec fn lands_on_same_part(layout: Layout, seam: Seam, join: Join) -> Bool {
  opaque
  (apart, bolt) = (apart_at(layout, seam, join), layout.cloth)
  along = is_whole_repeats(apart.along, bolt.repeat_along, bolt.shrinkage_along)
  across = is_whole_repeats(apart.across, bolt.repeat_across, bolt.shrinkage_across)
  (seam.stripes == :long or along) and (seam.stripes == :cross or across)
}

// This works from the cloth's own fields, in billionths of a millimetre, so that it would notice
// any rounding of the repeat.
spec fn is_whole_repeats(distance: Int, repeat: Repeat, shrinkage: Shrinkage) -> Bool {
  step = repeat.units * (10_000 - shrinkage.units)
  rest = (distance * millimetre).floor_mod(step)
  rest < millimetre or step - rest < millimetre
}

// The distances that a flag stands for, in the same billionths.
pub spec fn off_along(layout: Layout, seam: Seam, join: Join) -> Int {
  opaque
  (apart, bolt) = (apart_at(layout, seam, join), layout.cloth)
  if seam.stripes == :long {
    0
  } else {
    off_by(apart.along, bolt.repeat_along, bolt.shrinkage_along)
  }
}

pub spec fn off_across(layout: Layout, seam: Seam, join: Join) -> Int {
  opaque
  (apart, bolt) = (apart_at(layout, seam, join), layout.cloth)
  if seam.stripes == :cross {
    0
  } else {
    off_by(apart.across, bolt.repeat_across, bolt.shrinkage_across)
  }
}

spec fn off_by(distance: Int, repeat: Repeat, shrinkage: Shrinkage) -> Int {
  if is_whole_repeats(distance, repeat, shrinkage) { return 0 }
  step = repeat.units * (10_000 - shrinkage.units)
  rest = (distance * millimetre).floor_mod(step)
  min(rest, step - rest)
}

// A flag's distance is the least that one point would have to move: that far would do, and no
// whole number of repeats is any nearer.
pub proof fn off_by_is_the_least_move(
  distance: Int,
  repeat: Repeat,
  shrinkage: Shrinkage,
  repeats: Int,
) {
  spec step = repeat.units * (10_000 - shrinkage.units)
  spec off = off_by(distance, repeat, shrinkage)
  claim off <= (distance * millimetre - repeats * step).abs()
  claim off == 0
    or (distance * millimetre - off).floor_mod(step) == 0
    or (distance * millimetre + off).floor_mod(step) == 0
}

// A seam is `unjoined` if it needs a right side, and neither of its pieces has one. Every verdict
// but `matched` is a flag. `worst` is the most that any of its joins is off each way, and `shown`
// is the join with the largest jump.
pub type Verdict = matched(Join) | off(shown: Join, worst: Jump) | unjoined

// It has something to join, and every copy and side of it is on the same part of the repeat.
pub spec fn is_matched(layout: Layout, seam: Seam) -> Bool {
  opaque
  (any join: Join { is_joined(layout.placed, seam, join) }) and every join: Join {
    if is_joined(layout.placed, seam, join) { lands_on_same_part(layout, seam, join) }
  }
}

// No join is further off than this either way, and each way there's one that's just that far off.
pub spec fn is_worst(layout: Layout, seam: Seam, worst: Jump) -> Bool {
  (every join: Join {
    if is_joined(layout.placed, seam, join) {
      off_along(layout, seam, join) <= worst.along.units
        and off_across(layout, seam, join) <= worst.across.units
    }
  })
    and (any join: Join {
      is_joined(layout.placed, seam, join) and off_along(layout, seam, join) == worst.along.units
    })
    and (any join: Join {
      is_joined(layout.placed, seam, join) and off_across(layout, seam, join) == worst.across.units
    })
}

pub fn verdict(layout: Layout, seam: Seam) -> Verdict {
  claim match result {
    :matched(shown) => is_joined(layout.placed, seam, shown) and every join: Join {
      if is_joined(layout.placed, seam, join) { lands_on_same_part(layout, seam, join) }
    }
    :off(join, _) =>
      is_joined(layout.placed, seam, join) and not lands_on_same_part(layout, seam, join)
    :unjoined => every join: Join { not is_joined(layout.placed, seam, join) }
  }

  claim if result is :off(_, worst) { 0 <= worst.along < 501 and 0 <= worst.across < 501 }
  claim if result is :off(shown, worst) {
    is_worst(layout, seam, worst)
      and max(off_along(layout, seam, shown), off_across(layout, seam, shown))
        == max(worst.along.units, worst.across.units)
  }

  all = joins(layout.placed, seam)
  first = all.first() else return :unjoined
  var worst = jump_at(layout, seam, first), worst_along = first, worst_across = first
  for i, join in all {
    invariant all.has(worst_along) and off_along(layout, seam, worst_along) == worst.along.units
    invariant all.has(worst_across) and off_across(layout, seam, worst_across) == worst.across.units
    invariant every done in all[..i] {
      off_along(layout, seam, done) <= worst.along.units
        and off_across(layout, seam, done) <= worst.across.units
    }

    jump = jump_at(layout, seam, join)
    if jump.along > worst.along { (worst.along, worst_along) = (jump.along, join) }
    if jump.across > worst.across { (worst.across, worst_across) = (jump.across, join) }
  }

  prove every join in all { has_distance_if_off(layout, seam, join) } by {
    off_joins_have_a_distance(layout, seam, join)
  }

  if worst.along == 0 and worst.across == 0 { return :matched(first) }
  :off(if worst.along >= worst.across { worst_along } else { worst_across }, worst)
}

spec fn has_distance_if_off(layout: Layout, seam: Seam, join: Join) -> Bool {
  (along, across) = (off_along(layout, seam, join), off_across(layout, seam, join))
  (along == 0 or along >= millimetre)
    and (across == 0 or across >= millimetre)
    and (along == 0 and across == 0) == lands_on_same_part(layout, seam, join)
}

proof fn off_joins_have_a_distance(layout: Layout, seam: Seam, join: Join) {
  require join.first.position < layout.placed.size and join.second.position < layout.placed.size
  claim has_distance_if_off(layout, seam, join)
}

pub fn is_flagged(layout: Layout, seam: Seam) -> Bool {
  claim result == not is_matched(layout, seam)

  verdict(layout, seam) is not :matched(_)
}

pub fn flag_count(layout: Layout) -> Int {
  claim result == layout.pattern.seams.count(seam => not is_matched(layout, seam))

  layout.pattern.seams.count(seam => is_flagged(layout, seam))
}
