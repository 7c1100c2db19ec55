// Where each cut has to be in the plaid, in one direction, given the cuts that are fixed so far.
import ./exact { Exact }
import ./stops { Stops }
import ./ties { Ties }

// `origins` has the stops for each group of tied cuts, once one of them is fixed. All of a group
// agree to under a millimetre, and not just the cuts that meet, so that a cut between two pinned
// partners can always match both.
pub type Alignment { repeat: Exact, ties: Ties, origins: List<Stops?> }

pub fn Alignment.new(repeat: Exact, take ties: Ties) -> Alignment {
  origins = List.filled_by<Stops?>(ties.count(), _ => none)
  Alignment { repeat, ties, origins }
}

pub fn Alignment.is_held(self, cut: Size) -> Bool { @origins[@ties.knot(cut).group] is not none }

// A turned cut's place in the plaid is counted backward.
pub fn Alignment.stops(self, cut: Size, is_turned: Bool) -> Stops {
  knot = @ties.knot(cut)
  upright = (@origins[knot.group] else return stops.anywhere).shifted(knot.offset)
  if is_turned { upright.reversed() } else { upright }
}

// Says whether the cut is on its stripes. If it isn't, its partners take no notice of it.
pub fn Alignment.fix(edit self, cut: Size, place: Int) -> ignorable Bool {
  knot = @ties.knot(cut)
  origin = place - knot.offset
  allowed = @origins[knot.group] else Stops { through: Exact(origin), step: @repeat }
  if not allowed.has(origin) { return false }
  @origins[knot.group] = allowed.agreeing_with(origin)
  true
}
