// Where each cut has to be in the plaid, in one direction, given the cuts that are fixed so far.
import ./exact { Exact }
import ./stops { Stops }
import ./ties { Ties }

// A tie that closes a loop, and agrees with the earlier ones only to under a millimetre. Its cut
// has to be `gap` past `partner`.
data Loop { partner: Size, gap: Int }

// `origins` has the stops for each group of tied cuts, once one of them is fixed. All of a group
// agree to under a millimetre, and not just the cuts that meet, so that a cut between two pinned
// partners can always match both.
pub type Alignment {
  repeat: Exact,
  ties: Ties,
  origins: List<Stops?>,
  loops: Map<Size, List<Loop>> = Map(),
  places: List<Int?>,
}

pub fn Alignment.new(repeat: Exact, count: Size) -> Alignment {
  Alignment {
    repeat,
    ties: Ties(count),
    origins: List.filled_by<Stops?>(count, _ => none),
    places: List.filled_by<Int?>(count, _ => none),
  }
}

fn Alignment.stripes_through(self, place: Int) -> Stops {
  Stops { through: Exact(place), step: @repeat }
}

// For a join to match, the cut `to` has to be `gap` past the cut `from`.
pub data Link { from: Size, to: Size, gap: Int }

// Ties the links of each seam, before any cut is fixed. An earlier seam wins, unless it can't match
// for all its copies and sides anyway. Then it waits for the others, and has what they leave.
pub fn Alignment.tie_seams(edit self, seams: [List<Link>]) {
  var waiting = List<Link>()
  for links in seams {
    if @agrees_with_all(links) {
      for link in links { @tie(link.from, link.to, link.gap) }
    } else {
      waiting.extend(links)
    }
  }

  for link in waiting { @tie(link.from, link.to, link.gap) }
}

fn Alignment.agrees_with_all(self, links: [Link]) -> Bool {
  var tried = copy @ties
  for link in links {
    if tried.gap(link.from, link.to) is some(earlier) {
      if not @stripes_through(earlier).has(link.gap) { return false }
    } else {
      tried.tie(link.from, link.to, link.gap)
    }
  }

  true
}

// A tie that's at odds with the earlier ones does nothing.
pub fn Alignment.tie(edit self, from: Size, to: Size, gap: Int) {
  earlier = @ties.gap(from, to) else return @ties.tie(from, to, gap)
  if from != to and gap != earlier and @stripes_through(earlier).has(gap) {
    @loops.get_or_insert(to, []).push(Loop { partner: from, gap })
    @loops.get_or_insert(from, []).push(Loop { partner: to, gap: -gap })
  }
}

pub fn Alignment.is_held(self, cut: Size) -> Bool { @origins[@ties.knot(cut).group] is not none }

// A turned cut's place in the plaid is counted backward.
pub fn Alignment.stops(self, cut: Size, is_turned: Bool) -> Stops {
  knot = @ties.knot(cut)
  upright = (@origins[knot.group] else return stops.anywhere).shifted(knot.offset)
  if is_turned { upright.reversed() } else { upright }
}

// Whether a cut that's here matches the fixed cuts round its loops, as only some stops do.
pub fn Alignment.closes_loops(self, cut: Size, is_turned: Bool, at: Int) -> Bool {
  loops = @loops.get(cut) else return true
  place = if is_turned { -at } else { at }
  loops.all(it => @stripes_through((@places[it.partner] else return true) + it.gap).has(place))
}

// Says whether the cut is on its stripes. If it isn't, its partners take no notice of it.
pub fn Alignment.fix(edit self, cut: Size, is_turned: Bool, at: Int) -> ignorable Bool {
  knot = @ties.knot(cut)
  place = if is_turned { -at } else { at }
  origin = place - knot.offset
  allowed = @origins[knot.group] else @stripes_through(origin)
  if not allowed.has(origin) { return false }
  @origins[knot.group] = allowed.agreeing_with(origin)
  @places[cut] = place
  @closes_loops(cut, is_turned, at)
}
