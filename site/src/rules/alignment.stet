// Where each cut has to be in the plaid, in one direction, given the cuts that are fixed so far.
import ./exact { Exact }
import ./stops { Room, Stops, reached_from }
import ./ties { Ties }

// A tie that closes a loop, and agrees with the earlier ones only to under a millimetre. Its cut
// has to be `gap` past `partner`.
data Loop { partner: Size, gap: Int }

// `origins` has the stops for each group of tied cuts, once one of them is fixed. All of a group
// agree to under a millimetre, and not just the cuts that meet, so that a cut between two pinned
// partners can always match both. `rooms` has the cuts that can't reach every part of the repeat,
// and a group is only tied or fixed so that all of its own can reach their stripes.
pub type Alignment {
  repeat: Exact,
  ties: Ties,
  rooms: List<(Size, Room)> = [],
  origins: List<Stops?>,
  loops: Map<Size, List<Loop>> = Map(),
  places: List<Int?>,
}

pub fn Alignment.new(repeat: Exact, count: Size) -> Alignment {
  Alignment {
    repeat,
    ties: Ties(count),
    origins: List.filled_by<Stops?>(count, _ => none),
    places: List.filled_by<Int?>(count, _ => none),
  }
}

fn Alignment.stripes_through(self, place: Int) -> Stops {
  Stops { through: Exact(place), step: @repeat }
}

// Keeps a cut within a room, before any are tied.
pub fn Alignment.confine(edit self, cut: Size, room: Room) {
  if Exact(room.high - room.low + 1) < @repeat { @rooms.push((cut, room)) }
}

// Where this cut would be, for each confined cut of its group to be in its own room.
fn Alignment.rooms_for(self, cut: Size, ties: Ties) -> List<Room> {
  @rooms.filter_map(((other, room)) => {
    gap = try ties.gap(other, cut)
    Room { low: room.low + gap, high: room.high + gap }
  })
}

// For a join to match, the cut `to` has to be `gap` past the cut `from`.
pub data Link { from: Size, to: Size, gap: Int }

// Ties the links of each seam, before any cut is fixed. An earlier seam wins, unless it can't match
// for all its copies and sides anyway, in the room that they have. Then it waits for the others,
// and has what they leave.
pub fn Alignment.tie_seams(edit self, seams: [List<Link>]) {
  var waiting = List<Link>()
  for links in seams {
    if @agrees_with_all(links) {
      for link in links { @tie(link.from, link.to, link.gap) }
    } else {
      waiting.extend(links)
    }
  }

  for link in waiting { @tie(link.from, link.to, link.gap) }
}

fn Alignment.agrees_with_all(self, links: [Link]) -> Bool {
  var tried = copy @ties
  for link in links {
    if tried.gap(link.from, link.to) is some(earlier) {
      if not @stripes_through(earlier).has(link.gap) { return false }
    } else {
      tried.tie(link.from, link.to, link.gap)
      rooms = @rooms_for(link.from, tried)
      if rooms.size > 1 and reached_from(rooms, @repeat) is none { return false }
    }
  }

  true
}

// A tie that's at odds with the earlier ones, or with the rooms, does nothing.
pub fn Alignment.tie(edit self, from: Size, to: Size, gap: Int) {
  earlier = @ties.gap(from, to) else {
    if @agrees_with_all([Link { from, to, gap }]) { @ties.tie(from, to, gap) }
    return
  }

  if from != to and gap != earlier and @stripes_through(earlier).has(gap) {
    @loops.get_or_insert(to, []).push(Loop { partner: from, gap })
    @loops.get_or_insert(from, []).push(Loop { partner: to, gap: -gap })
  }
}

pub fn Alignment.is_held(self, cut: Size) -> Bool { @origins[@ties.knot(cut).group] is not none }

// A turned cut's place in the plaid is counted backward.
pub fn Alignment.stops(self, cut: Size, is_turned: Bool) -> Stops {
  knot = @ties.knot(cut)
  upright = (@origins[knot.group] else return stops.anywhere).shifted(knot.offset)
  if is_turned { upright.reversed() } else { upright }
}

// Whether a cut that's here matches the fixed cuts round its loops, as only some stops do.
pub fn Alignment.closes_loops(self, cut: Size, is_turned: Bool, at: Int) -> Bool {
  loops = @loops.get(cut) else return true
  place = if is_turned { -at } else { at }
  loops.all(it => @stripes_through((@places[it.partner] else return true) + it.gap).has(place))
}

// The stripes that the first cut of a group would set, if all the others could reach them.
fn Alignment.stripes_set_by(self, cut: Size, place: Int) -> Stops? {
  reached_from([Room { low: place, high: place }] + @rooms_for(cut, @ties), @repeat)
}

// Whether the cut's partners could all follow it here. Once it's held, any of its stops will do.
pub fn Alignment.can_be_followed(self, cut: Size, is_turned: Bool, at: Int) -> Bool {
  @is_held(cut)
    or not @rooms.any(((other, _)) => @ties.knot(other).group == @ties.knot(cut).group)
    or @stripes_set_by(cut, if is_turned { -at } else { at }) is not none
}

// The stripes on which a cut takes one of its partners to the end of its room.
pub fn Alignment.limits(self, cut: Size, is_turned: Bool) -> List<Stops> {
  ends = @rooms_for(cut, @ties).flat_map(room => [room.low, room.high])
  ends.map(place => @stripes_through(if is_turned { -place } else { place }))
}

// Says whether the cut is on its stripes. If it isn't, its partners take no notice of it.
pub fn Alignment.fix(edit self, cut: Size, is_turned: Bool, at: Int) -> ignorable Bool {
  knot = @ties.knot(cut)
  place = if is_turned { -at } else { at }
  origin = place - knot.offset
  allowed =
    @origins[knot.group] else @stripes_set_by(cut, place)?.shifted(-knot.offset) else return false
  if not allowed.has(origin) { return false }
  @origins[knot.group] = allowed.agreeing_with(origin)
  @places[cut] = place
  @closes_loops(cut, is_turned, at)
}
