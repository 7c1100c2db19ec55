// Where each cut has to be in the plaid, in one direction, given the cuts that are fixed so far.
//
// Once one cut of a group is fixed, the others are held to their stripes, and prefer the stops that
// close their loops of seams. Until then a cut is free, and may go wherever its wide partners can
// follow it.
import ./exact { Exact }
import ./stops { Room, Stops, on_same_stripe, reached_from }
import ./ties { Ties }

// A cut goes this many stripes out of its way, at most, to close a loop of seams.
pub const loop_reach = 8

// A cut that isn't held to stripes is tried at steps of this size.
const search_step: Exact = 20

// A tie that closes a loop, and agrees with the earlier ones only to under a millimetre. Its cut
// has to be `gap` past `partner`.
data Loop { partner: Size, gap: Int }

// `origins` has the stops for each group of tied cuts, once one of them is fixed. All of a group
// agree to under a millimetre, and not just the cuts that meet, so that a cut between two pinned
// partners can always match both. `rooms` has the cuts that can't reach every part of the repeat,
// and a group is only tied or fixed so that all of its own can reach their stripes.
pub type Alignment {
  repeat: Exact,
  ties: Ties,
  rooms: List<(Size, Room)> = [],
  origins: List<Stops?>,
  loops: Map<Size, List<Loop>> = Map(),
  places: List<Int?>,
}

pub fn Alignment.new(repeat: Exact, count: Size) -> Alignment {
  Alignment {
    repeat,
    ties: Ties(count),
    origins: List.filled_by<Stops?>(count, _ => none),
    places: List.filled_by<Int?>(count, _ => none),
  }
}

// A turned cut meets the stripes in the opposite order, so its place in the plaid is its place on
// the cloth counted backward. The same goes the other way round.
fn counted(place: Int, is_turned: Bool) -> Int {
  if is_turned { -place } else { place }
}

fn Alignment.stripes_through(self, place: Int) -> Stops {
  Stops { through: Exact(place), step: @repeat }
}

// Keeps a cut within a room, before any are tied.
pub fn Alignment.confine(edit self, cut: Size, room: Room) {
  if Exact(room.high - room.low + 1) < @repeat { @rooms.push((cut, room)) }
}

// Where this cut would be, for each confined cut of its group to be in its own room.
fn Alignment.rooms_for(self, cut: Size, ties: Ties) -> List<Room> {
  @rooms.filter_map(((other, room)) => {
    gap = try ties.gap(other, cut)
    Room { low: room.low + gap, high: room.high + gap }
  })
}

// For a join to match, the cut `to` has to be `gap` past the cut `from`.
pub data Link { from: Size, to: Size, gap: Int }

// Ties the links of each seam, before any cut is fixed. An earlier seam wins, unless it can't match
// for all its copies and sides anyway, in the room that they have. Then it waits for the others,
// and has what they leave.
pub fn Alignment.tie_seams(edit self, seams: [List<Link>]) {
  var waiting = List<Link>()
  for links in seams {
    if @agrees_with_all(links) {
      for link in links { @tie(link.from, link.to, link.gap) }
    } else {
      waiting.extend(links)
    }
  }

  for link in waiting { @tie(link.from, link.to, link.gap) }
}

fn Alignment.agrees_with_all(self, links: [Link]) -> Bool {
  var tried = copy @ties
  for link in links {
    if tried.gap(link.from, link.to) is some(earlier) {
      if not @stripes_through(earlier).has(link.gap) { return false }
    } else {
      tried.tie(link.from, link.to, link.gap)
      rooms = @rooms_for(link.from, tried)
      if rooms.size > 1 and reached_from(rooms, @repeat) is none { return false }
    }
  }

  true
}

// A tie that's at odds with the earlier ones, or with the rooms, does nothing.
pub fn Alignment.tie(edit self, from: Size, to: Size, gap: Int) {
  earlier = @ties.gap(from, to) else {
    if @agrees_with_all([Link { from, to, gap }]) { @ties.tie(from, to, gap) }
    return
  }

  if from != to and gap != earlier and @stripes_through(earlier).has(gap) {
    @loops.get_or_insert(to, []).push(Loop { partner: from, gap })
    @loops.get_or_insert(from, []).push(Loop { partner: to, gap: -gap })
  }
}

// Says whether the cut is on its stripes. If it isn't, its partners take no notice of it.
pub fn Alignment.fix(edit self, cut: Size, is_turned: Bool, at: Int) -> ignorable Bool {
  knot = @ties.knot(cut)
  place = counted(at, is_turned)
  origin = place - knot.offset
  allowed =
    @origins[knot.group] else @stripes_set_by(cut, place)?.shifted(-knot.offset) else return false
  if not allowed.has(origin) { return false }
  @origins[knot.group] = allowed.agreeing_with(origin)
  @places[cut] = place
  @closes_loops(cut, is_turned, at)
}

// The stripes that the first cut of a group would set, if all the others could reach them.
fn Alignment.stripes_set_by(self, cut: Size, place: Int) -> Stops? {
  reached_from([Room.around(place)] + @rooms_for(cut, @ties), @repeat)
}

pub fn Alignment.is_held(self, cut: Size) -> Bool { @origins[@ties.knot(cut).group] is not none }

pub fn Alignment.stops(self, cut: Size, is_turned: Bool) -> Stops {
  knot = @ties.knot(cut)
  upright = (@origins[knot.group] else return stops.anywhere).shifted(knot.offset)
  if is_turned { upright.reversed() } else { upright }
}

// The nearest place to `wish` that the cut may take in the room. A held cut settles for the nearest
// stop, if none in reach closes its loops.
pub fn Alignment.snap(self, cut: Size, is_turned: Bool, room: Room, wish: Int) -> Int {
  own = @stops(cut, is_turned)
  nearest = own.nearest(wish, room) else panic("a room has a stop")
  if @is_held(cut) {
    if @closes_loops(cut, is_turned, nearest) { return nearest }
    around = own.within(Room.around(nearest, reach: (@repeat * loop_reach).to_int(:ceiling)))
    return @closing(cut, is_turned, room, around).min_by(it => (it - wish).abs()) else nearest
  }

  if @can_be_followed(cut, is_turned, nearest) { return nearest }
  @furthest_followed(cut, is_turned, room).min_by(it => (it - wish).abs())
    else panic("cuts are only tied if they can all reach their stripes")
}

// The places in the room that are worth trying. They have any `wanted` ones that the cut may take.
pub fn Alignment.choices(self, cut: Size, is_turned: Bool, room: Room, wanted: [Int]) -> List<Int> {
  own = @stops(cut, is_turned)
  allowed = wanted.filter(it => room.has(it) and own.has(it))
  if @is_held(cut) {
    first = own.nearest(room.low, room) else panic("a room has a stop")
    all = own.within(Room { ..room, low: first }) + allowed
    closing = @closing(cut, is_turned, room, all)
    return if closing.is_empty() { all } else { closing }
  }

  steps = Stops { through: 0, step: search_step }
  spaced = [room.low] + steps.within(room) + [room.high]
  followed = (spaced + allowed).filter(it => @can_be_followed(cut, is_turned, it))
  followed + @furthest_followed(cut, is_turned, room)
}

// A cut that's stepped to a place that it may not take is snapped to the nearest that it may, and
// that can be where it came from. These are the lengths of step to try, until one gets it further.
pub fn Alignment.strides(self, cut: Size, distance: Int) -> List<Int> {
  // A held cut goes by whole repeats, and may have to pass some that don't close its loops.
  stride = if @is_held(cut) { max(distance, @repeat.to_int(:half_up)) } else { distance }

  // Each stretch that a free cut can't be followed to is shorter than a repeat. So from one end,
  // just over half a repeat is past its middle, and the cut is snapped on to the other end.
  past_the_middle = @repeat.to_int(:ceiling) / 2 + 1
  List.filled_by(loop_reach, i => stride * (i + 1)) + [past_the_middle]
}

// Whether a cut that's here matches the fixed cuts round its loops, as only some stops do.
pub fn Alignment.closes_loops(self, cut: Size, is_turned: Bool, at: Int) -> Bool {
  loops = @loops.get(cut) else return true
  place = counted(at, is_turned)
  loops.all(it => @stripes_through((@places[it.partner] else return true) + it.gap).has(place))
}

// For each of these stops, the one on its stripe that closes a held cut's loops, if there is one.
fn Alignment.closing(self, cut: Size, is_turned: Bool, room: Room, tried: [Int]) -> List<Int> {
  own = @stops(cut, is_turned)
  tried.filter_map(stop => {
    on_same_stripe(stop, it => room.has(it) and own.has(it) and @closes_loops(cut, is_turned, it))
  })
}

// Whether a free cut's wide partners could all reach their stripes, if it were here.
fn Alignment.can_be_followed(self, cut: Size, is_turned: Bool, at: Int) -> Bool {
  not @rooms.any(((other, _)) => @ties.knot(other).group == @ties.knot(cut).group)
    or @stripes_set_by(cut, counted(at, is_turned)) is not none
}

// The furthest places that a free cut can be followed to, each way, on every repeat. They take one
// of its partners to the end of its own room.
fn Alignment.furthest_followed(self, cut: Size, is_turned: Bool, room: Room) -> List<Int> {
  ends = @rooms_for(cut, @ties).flat_map(it => [it.low, it.high])

  // A stop that's just outside the room may have its stripe's other stop inside.
  wider = Room { low: room.low - 1, high: room.high + 1 }
  ends.flat_map(end => @stripes_through(counted(end, is_turned)).within(wider)).filter_map(stop => {
    on_same_stripe(stop, it => room.has(it) and @can_be_followed(cut, is_turned, it))
  })
}
