// The whole millimetres at which a cut is on evenly spaced stripes.
import ./exact { Exact, millimetre, remainder }

// The places in one direction that a cut has room for. Both ends are included.
pub data Room { low: Int, high: Int }

pub fn Room.around(place: Int, reach: Int = 0) -> Room {
  Room { low: place - reach, high: place + reach }
}

pub fn Room.has(self, place: Int) -> Bool { @low <= place <= @high }

// The cut's partners are at whole millimetres too, so they disagree a little about where a stripe
// is. They put one between `through` and `spread` past it, and a stop is under a millimetre from
// all that they say. As they're under a millimetre apart themselves, every stripe has a stop.
pub data Stops { through: Exact, spread: Exact = 0, step: Exact }
  where 0 <= spread < 1 and step >= 1

pub const anywhere = Stops { through: 0, step: 1 }

// How far a position is past the stripe that it's on, or else short of the next, which is negative.
fn Stops.error_at(self, position: Int) -> Exact {
  rest = remainder(Exact(position) - @through, @step)
  if rest < 1 { rest } else { rest - @step }
}

fn Stops.allows(self, error: Exact) -> Bool { error > @spread - 1 }

pub fn Stops.has(self, position: Int) -> Bool { @allows(@error_at(position)) }

// The stops that are left once a partner has taken this one.
pub fn Stops.agreeing_with(self, position: Int) -> Stops {
  require @has(position)

  off = @error_at(position)
  if off < 0 {
    Stops { ..self, through: @through + off, spread: @spread - off }
  } else {
    Stops { ..self, spread: max(@spread, off) }
  }
}

pub fn Stops.shifted(self, distance: Int) -> Stops {
  Stops { ..self, through: @through + Exact(distance) }
}

pub fn Stops.reversed(self) -> Stops { Stops { ..self, through: -@through - @spread } }

// The best stop on the stripe that's this far on from a position.
fn Stops.best_stop(self, position: Int, distance: Exact) -> Int {
  position + (distance.units + @spread.units / 2 + millimetre / 2).floor_div(millimetre)
}

// A position that's a stop stays as it is. Any other goes to the best stop on the next stripe.
pub fn Stops.at_or_after(self, position: Int) -> Int {
  claim @has(result) and position <= result and (result - position - 1) * millimetre < @step.units

  error = @error_at(position)
  if @allows(error) { position } else { @best_stop(position, -error) }
}

pub fn Stops.at_or_before(self, position: Int) -> Int {
  claim @has(result) and result <= position and (position - result - 1) * millimetre < @step.units

  error = @error_at(position)
  if @allows(error) { position } else { @best_stop(position, -error - @step) }
}

// It's none if the room has no stop.
pub fn Stops.nearest(self, position: Int, room: Room) -> Int? {
  near = position.clamp(room.low, room.high)
  around = [min(@at_or_after(near), room.high), max(@at_or_before(near), room.low)]
  around.filter(it => @has(it)).min_by(it => (it - near).abs())
}

// One stop on each stripe that's in the room.
pub fn Stops.within(self, room: Room) -> List<Int> {
  first = @at_or_after(room.low)
  if first > room.high { return [] }
  var found: List<Int> = [first], distance = -@error_at(first)
  loop {
    distance += @step
    next = @best_stop(first, distance)
    if next > room.high { return found }
    found.push(next)
  }
}

// A stripe that falls between two millimetres has a stop on each, but the functions above give only
// one. So if that one doesn't suit, this looks for the other, on either side of it.
pub fn on_same_stripe(stop: Int, suits: fn(Int) -> Bool) -> Int? {
  [stop, stop + 1, stop - 1].first_where(it => suits(it))
}

// Stripes that have a stop in each of these rooms, if there are any. They still do after any cut
// has taken one of its stops.
pub fn reached_from(rooms: [Room], step: Exact) -> Stops? {
  // Any such stripes can be moved on until one is at the end of a room, so only those are tried.
  for room in rooms {
    var slack = Exact(1)
    for other in rooms {
      past = remainder(Exact(other.high - room.high), step)
      slack = min(slack, Exact(other.high - other.low + 1) - past)
      if slack <= 0 { break }
    }

    if slack > 0 {
      return Stops { through: Exact(room.high), spread: 1 - slack, step }
    }
  }

  none
}

test "stops run both ways from the one that's given" {
  stops = Stops { through: 230, step: 100 }
  expect stops.within(Room { low: -170, high: 130 }) == [-170, -70, 30, 130]
    and stops.within(Room { low: 31, high: 129 }).is_empty()
  expect stops.nearest(79, Room { low: 0, high: 999 }) == 30
    and stops.nearest(81, Room { low: 0, high: 999 }) == 130
}

test "each stop is rounded by itself, so the error doesn't add up" {
  stops = Stops { through: 0, step: 67.9 }
  expect stops.within(Room { low: -70, high: 350 }) == [-68, 0, 68, 136, 204, 272, 340]
    and stops.nearest(2010, Room { low: 0, high: 9999 }) == 2037
}

test "a stripe's other millimetre will do, if the best one is out of reach" {
  stops = Stops { through: 0, step: 67.9 }
  expect stops.nearest(0, Room { low: 1, high: 67 }) == 67
    and stops.nearest(0, Room { low: 1, high: 66 }) is none
}

test "a partner that's half a millimetre past a stripe rules out half a millimetre short of it" {
  stops = Stops { through: 0, step: 12.5 }
  expect stops.has(37) and stops.has(38)
  expect not stops.agreeing_with(13).has(37) and stops.agreeing_with(13).has(38)
  expect stops.agreeing_with(13).reversed().nearest(-37, Room { low: -99, high: 0 }) == -38
}
