// Evenly spaced positions, one of which is `through`. With a step of 1, that's anywhere.
pub data Stops { through: Int, step: Int } where step > 0

pub const anywhere = Stops { through: 0, step: 1 }

pub fn Stops.has(self, position: Int) -> Bool { (position - @through).floor_mod(@step) == 0 }

pub fn Stops.at_or_after(self, position: Int) -> Int {
  claim @has(result) and position <= result < position + @step

  position + (@through - position).floor_mod(@step)
}

pub fn Stops.at_or_before(self, position: Int) -> Int {
  claim @has(result) and position - @step < result <= position

  position - (position - @through).floor_mod(@step)
}

pub fn Stops.nearest(self, position: Int) -> Int { @at_or_before(position + @step / 2) }

// Both ends are included.
pub fn Stops.between(self, low: Int, high: Int) -> List<Int> {
  first = @at_or_after(low)
  count = max(0, (high - first).floor_div(@step) + 1)
  List.filled_by(count, i => first + i * @step)
}

test "stops run both ways from the one that's given" {
  stops = Stops { through: 230, step: 100 }
  expect stops.between(-170, 130) == [-170, -70, 30, 130] and stops.between(31, 129).is_empty()
  expect stops.nearest(79) == 30 and stops.nearest(81) == 130
}
