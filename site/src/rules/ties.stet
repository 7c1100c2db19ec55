// Keeps track of which things are tied together in one direction, and how far apart they have to
// be. If A is tied to B, and B to C, it knows the gap from A to C.

// Things in one group move together, and each has a fixed offset within it.
pub data Knot { group: Size, offset: Int }

pub type Ties { knots: List<Knot> }

pub fn Ties.new(count: Size) -> Ties {
  Ties { knots: List.filled_by(count, group => Knot { group, offset: 0 }) }
}

pub fn Ties.knot(self, thing: Size) -> Knot { @knots[thing] }

// How far `to` has to be past `from`, or none if nothing ties them.
pub fn Ties.gap(self, from: Size, to: Size) -> Int? {
  if @knots[from].group != @knots[to].group { return none }
  @knots[to].offset - @knots[from].offset
}

// This does nothing if the two are tied already, so an earlier tie always wins.
pub fn Ties.tie(edit self, from: Size, to: Size, gap: Int) {
  require from < @knots.size and to < @knots.size
  claim @knots.size == old @knots.size
  claim @gap(from, to) == (old @gap(from, to) else gap)
  claim every a in 0..@knots.size {
    every b in 0..@knots.size { old @gap(a, b) is none or @gap(a, b) == old @gap(a, b) }
  }

  anchor = @knots[from]
  moved = @knots[to]
  if anchor.group == moved.group { return }
  shift = anchor.offset + gap - moved.offset
  @knots = @knots.map(knot => {
    if knot.group == moved.group {
      Knot { group: anchor.group, offset: knot.offset + shift }
    } else {
      knot
    }
  })
}

test "ties chain, and a later one can't undo them" {
  var ties = Ties(4)
  ties.tie(0, 1, 30)
  ties.tie(2, 1, 5)
  ties.tie(0, 2, 99)
  expect ties.gap(0, 2) == 25 and ties.gap(2, 0) == -25 and ties.gap(0, 3) is none
}
