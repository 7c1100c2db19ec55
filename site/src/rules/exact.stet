// Millimetres, with enough places that a repeat is never rounded, even once it has shrunk. Whatever
// is counted in repeats needs them, since an error in one would add up all the way down the cloth.
pub type Exact = Decimal(9)

// A millimetre, in an Exact's `units`.
pub const millimetre = 1_000_000_000

// The fewest lengths of `size` that cover `length`.
pub fn count_to_cover(length: Exact, size: Exact) -> Int {
  require size > 0
  claim size * (result - 1) < length <= size * result

  length.units.ceil_div(size.units)
}

// How far a distance goes past a whole number of repeats. It's never negative.
pub fn remainder(distance: Exact, repeat: Exact) -> Exact {
  require repeat > 0

  Exact.units(distance.units.floor_mod(repeat.units))
}
