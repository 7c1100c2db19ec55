// The cloth, as it comes off the bolt and as it is once it has been shrunk.
import ./geometry { Point }

pub const min_width = 300
pub const max_width = 3200
pub const min_repeat = 10
pub const max_repeat = 1000
pub const max_shrinkage = 300

pub type Width = Int where min_width <= it <= max_width
pub type Repeat = Int where min_repeat <= it <= max_repeat

// Shrinkage is in thousandths, so 35 is 3.5%.
pub type Shrinkage = Int where 0 <= it <= max_shrinkage

// The measurements are those on the bolt. Cloth that isn't one-way has no nap, and a plaid that
// looks the same when it's turned end for end.
pub data Cloth {
  width: Width,
  repeat_along: Repeat,
  repeat_across: Repeat,
  shrinkage_along: Shrinkage = 0,
  shrinkage_across: Shrinkage = 0,
  is_one_way: Bool = false,
}

// Rounding down is the safe way, since a layout never counts on cloth that isn't there.
pub fn shrunk(length: Int, shrinkage: Shrinkage) -> Int {
  claim if length >= 0 {
    result * 1000 <= length * (1000 - shrinkage) < (result + 1) * 1000
  }

  length * (1000 - shrinkage) / 1000
}

// The cloth is shrunk before it's cut, and its plaid shrinks with it. So a layout uses these two.
pub fn Cloth.repeat(self) -> Point {
  claim result.across > 0 and result.along > 0

  Point {
    across: shrunk(@repeat_across, @shrinkage_across),
    along: shrunk(@repeat_along, @shrinkage_along),
  }
}

// How far each selvage is from the fold, which runs down the middle of the cloth.
pub fn Cloth.half_width(self) -> Int { shrunk(@width, @shrinkage_across) / 2 }

test "the width and the repeat shrink, each by its own rate" {
  cloth = Cloth {
    width: 1500,
    repeat_along: 120,
    repeat_across: 100,
    shrinkage_along: 30,
    shrinkage_across: 20,
  }

  expect cloth.repeat() == Point { across: 98, along: 116 } and cloth.half_width() == 735
}
