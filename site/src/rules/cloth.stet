// The cloth, as it comes off the bolt and as it is once it has been shrunk.
import json { Json }
import ./exact { Exact }

pub const min_width = 300
pub const max_width = 3200
pub const min_repeat = 10
pub const max_repeat = 1000
pub const max_shrinkage = 30

pub type Width = Int where min_width <= it <= max_width

// These have places enough for any thirty-second of an inch.
pub type Millimetres = Decimal(5)
pub type Percent = Decimal(2)

// The limits are to the nearest millimetre, which lets in the 3/8 and 39 3/8 in that they're shown
// as.
pub type Repeat = Millimetres where 9.5 <= it < 1000.5

pub type Shrinkage = Percent where 0 <= it <= 30

// The measurements are those on the bolt. Cloth that isn't one-way has no nap, and a plaid that
// looks the same when it's turned end for end.
pub data Cloth {
  width: Width,
  repeat_along: Repeat,
  repeat_across: Repeat,
  shrinkage_along: Shrinkage = 0,
  shrinkage_across: Shrinkage = 0,
  is_one_way: Bool = false,
}

pub Cloth is Json {
  version = 2
  fn upgrade(take old: ClothV1) -> Cloth {
    Cloth {
      width: old.width,
      repeat_along: Repeat(old.repeat_along),
      repeat_across: Repeat(old.repeat_across),
      shrinkage_along: Shrinkage.units(10 * old.shrinkage_along),
      shrinkage_across: Shrinkage.units(10 * old.shrinkage_across),
      is_one_way: old.is_one_way,
    }
  }
}

// Older costumes have the repeat in whole millimetres, and the shrinkage in thousandths.
type RepeatV1 = Int where 10 <= it <= 1000
type ShrinkageV1 = Int where 0 <= it <= 300

data ClothV1 {
  width: Width,
  repeat_along: RepeatV1,
  repeat_across: RepeatV1,
  shrinkage_along: ShrinkageV1 = 0,
  shrinkage_across: ShrinkageV1 = 0,
  is_one_way: Bool = false,
}

pub ClothV1 is Json

// How much of a length is left after shrinking, in ten-thousandths.
pub fn share_left(shrinkage: Shrinkage) -> Int { 10_000 - shrinkage.units }

// This never rounds, since an Exact has four more places than a Repeat.
fn shrunk(repeat: Repeat, shrinkage: Shrinkage) -> Exact {
  Exact.units(repeat.units * share_left(shrinkage))
}

pub fn unshrunk(repeat: Repeat) -> Exact { shrunk(repeat, 0) }

// The cloth is shrunk before it's cut, and its plaid shrinks with it. So a layout uses these two.
pub fn Cloth.true_along(self) -> Exact { shrunk(@repeat_along, @shrinkage_along) }
pub fn Cloth.true_across(self) -> Exact { shrunk(@repeat_across, @shrinkage_across) }

// How far each selvage is from the fold, which runs down the middle of the cloth. Rounding down is
// the safe way, since a layout never counts on cloth that isn't there.
pub fn Cloth.half_width(self) -> Int {
  claim result * 20_000 <= @width * (10_000 - @shrinkage_across.units) < (result + 1) * 20_000

  @width * share_left(@shrinkage_across) / 20_000
}

test "the width and the repeat shrink, each by its own rate" {
  cloth = Cloth {
    width: 1500,
    repeat_along: 120,
    repeat_across: 100,
    shrinkage_along: 3,
    shrinkage_across: 2,
  }

  expect cloth.true_along() == 116.4 and cloth.true_across() == 98
  expect cloth.half_width() == 735
}
