// Lengths as people read and type them.
import ./cloth { Millimetres, Percent, Repeat, Shrinkage }
import ./exact { Exact }
import ./geometry
import ./numbers { value_in }

// Cloth is sold in parts of a metre or a yard. A part's size is in tenths of a millimetre, since an
// eighth of a yard isn't a whole number of millimetres.
pub table Units | short: Str | long: Str | word: Str | parts: Int | part_size: Int {
  metric        | "cm"       | "m"       | "metre"   | 10         | 1000
  imperial      | "in"       | "yd"      | "yard"    | 8          | 1143
}

const inch = 25.4
const thirty_second: Millimetres = 0.79375

// These have one more place than a Repeat.
type Centimetres = Decimal(6)

// A length in centimetres, or in inches to the nearest sixteenth, without the unit.
pub fn Units.number(self, length: Int) -> Text { @rounded_number(F64(length)) }

fn Units.rounded_number(self, length: F64) -> Text {
  if length < 0.0 { return "-{@rounded_number(-length)}" }
  match self {
    :metric => tenths(geometry.rounded(length))
    :imperial => fraction(geometry.rounded(length * 16.0 / inch), 16)
  }
}

pub fn Units.short_text(self, length: Int) -> Text { "{@number(length)} {@short}" }
pub fn Units.jump_text(self, jump: Exact) -> Text { "{@rounded_number(F64(jump))} {@short}" }

// A repeat is exact in centimetres. In inches it's a fraction if that's exact, and otherwise has up
// to four decimals.
pub fn Units.repeat_number(self, repeat: Repeat) -> Text {
  if self == :metric {
    return Centimetres.units(repeat.units).text().without_trailing_zeros()
  }

  if repeat % thirty_second == 0 { return fraction(repeat.units / thirty_second.units, 32) }
  (F64(repeat) / inch).to_fixed(4).without_trailing_zeros()
}

pub fn Units.repeat_text(self, repeat: Repeat) -> Text { "{@repeat_number(repeat)} {@short}" }

pub fn Units.part(self) -> Exact { Exact(@part_size).div(10, :down) }

// A length of cloth, which is rounded up to a millimetre, or to a hundredth of a yard.
pub fn Units.long_text(self, length: Exact) -> Text {
  whole = length.to_int(:ceiling)
  if self == :metric and whole % 10 != 0 { return "{whole / 1000}.{(whole % 1000).zero_pad(3)} m" }

  hundredths = exact.count_to_cover(length, (@part() * @parts).div(100, :down))
  "{hundredths / 100}.{(hundredths % 100).zero_pad(2)} {@long}"
}

// A length as it's ordered, given a number of parts.
pub fn Units.order_text(self, parts: Int) -> Text {
  if self == :metric { "{tenths(parts)} m" } else { "{fraction(parts, 8)} yd" }
}

fn tenths(count: Int) -> Text {
  if count % 10 == 0 { "{count / 10}" } else { "{count / 10}.{count % 10}" }
}

fn fraction(count: Int, per_whole: Int) -> Text {
  whole = count / per_whole
  var top = count % per_whole, bottom = per_whole
  if top == 0 { return "{whole}" }
  while top % 2 == 0 { (top, bottom) = (top / 2, bottom / 2) }
  if whole == 0 { "{top}/{bottom}" } else { "{whole} {top}/{bottom}" }
}

// A centimetre or an inch, in tenths of a millimetre.
fn Units.size(self) -> Size {
  claim result == unit_size(self)

  if self == :metric { 100 } else { 254 }
}

// The claims have their own figures: an inch is 25.4 mm.
spec fn unit_size(units: Units) -> Int {
  match units {
    :metric => 100
    :imperial => 254
  }
}

// Reads centimetres or inches, to the nearest millimetre.
pub fn Units.read(self, text: Str) -> Int? {
  claim if value_in(@short, text) is some(typed) {
    result is some(length) and typed.rounds_to(length, unit_size(self), 10)
  } else {
    result is none
  }

  (try numbers.read_in(@short, text)).rounded(@size(), per: 10)
}

pub fn Units.read_repeat(self, text: Str) -> Repeat? {
  // It's what was typed, to the nearest 0.00001 mm.
  claim if result is some(repeat) {
    value_in(@short, text) is some(typed)
      and typed.rounds_to(repeat.units, unit_size(self) * 10_000, 1)
  }

  // None from 9.5 mm to a metre is refused.
  claim if value_in(@short, text) is some(typed)
      and 95 * typed.bottom <= typed.top * unit_size(self) <= 10_000 * typed.bottom {
    result is not none
  }

  Repeat.of(Millimetres.units((try numbers.read_in(@short, text)).rounded(@size() * 10_000)))
}

// One that's finer than a Shrinkage is refused. Rounded either way, it would move the stripes.
pub fn read_shrinkage(text: Str) -> Shrinkage? {
  // It gives a shrinkage just when that's exactly what was typed.
  claim every kept: Shrinkage {
    (result == kept)
      == (value_in("%", text) is some(typed) and kept.units * typed.bottom == 100 * typed.top)
  }

  Shrinkage.of(Percent.units(try (try numbers.read_in("%", text)).exactly(100)))
}

pub fn shrinkage_number(shrinkage: Shrinkage) -> Text { shrinkage.text().without_trailing_zeros() }
