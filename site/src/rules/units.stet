// Lengths as people read and type them.
import ./cloth { Millimetres, Percent, Repeat, Shrinkage }
import ./exact { Exact }
import ./geometry

// Cloth is sold in parts of a metre or a yard. A part's size is in tenths of a millimetre, since an
// eighth of a yard isn't a whole number of millimetres.
pub table Units | short: Str | long: Str | word: Str | parts: Int | part_size: Int {
  metric        | "cm"       | "m"       | "metre"   | 10         | 1000
  imperial      | "in"       | "yd"      | "yard"    | 8          | 1143
}

const inch = 25.4
const thirty_second: Millimetres = 0.79375

// These have one more place than a Repeat.
type Centimetres = Decimal(6)

// A length in centimetres, or in inches to the nearest sixteenth, without the unit.
pub fn Units.number(self, length: Int) -> Text { @rounded_number(F64(length)) }

fn Units.rounded_number(self, length: F64) -> Text {
  if length < 0.0 { return "-{@rounded_number(-length)}" }
  match self {
    :metric => tenths(geometry.rounded(length))
    :imperial => fraction(geometry.rounded(length * 16.0 / inch), 16)
  }
}

pub fn Units.short_text(self, length: Int) -> Text { "{@number(length)} {@short}" }
pub fn Units.jump_text(self, jump: Exact) -> Text { "{@rounded_number(F64(jump))} {@short}" }

// A repeat is exact in centimetres. In inches it's a fraction if that's exact, and otherwise has up
// to four decimals.
pub fn Units.repeat_number(self, repeat: Repeat) -> Text {
  if self == :metric {
    return Centimetres.units(repeat.units).text().without_trailing_zeros()
  }

  if repeat % thirty_second == 0 { return fraction(repeat.units / thirty_second.units, 32) }
  (F64(repeat) / inch).to_fixed(4).without_trailing_zeros()
}

pub fn Units.repeat_text(self, repeat: Repeat) -> Text { "{@repeat_number(repeat)} {@short}" }

pub fn Units.part(self) -> Exact { Exact(@part_size).div(10, :down) }

// A length of cloth, which is rounded up to a millimetre, or to a hundredth of a yard.
pub fn Units.long_text(self, length: Exact) -> Text {
  whole = length.to_int(:ceiling)
  if self == :metric and whole % 10 != 0 { return "{whole / 1000}.{(whole % 1000).zero_pad(3)} m" }

  hundredths = exact.count_to_cover(length, (@part() * @parts).div(100, :down))
  "{hundredths / 100}.{(hundredths % 100).zero_pad(2)} {@long}"
}

// A length as it's ordered, given a number of parts.
pub fn Units.order_text(self, parts: Int) -> Text {
  if self == :metric { "{tenths(parts)} m" } else { "{fraction(parts, 8)} yd" }
}

fn tenths(count: Int) -> Text {
  if count % 10 == 0 { "{count / 10}" } else { "{count / 10}.{count % 10}" }
}

fn fraction(count: Int, per_whole: Int) -> Text {
  whole = count / per_whole
  var top = count % per_whole, bottom = per_whole
  if top == 0 { return "{whole}" }
  while top % 2 == 0 { (top, bottom) = (top / 2, bottom / 2) }
  if whole == 0 { "{top}/{bottom}" } else { "{whole} {top}/{bottom}" }
}

// Reads centimetres or inches, to the nearest millimetre.
pub fn Units.read(self, text: Str) -> Int? { geometry.rounded(try @read_millimetres(text)) }

pub fn Units.read_repeat(self, text: Str) -> Repeat? {
  Repeat.of(try Millimetres.from_float(try @read_millimetres(text), :half_up))
}

fn Units.read_millimetres(self, text: Str) -> F64? {
  number = try read_number(text.trim().strip_suffix(@short) else text)
  number * if self == :metric { 10.0 } else { inch }
}

// One that's finer than a Shrinkage is refused. Rounded either way, it would move the stripes.
pub fn read_shrinkage(text: Str) -> Shrinkage? {
  number = try read_number(text.replace("%", ""))
  kept = try Percent.from_float(number, :half_up)
  if F64(kept).is_near(number, 1e-9) { Shrinkage.of(kept) } else { none }
}

pub fn shrinkage_number(shrinkage: Shrinkage) -> Text { shrinkage.text().without_trailing_zeros() }

// Reads a number such as "4", "4.25", "4,25", "1/4" or "4 1/4", which can't be negative.
pub fn read_number(text: Str) -> F64? {
  match text.words().list() {
    [only] => if only.has('/') { read_fraction(only) } else { read_decimal(only) }
    [whole, part] => (try read_decimal(whole)) + (try read_fraction(part))
    else => none
  }
}

fn read_decimal(text: Str) -> F64? {
  if text.size > 9 or not text.bytes.all(c => c is '0'..='9' | '.' | ',') { return none }

  // "1,200" could be either of two numbers.
  if text.cut(',') is (_, some(decimals)) and decimals.size == 3 { return none }
  text.replace(",", ".").to_float()
}

fn read_fraction(text: Str) -> F64? {
  (top, some(bottom)) = text.cut('/') else return none
  divisor = try read_decimal(bottom)
  if divisor < 1.0 { none } else { (try read_decimal(top)) / divisor }
}
