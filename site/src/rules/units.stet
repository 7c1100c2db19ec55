// Lengths as people read and type them.
import ./cloth { Millimetres, Percent, Repeat, Shrinkage }
import ./exact { Exact, millimetre }
import ./numbers { fraction, tenths, value_in, value_of }
import ./stock { Metres, Stock }

// Cloth is sold in parts of a metre or a yard. A part's size is in tenths of a millimetre, since an
// eighth of a yard isn't a whole number of millimetres.
pub table Units | short: Str | long: Str | word: Str | parts: Int | part_size: Int {
  metric        | "cm"       | "m"       | "metre"   | 10         | 1000
  imperial      | "in"       | "yd"      | "yard"    | 8          | 1143
}

// The parts make up a metre, or a yard of 914.4 mm.
claim every units: Units {
  units.parts * units.part_size == if units == :metric { 10_000 } else { 9144 }
}

const inch = 25.4
const sixteenth = 254 * millimetre / 160
const thirty_second: Millimetres = 0.79375

// These have one more place than a Repeat.
type Centimetres = Decimal(6)

// A length in centimetres, or in inches to the nearest sixteenth, without the unit.
pub fn Units.number(self, length: Int) -> Text {
  if length < 0 { "-{@rounded_number(Exact(-length))}" } else { @rounded_number(Exact(length)) }
}

// Read as a number, the text is this length to the nearest millimetre or sixteenth of an inch.
pub spec fn Units.shows(self, text: [u8], length: Int) -> Bool {
  shown = value_of(text) else return false
  slack = if self == :metric { millimetre / 2 } else { 254 * millimetre / 320 }
  (shown.top * unit_size(self) * (millimetre / 10) - length * shown.bottom).abs()
    <= slack * shown.bottom
}

pub fn Units.rounded_number(self, length: Exact) -> Text {
  require length >= 0
  claim if length < 1_000_000 { @shows(result, length.units) }

  match self {
    :metric => tenths((length.units + millimetre / 2) / millimetre)
    :imperial => fraction((length.units + sixteenth / 2) / sixteenth, 16)
  }
}

pub fn Units.short_text(self, length: Int) -> Text { "{@number(length)} {@short}" }

// A repeat is exact in centimetres. In inches it's a fraction if that's exact, and otherwise has up
// to four decimals.
pub fn Units.repeat_number(self, repeat: Repeat) -> Text {
  if self == :metric {
    return Centimetres.units(repeat.units).text().without_trailing_zeros()
  }

  if repeat % thirty_second == 0 { return fraction(repeat.units / thirty_second.units, 32) }
  (F64(repeat) / inch).to_fixed(4).without_trailing_zeros()
}

pub fn Units.repeat_text(self, repeat: Repeat) -> Text { "{@repeat_number(repeat)} {@short}" }

pub fn Units.part(self) -> Exact { Exact(@part_size).div(10, :down) }

// A length of cloth, which is rounded up to a millimetre, or to a hundredth of a yard.
pub fn Units.long_text(self, length: Exact) -> Text {
  whole = length.to_int(:ceiling)
  if self == :metric and whole % 10 != 0 { return "{whole / 1000}.{(whole % 1000).zero_pad(3)} m" }

  hundredths = exact.count_to_cover(length, (@part() * @parts).div(100, :down))
  "{hundredths / 100}.{(hundredths % 100).zero_pad(2)} {@long}"
}

// The difference between two lengths as `long_text` gives them, so that a column of them adds up.
pub fn Units.difference_text(self, from: Exact, to: Exact) -> Text {
  step: Exact = if self == :metric { 1 } else { 9.144 }
  @long_text(step * (exact.count_to_cover(from, step) - exact.count_to_cover(to, step)))
}

// A length as it's ordered, given a number of parts.
pub fn Units.order_text(self, parts: Int) -> Text {
  // It's a number of metres or yards that comes to just that many parts.
  spec unit = if self == :metric { " m" } else { " yd" }
  claim if 0 <= parts < 10_000_000 {
    result.ends_with(unit)
      and numbers.stands_for(result.bytes[..result.size - unit.size], parts, @parts)
  }

  if self == :metric { "{tenths(parts)} m" } else { "{fraction(parts, 8)} yd" }
}

// A metre or a yard, in tenths of a millimetre.
fn Units.long_size(self) -> Size {
  claim result == long_unit_size(self)

  @parts * @part_size
}

spec fn long_unit_size(units: Units) -> Int {
  match units {
    :metric => 10_000
    :imperial => 9144
  }
}

// Reads metres or yards, to the nearest tenth of a millimetre. A blank is no stock.
pub fn Units.read_stock(self, text: Str) -> Stock? {
  // It gives a stock just when that's the nearest to what was typed.
  claim every kept: Stock {
    (result == kept)
      == if text.is_blank() {
        kept == 0
      } else {
        value_in(@long, text) is some(typed)
          and typed.rounds_to(kept.units, long_unit_size(self), 1)
      }
  }

  if text.is_blank() { return 0 }
  Stock.of(Metres.units((try numbers.read_in(@long, text)).rounded(@long_size())))
}

// Whole eighths of a yard are a fraction. Any other stock has the fewest decimals that read back as
// it, so 3.33 yd isn't shown as 3.3301.
pub fn Units.stock_number(self, stock: Stock) -> Text {
  if self == :imperial and stock.units % @part_size == 0 {
    return fraction(stock.units / @part_size, @parts)
  }

  length = F64(stock.units) / F64(@long_size())
  List.filled_by(5, places => length.to_fixed(places)).first_where(it => @read_stock(it) == stock)
    else panic("four decimals of a metre or a yard tell any two stocks apart")
}

pub fn Units.stock_text(self, stock: Stock) -> Text { "{@stock_number(stock)} {@long}" }

// A centimetre or an inch, in tenths of a millimetre.
fn Units.size(self) -> Size {
  claim result == unit_size(self)

  if self == :metric { 100 } else { 254 }
}

// The claims have their own figures: an inch is 25.4 mm.
spec fn unit_size(units: Units) -> Int {
  match units {
    :metric => 100
    :imperial => 254
  }
}

// Reads centimetres or inches, to the nearest millimetre.
pub fn Units.read(self, text: Str) -> Int? {
  claim if value_in(@short, text) is some(typed) {
    result is some(length) and typed.rounds_to(length, unit_size(self), 10)
  } else {
    result is none
  }

  (try numbers.read_in(@short, text)).rounded(@size(), per: 10)
}

pub fn Units.read_repeat(self, text: Str) -> Repeat? {
  // It's what was typed, to the nearest 0.00001 mm.
  claim if result is some(repeat) {
    value_in(@short, text) is some(typed)
      and typed.rounds_to(repeat.units, unit_size(self) * 10_000, 1)
  }

  // None from 9.5 mm to a metre is refused.
  claim if value_in(@short, text) is some(typed)
      and 95 * typed.bottom <= typed.top * unit_size(self) <= 10_000 * typed.bottom {
    result is not none
  }

  Repeat.of(Millimetres.units((try numbers.read_in(@short, text)).rounded(@size() * 10_000)))
}

// One that's finer than a Shrinkage is refused. Rounded either way, it would move the stripes.
pub fn read_shrinkage(text: Str) -> Shrinkage? {
  // It gives a shrinkage just when that's exactly what was typed.
  claim every kept: Shrinkage {
    (result == kept)
      == (value_in("%", text) is some(typed) and kept.units * typed.bottom == 100 * typed.top)
  }

  Shrinkage.of(Percent.units(try (try numbers.read_in("%", text)).exactly(100)))
}

pub fn shrinkage_number(shrinkage: Shrinkage) -> Text { shrinkage.text().without_trailing_zeros() }
