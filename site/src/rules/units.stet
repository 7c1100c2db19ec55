// Lengths as people read and type them.
import ./geometry

// Cloth is sold in parts of a metre or a yard. A part's size is in tenths of a millimetre, since an
// eighth of a yard isn't a whole number of millimetres.
pub table Units | short: Str | long: Str | word: Str | parts: Int | part_size: Int {
  metric        | "cm"       | "m"       | "metre"   | 10         | 1000
  imperial      | "in"       | "yd"      | "yard"    | 8          | 1143
}

const inch = 25.4

// A length in centimetres, or in inches to the nearest sixteenth, without the unit.
pub fn Units.number(self, length: Int) -> Text {
  if length < 0 { return "-{@number(-length)}" }
  match self {
    :metric => tenths(length)
    :imperial => fraction(geometry.rounded(F64(length) * 16.0 / inch), 16)
  }
}

pub fn Units.short_text(self, length: Int) -> Text { "{@number(length)} {@short}" }

// A length of cloth, which is exact in metres, and rounded up in yards.
pub fn Units.long_text(self, length: Int) -> Text {
  if self == :metric and length % 10 != 0 {
    return "{length / 1000}.{(length % 1000).zero_pad(3)} m"
  }

  hundredths = (length * 1000).ceil_div(@parts * @part_size)
  "{hundredths / 100}.{(hundredths % 100).zero_pad(2)} {@long}"
}

// A length as it's ordered, given a number of parts.
pub fn Units.order_text(self, parts: Int) -> Text {
  if self == :metric { "{tenths(parts)} m" } else { "{fraction(parts, 8)} yd" }
}

pub fn tenths(count: Int) -> Text {
  if count % 10 == 0 { "{count / 10}" } else { "{count / 10}.{count % 10}" }
}

fn fraction(count: Int, per_whole: Int) -> Text {
  whole = count / per_whole
  var top = count % per_whole, bottom = per_whole
  if top == 0 { return "{whole}" }
  while top % 2 == 0 { (top, bottom) = (top / 2, bottom / 2) }
  if whole == 0 { "{top}/{bottom}" } else { "{whole} {top}/{bottom}" }
}

// Reads centimetres or inches, to the nearest millimetre.
pub fn Units.read(self, text: Str) -> Int? {
  number = try read_number(text.trim().strip_suffix(@short) else text)
  geometry.rounded(number * if self == :metric { 10.0 } else { inch })
}

// Reads a number such as "4", "4.25", "4,25", "1/4" or "4 1/4", which can't be negative.
pub fn read_number(text: Str) -> F64? {
  match text.words().list() {
    [only] => if only.has('/') { read_fraction(only) } else { read_decimal(only) }
    [whole, part] => (try read_decimal(whole)) + (try read_fraction(part))
    else => none
  }
}

fn read_decimal(text: Str) -> F64? {
  if text.size > 9 or not text.bytes.all(c => c is '0'..='9' | '.' | ',') { return none }

  // "1,200" could be either of two numbers.
  if text.cut(',') is (_, some(decimals)) and decimals.size == 3 { return none }
  text.replace(",", ".").to_float()
}

fn read_fraction(text: Str) -> F64? {
  (top, some(bottom)) = text.cut('/') else return none
  divisor = try read_decimal(bottom)
  if divisor < 1.0 { none } else { (try read_decimal(top)) / divisor }
}
