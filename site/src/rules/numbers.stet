// Numbers as people type them, such as "4", "4.25", "4,25", "1/4" or "4 1/4". None is negative.
// They're read exactly, so that nothing is rounded but on purpose.

// The most characters in any one part of a number.
const max_size = 9

// What a typed number stands for, which is `top` over `bottom`.
pub spec data Value { top: Int, bottom: Int }

pub spec fn value_of(text: [u8]) -> Value? {
  claim if result is some(value) { value.top >= 0 and value.bottom > 0 }

  words = text.word_list()
  if words.size == 1 {
    return if words[0].has('/') { fraction_value(words[0]) } else { decimal_value(words[0]) }
  }

  if words.size != 2 { return none }
  (whole, part) = (try decimal_value(words[0]), try fraction_value(words[1]))
  Value {
    top: whole.top * part.bottom + part.top * whole.bottom,
    bottom: whole.bottom * part.bottom,
  }
}

spec fn fraction_value(text: [u8]) -> Value? {
  claim if result is some(value) { value.top >= 0 and value.bottom > 0 }

  (before, after) = text.cut('/')
  (above, below) = (try decimal_value(before), try decimal_value(try after))
  if below.top < below.bottom { return none }
  Value { top: above.top * below.bottom, bottom: above.bottom * below.top }
}

spec fn decimal_value(text: [u8]) -> Value? {
  opaque

  claim if result is some(value) { value.top >= 0 and value.bottom > 0 }

  (whole, after) = if text.has(',') { text.cut(',') } else { text.cut('.') }
  decimals = after else []
  if not are_digits(whole) or not are_digits(decimals) { return none }
  if whole.size + decimals.size == 0 or text.size > max_size { return none }

  // "1,200" could be either of two numbers.
  if text.has(',') and decimals.size == 3 { return none }
  bottom = 10.power(decimals.size)
  Value { top: value_of_digits(whole, 10) * bottom + value_of_digits(decimals, 10), bottom }
}

spec fn are_digits(text: [u8]) -> Bool {
  every c in text { '0' <= c <= '9' }
}

// Whether `count` is the whole number that's nearest to the value times `scale` over `per`. A half
// goes up.
pub spec fn Value.rounds_to(self, count: Int, scale: Int, per: Int) -> Bool {
  (2 * count - 1) * @bottom * per <= 2 * @top * scale < (2 * count + 1) * @bottom * per
}

pub type Number { top: i128, bottom: i128 } where top >= 0 and bottom > 0

pub spec fn Number.value(self) -> Value { Value { top: @top, bottom: @bottom } }

pub spec fn is_read_as(number: Number?, value: Value?) -> Bool {
  if number is some(it) { value == it.value() } else { value is none }
}

// The same, where the number may have its unit after it.
pub spec fn value_in(unit: [u8], text: [u8]) -> Value? {
  bare = text.trim()
  value_of(if bare.ends_with(unit) { bare[..bare.size - unit.size] } else { bare })
}

pub fn read_in(unit: [u8], text: [u8]) -> Number? {
  claim is_read_as(result, value_in(unit, text))

  read(text.trim().strip_suffix(unit) else text.trim())
}

pub fn read(text: [u8]) -> Number? {
  claim is_read_as(result, value_of(text))

  match text.words().list() {
    [only] => if only.has('/') { read_fraction(only) } else { read_decimal(only) }
    [first, second] => {
      (whole, part) = (try read_decimal(first), try read_fraction(second))
      Number {
        top: whole.top * part.bottom + part.top * whole.bottom,
        bottom: whole.bottom * part.bottom,
      }
    }
    else => none
  }
}

fn read_fraction(text: [u8]) -> Number? {
  claim is_read_as(result, fraction_value(text))

  (before, some(after)) = text.cut('/') else return none
  (above, below) = (try read_decimal(before), try read_decimal(after))
  if below.top < below.bottom { return none }
  Number { top: above.top * below.bottom, bottom: above.bottom * below.top }
}

fn read_decimal(text: [u8]) -> Number? {
  claim is_read_as(result, decimal_value(text))

  has_comma = text.has(',')
  (whole, after) = text.cut(if has_comma { ',' } else { '.' })
  decimals = after else []
  if text.size > max_size or whole.size + decimals.size == 0 { return none }
  if has_comma and decimals.size == 3 { return none }
  bottom = 10.pow(decimals.size)
  Number { top: (try read_digits(whole)) * bottom + (try read_digits(decimals)), bottom }
}

fn read_digits(text: [u8]) -> Int? {
  proved require text.size <= max_size
  claim result == if are_digits(text) { value_of_digits(text, 10) } else { none }

  if text.is_empty() { 0 } else { text.parse_digits(10) }
}

// The number times `scale` over `per`, to the nearest whole number.
pub fn Number.rounded(self, scale: Size, per: Size = 1) -> Int {
  require per > 0
  claim @value().rounds_to(result, scale, per)

  Int((2 * @top * scale + @bottom * per) / (2 * @bottom * per))
}

// The number times `scale`, if that's a whole number.
pub fn Number.exactly(self, scale: Size) -> Int? {
  claim if result is some(count) {
    count * @value().bottom == @value().top * scale
  } else {
    (@value().top * scale) % @value().bottom != 0
  }

  if @top * scale % @bottom == 0 { Int(@top * scale / @bottom) } else { none }
}

pub fn within(number: Int?, low: Int, high: Int) -> Int? {
  claim result == if number is some(it) and low <= it <= high { number } else { none }

  if low <= (try number) <= high { number } else { none }
}

// Larger numbers have too many digits to be typed back in.
const most_written = 10_000_000

// Whether the text, if it's typed, stands for `count` over `per`.
pub spec fn stands_for(text: [u8], count: Int, per: Int) -> Bool {
  value_of(text) is some(value) and value.top * per == count * value.bottom
}

pub fn tenths(count: Int) -> Text {
  claim if 0 <= count < most_written { stands_for(result, count, 10) }

  if count % 10 == 0 { "{count / 10}" } else { "{count / 10}.{count % 10}" }
}

pub fn fraction(count: Int, per_whole: Int) -> Text {
  claim if 0 <= count < most_written and 0 < per_whole < most_written {
    stands_for(result, count, per_whole)
  }

  whole = count / per_whole
  var top = count % per_whole, bottom = per_whole
  if top == 0 { return "{whole}" }
  while top % 2 == 0 and bottom % 2 == 0 {
    invariant if count >= 0 and per_whole > 0 {
      0 < top < bottom <= per_whole and top * per_whole == (count % per_whole) * bottom
    }

    (top, bottom) = (top / 2, bottom / 2)
  }

  proof fractions_read_back(whole, top, bottom)
  if whole == 0 { "{top}/{bottom}" } else { "{whole} {top}/{bottom}" }
}

proof fn fractions_read_back(whole: Int, top: Int, bottom: Int) {
  claim if 0 <= whole < most_written and 0 <= top < bottom < most_written {
    value_of("{top}/{bottom}") == Value { top, bottom }
      and value_of("{whole} {top}/{bottom}") == Value { top: whole * bottom + top, bottom }
  }

  if 0 <= whole < most_written and 0 <= top < bottom < most_written {
    whole_number_reads_back(whole)
    parts_read_back(decimal(whole), decimal(top), decimal(bottom), whole, top, bottom)
  }
}

proof fn whole_number_reads_back(count: Int) {
  require 0 <= count < most_written
  claim spells(decimal(count), count)
}

spec fn spells(digits: [u8], count: Int) -> Bool {
  digits.size > 0
    and are_digits(digits)
    and decimal_value(digits) == Value { top: count, bottom: 1 }
}

proof fn parts_read_back(first: [u8], above: [u8], below: [u8], whole: Int, top: Int, bottom: Int) {
  require spells(first, whole) and spells(above, top) and spells(below, bottom) and bottom > 0

  spec part = above + "/" + below
  claim value_of(part) == Value { top, bottom }
  claim value_of(first + " " + part) == Value { top: whole * bottom + top, bottom }

  one_word(part)
}

proof fn one_word(text: [u8]) {
  require text.size > 0 and every c in text { c > ' ' }
  claim text.word_list().size == 1 and text.word_list()[0] == text
}
