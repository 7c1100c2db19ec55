// The cloth's price, and what an order costs.
import ./numbers
import ./units { Units }

pub const max_cents = 100_000_000

pub type Cents = Int where 0 <= it <= max_cents

// Reads an amount of money, to the nearest cent.
pub fn read_cents(text: Str) -> Int? {
  claim if numbers.value_of(text) is some(typed) {
    result is some(cents) and typed.rounds_to(cents, 100, 1)
  } else {
    result is none
  }

  (try numbers.read(text)).rounded(100)
}

// A price keeps the unit that it was given in, so that switching units and back doesn't change it.
pub data Price { cents: Cents, per: Units }

pub fn Price.cents_per(self, units: Units) -> Int { @cost_of(units.parts, units) }

// The cost is to the nearest cent.
pub fn Price.cost_of(self, parts: Int, units: Units) -> Int {
  priced_length = @per.parts * @per.part_size
  (@cents * parts * units.part_size + priced_length / 2) / priced_length
}

pub fn money_text(cents: Int) -> Text {
  "{(cents / 100).with_commas()}.{(cents % 100).zero_pad(2)}"
}
