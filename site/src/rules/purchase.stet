// How much cloth to buy.
import ./layout { Layout }
import ./units { Units }

pub const max_costumes = 500
pub const max_cents = 100_000_000

pub type Costumes = Int where 1 <= it <= max_costumes

// These lengths are measured on the bolt, before it shrinks.
pub data Purchase {
  // Each costume takes whole repeats, so that the next starts on the same stripe.
  repeats: Int,
  per_costume: Int,
  // The shop may cut anywhere in the plaid, so this has one more repeat, to find that stripe in.
  needed: Int,
  // This is what's ordered, in the parts of a metre or a yard that cloth is sold in.
  parts: Int,
}

// There's no answer if there's nothing to cut, or if something doesn't fit on the cloth.
pub fn purchase(layout: Layout, costumes: Costumes, units: Units) -> Purchase? {
  claim (result is none)
    == (layout.placed.is_empty() or layout.placed.any(it => layout.overhangs(it)))
  claim if result is some(bought) {
    covers(bought, layout, costumes, units) and is_thrifty(bought, layout, costumes, units)
  }

  if layout.placed.is_empty() or layout.placed.any(it => layout.overhangs(it)) { return none }
  repeats = layout.length().ceil_div(layout.cloth.repeat().along)
  per_costume = repeats * layout.cloth.repeat_along
  needed = per_costume * costumes + layout.cloth.repeat_along
  Purchase { repeats, per_costume, needed, parts: (needed * 10).ceil_div(units.part_size) }
}

// The chorus is never short. Even after a repeat is lost at the start and the rest has shrunk,
// every costume has the length of the layout.
spec fn covers(bought: Purchase, layout: Layout, costumes: Int, units: Units) -> Bool {
  usable_tenths = bought.parts * units.part_size - 10 * layout.cloth.repeat_along
  usable_tenths >= 10 * costumes * bought.per_costume
    and bought.per_costume * (1000 - layout.cloth.shrinkage_along) >= layout.length() * 1000
}

// No costume could do with a repeat less, and the order couldn't do with a part less.
spec fn is_thrifty(bought: Purchase, layout: Layout, costumes: Int, units: Units) -> Bool {
  (bought.repeats - 1) * layout.cloth.repeat().along < layout.length()
    and bought.per_costume == bought.repeats * layout.cloth.repeat_along
    and (bought.parts - 1) * units.part_size
      < 10 * (costumes * bought.per_costume + layout.cloth.repeat_along)
}

// How much more a costume takes off the bolt than it would in plain cloth that shrinks as much.
// `unmatched` is the length of a layout that ignores the seams. Plain cloth could use this layout
// too, if that search did worse.
pub fn extra_for_matching(bought: Purchase, layout: Layout, unmatched: Int) -> Int {
  plain = min(unmatched, layout.length())
  extra = bought.per_costume - (plain * 1000).ceil_div(1000 - layout.cloth.shrinkage_along)

  // It's only an estimate, so it's given to the nearest centimetre.
  (extra + 5) / 10 * 10
}

pub type Cents = Int where 0 <= it <= max_cents

// A price keeps the unit that it was given in, so that switching units and back doesn't change it.
pub data Price { cents: Cents, per: Units }

pub fn Price.cents_per(self, units: Units) -> Int { @cost_of(units.parts, units) }

// The cost is to the nearest cent.
pub fn Price.cost_of(self, parts: Int, units: Units) -> Int {
  priced_length = @per.parts * @per.part_size
  (@cents * parts * units.part_size + priced_length / 2) / priced_length
}

pub fn money_text(cents: Int) -> Text {
  "{(cents / 100).with_commas()}.{(cents % 100).zero_pad(2)}"
}
