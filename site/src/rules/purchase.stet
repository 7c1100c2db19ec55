// How much cloth to buy.
import ./cloth
import ./exact { Exact, count_to_cover, millimetre }
import ./geometry { Point }
import ./layout { Layout }
import ./numbers
import ./overlap { has_overlap }
import ./units { Units }

pub const max_costumes = 500
pub const max_cents = 100_000_000

pub type Costumes = Int where 1 <= it <= max_costumes

// These lengths are measured on the bolt, before it shrinks.
pub data Purchase {
  // Each costume takes whole repeats, so that the next starts on the same stripe.
  repeats: Int,
  per_costume: Exact,
  // The shop may cut anywhere in the plaid, so this has one more repeat, to find that stripe in.
  needed: Exact,
  // This is what's ordered, in the parts of a metre or a yard that cloth is sold in.
  parts: Int,
}

// There's no answer if there's nothing to cut, or if the layout can't be cut as it is.
pub fn purchase(layout: Layout, costumes: Costumes, units: Units) -> Purchase? {
  claim (result is none)
    == (layout.placed.is_empty()
      or layout.placed.any(it => layout.overhangs(it))
      or has_overlap(layout))
  claim if result is some(bought) {
    covers(bought, layout, costumes, units) and is_thrifty(bought, layout, costumes, units)
  }

  // No cloth is counted on for two cuts.
  claim result is none or overlap.has_clear_cuts(layout)

  // Every stitch, with its seam allowance, is on the cloth that's bought for its costume.
  claim if result is some(bought) {
    every it in layout.placed {
      every point in layout.stitches(it) { is_on_bought_cloth(point, bought, layout) }
    }
  }

  if layout.placed.is_empty() or layout.placed.any(it => layout.overhangs(it)) { return none }
  if has_overlap(layout) { return none }
  repeat = cloth.unshrunk(layout.cloth.repeat_along)
  repeats = count_to_cover(Exact(layout.length()), layout.cloth.true_along())
  per_costume = repeat * repeats
  needed = per_costume * costumes + repeat
  Purchase { repeats, per_costume, needed, parts: count_to_cover(needed, units.part()) }
}

// The claims work from the cloth's own fields, in billionths of a millimetre, so that they'd notice
// any rounding on the way to the order.
spec fn typed_repeat(layout: Layout) -> Int { layout.cloth.repeat_along.units * 10_000 }
spec fn ordered(parts: Int, units: Units) -> Int { parts * units.part_size * (millimetre / 10) }

// Whether this much cloth off the bolt is as long as the layout, once it has shrunk.
spec fn is_enough(length: Int, layout: Layout) -> Bool {
  length * (10_000 - layout.cloth.shrinkage_along.units) >= layout.length() * millimetre * 10_000
}

// The chorus is never short. Even after a repeat is lost at the start and the rest has shrunk,
// every costume has the length of the layout.
spec fn covers(bought: Purchase, layout: Layout, costumes: Int, units: Units) -> Bool {
  ordered(bought.parts, units) - typed_repeat(layout) >= costumes * bought.per_costume.units
    and is_enough(bought.per_costume.units, layout)
}

spec fn is_on_bought_cloth(point: Point, bought: Purchase, layout: Layout) -> Bool {
  shrunk_length = bought.per_costume.units * (10_000 - layout.cloth.shrinkage_along.units)
  layout.has_room_round(point)
    and (point.along + layout.pattern.allowance) * millimetre * 10_000 <= shrunk_length
}

// No costume could do with a repeat less, and the order couldn't do with a part less.
spec fn is_thrifty(bought: Purchase, layout: Layout, costumes: Int, units: Units) -> Bool {
  not is_enough((bought.repeats - 1) * typed_repeat(layout), layout)
    and bought.per_costume.units == bought.repeats * typed_repeat(layout)
    and ordered(bought.parts - 1, units)
      < costumes * bought.per_costume.units + typed_repeat(layout)
}

// How much more a costume takes off the bolt than it would in plain cloth that shrinks as much.
// `unmatched` is the length of a layout that ignores the seams. Plain cloth could use this layout
// too, if that search did worse.
pub fn extra_for_matching(bought: Purchase, layout: Layout, unmatched: Int) -> Exact {
  plain = min(unmatched, layout.length())
  plain_on_bolt = (plain * 10_000).ceil_div(cloth.share_left(layout.cloth.shrinkage_along))
  extra = bought.per_costume.to_int(:ceiling) - plain_on_bolt

  // It's only an estimate, so it's given to the nearest centimetre.
  Exact((extra + 5) / 10 * 10)
}

pub type Cents = Int where 0 <= it <= max_cents

// Reads an amount of money, to the nearest cent.
pub fn read_cents(text: Str) -> Int? {
  claim if numbers.value_of(text) is some(typed) {
    result is some(cents) and typed.rounds_to(cents, 100, 1)
  } else {
    result is none
  }

  (try numbers.read(text)).rounded(100)
}

// A price keeps the unit that it was given in, so that switching units and back doesn't change it.
pub data Price { cents: Cents, per: Units }

pub fn Price.cents_per(self, units: Units) -> Int { @cost_of(units.parts, units) }

// The cost is to the nearest cent.
pub fn Price.cost_of(self, parts: Int, units: Units) -> Int {
  priced_length = @per.parts * @per.part_size
  (@cents * parts * units.part_size + priced_length / 2) / priced_length
}

pub fn money_text(cents: Int) -> Text {
  "{(cents / 100).with_commas()}.{(cents % 100).zero_pad(2)}"
}
