import ./cloth { Cloth, Shrinkage }
import ./helpers { laid_at, pattern_of, plaid, rectangle, spot }

// One panel, in a layout of exactly this length.
fn layout_of(length: Int, shrinkage: Shrinkage) -> Layout {
  cloth = Cloth { ..plaid(), shrinkage_along: shrinkage }
  laid_at(cloth, pattern_of([rectangle(100, length - 20)]), [spot(0, 10)])
}

test "a costume takes whole repeats, and the order has one more" {
  expect purchase(layout_of(1000, 0), 12, :metric)
    == Purchase { repeats: 10, per_costume: 1000, needed: 12_100, parts: 121 }
  expect purchase(layout_of(1001, 0), 12, :metric)?.per_costume == 1100
}

test "cloth that shrinks by a tenth needs more than a tenth more" {
  expect purchase(layout_of(1800, 10), 1, :metric)?.per_costume == 2000
}

test "the extra for matching compares lengths on the bolt, and is never negative" {
  bought = purchase(layout_of(1800, 10), 1, :metric) else panic("it fits")
  expect extra_for_matching(bought, layout_of(1800, 10), 1350) == 2000 - 1500
  expect extra_for_matching(bought, layout_of(1800, 10), 1900) == 0
}

test "yards are rounded up to an eighth" {
  // 12.1 m is 13.23 yards.
  expect purchase(layout_of(1000, 0), 12, :imperial)?.parts == 13 * 8 + 2
}

test "there's no length to buy for nothing, or for a piece that's too wide" {
  expect purchase(laid_at(plaid(), pattern_of([]), []), 1, :metric) is none
  too_wide = laid_at(plaid(), pattern_of([rectangle(981, 100)]), [spot(-490, 10)])
  expect purchase(too_wide, 1, :metric) is none
}

test "there's no length to buy for a piece that begins before the cut end" {
  early = laid_at(plaid(), pattern_of([rectangle(100, 900)]), [spot(0, -500)])
  expect purchase(early, 1, :metric) is none
}

test "there's no length to buy while two cuts overlap" {
  pair = pattern_of([rectangle(100, 900, cutting: :pair)])
  expect purchase(laid_at(plaid(), pair, [spot(10, 10), spot(-10, 10)]), 1, :metric) is not none
  expect purchase(laid_at(plaid(), pair, [spot(10, 10), spot(-9, 10)]), 1, :metric) is none
}

test "a price is read to the nearest cent" {
  expect ["48.50", "48,5", "1.005", "1,200"].map(it => read_cents(it)) == [4850, 4850, 101, none]
}

test "a price follows the units" {
  price = Price { cents: 5000, per: :metric }
  expect price.cents_per(:metric) == 5000 and price.cents_per(:imperial) == 4572
  expect money_text(price.cost_of(655, :metric)) == "3,275.00"
  expect money_text(price.cost_of(20, :imperial)) == "114.30"
}
