import ./cloth { Cloth, Shrinkage }
import ./helpers { chorus_of, entry, laid_at, pattern_of, plaid, polygon, rectangle, spot }

// One panel, in a layout of exactly this length.
fn layout_of(length: Int, shrinkage: Shrinkage) -> Layout {
  cloth = Cloth { ..plaid(), shrinkage_along: shrinkage }
  laid_at(cloth, pattern_of([rectangle(100, length - 20)], allowance: 10), [spot(0, 10)])
}

test "a costume takes whole repeats, and the order has one more" {
  expect allotment(layout_of(1000, 0)) == Allotment { repeats: 10, length: 1000, laid: 1000 }
  expect purchase(Chorus(layout_of(1000, 0), 12), :metric) == Purchase {
    for_costumes: 12_000,
    from_stock: [0],
    for_others: 12_000,
    needed: 12_100,
    parts: 121,
  }

  expect allotment(layout_of(1001, 0))?.length == 1100
}

test "cloth that shrinks by a tenth needs more than a tenth more" {
  expect allotment(layout_of(1800, 10))?.length == 2000
}

test "yards are rounded up to an eighth" {
  // 12.1 m is 13.23 yards.
  expect purchase(Chorus(layout_of(1000, 0), 12), :imperial)?.parts == 13 * 8 + 2
}

test "there's no length to buy for nothing, or for a piece that's too wide" {
  expect purchase(Chorus(laid_at(plaid(), pattern_of([], allowance: 10), [])), :metric) is none
  too_wide = laid_at(plaid(), pattern_of([rectangle(981, 100)], allowance: 10), [spot(-490, 10)])
  expect purchase(Chorus(too_wide), :metric) is none
}

test "there's no length to buy for a piece that begins before the cut end" {
  early = laid_at(plaid(), pattern_of([rectangle(100, 900)], allowance: 10), [spot(0, -500)])
  expect purchase(Chorus(early), :metric) is none
}

test "there's no length to buy while two cuts overlap" {
  pair = pattern_of([rectangle(100, 900, cutting: :pair)], allowance: 10)
  expect purchase(Chorus(laid_at(plaid(), pair, [spot(10, 10), spot(-10, 10)])), :metric)
    is not none
  expect purchase(Chorus(laid_at(plaid(), pair, [spot(10, 10), spot(-9, 10)])), :metric) is none
}

test "the sizes share one spare repeat, and are rounded up once" {
  cloth = Cloth { ..plaid(), repeat_along: 33 }
  panel = laid_at(cloth, pattern_of([rectangle(100, 310)], allowance: 10), [spot(0, 10)])

  // They take 10, 8 and 15 repeats.
  chorus = chorus_of(panel, [entry("M", 1), entry("S", 2, 100, 70), entry("L", 3, 100, 150)])
  expect purchase(chorus, :metric) == Purchase {
    for_costumes: 2343,
    from_stock: [0, 0, 0],
    for_others: 2343,
    needed: 2376,
    parts: 24,
  }
}

test "there's no length to buy while a piece can't be cut in one size" {
  pointed = polygon([(0, 5), (400, 0), (400, 100), (0, 6)], cutting: :on_fold)
  drawn = laid_at(plaid(), pattern_of([pointed], allowance: 10), [spot(0, 10)])
  for (width, length, has_order) in [(122, 100, true), (123, 100, false), (100, 70, false)] {
    chorus = chorus_of(drawn, [entry("M", 1), entry("Other", 1, width, length)])
    expect (purchase(chorus, :metric) is not none) == has_order
  }
}

test "the stock makes whole costumes, after a repeat of its own" {
  chorus = Chorus(layout_of(1000, 0), 12)
  stocks: List<Stock> = [0.05, 1.0999, 1.1, 2.05, 12.0999, 12.1, 1000]
  expect stocks.map(it => purchase(chorus, :metric, stock: it)?.parts)
    == [121, 121, 111, 111, 11, 0, 0]
}

test "the stock is measured before it shrinks" {
  // A costume takes 2 m off the bolt, for a layout of 1.8 m.
  chorus = Chorus(layout_of(1800, 10), 3)
  expect purchase(chorus, :metric, stock: 4.1)?.from_stock == [2]
  expect purchase(chorus, :metric, stock: 4)?.from_stock == [1]
}

test "the stock goes to the sizes that leave the least to buy" {
  // They take 1.5, 1 and 0.8 m.
  entries = [entry("L", 1, 100, 150), entry("M", 2), entry("S", 3, 100, 70)]
  chorus = chorus_of(layout_of(1000, 0), entries)
  expect purchase(chorus, :metric, stock: 1.95) == Purchase {
    for_costumes: 5900,
    from_stock: [0, 1, 1],
    for_others: 4100,
    needed: 4200,
    parts: 42,
  }
}
