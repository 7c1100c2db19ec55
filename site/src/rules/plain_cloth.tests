import ./helpers { laid_at, pattern_of, plaid, rectangle, spot }

test "the extra for matching compares lengths on the bolt, and is never negative" {
  // The layout is 1.8 m long, which takes 2 m off the bolt.
  bolt = Cloth { ..plaid(), shrinkage_along: 10 }
  layout = laid_at(bolt, pattern_of([rectangle(100, 1780)], allowance: 10), [spot(0, 10)])
  each = purchase.allotment(layout) else panic("it fits")
  expect extra_for_matching(each, bolt, 1350) == 2000 - 1500
  expect extra_for_matching(each, bolt, 1900) == 0
}
