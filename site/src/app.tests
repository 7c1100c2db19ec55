import test_tabs { css, open_tab }

with test_tabs

test "the first visit shows a sample costume, laid out and costed" {
  tab = open_tab("/")
  expect tab.count(css(".cut")) == 11
  expect tab.texts(css("#per-costume dd")) == ["2.72 m", "17 repeats, before shrinking"]

  // That's 24 × 2.72 m, and one more repeat of 16 cm, rounded up, at 68.00 a metre.
  expect tab.texts(css("#to-buy dd")) == ["65.5 m", "for 24 costumes, costing 4,454.00"]
}
