import test_tabs { BrowserTab, css, wait }
import ../bench {
  add_size, enter, figure, laid_on, open_chorus, open_on, open_three_sizes, open_yoke, show, to_buy,
  verdicts,
}
import ../rules/helpers { at, chorus_of, entry, polygon, rectangle, seam, wool }
import ../rules/pattern { Seam }

with test_tabs

fn message(tab: BrowserTab) -> List<Text> { tab.texts(css(".no-figures")) }

test "a piece that's too wide in a size that isn't shown stops the order, and is named" {
  tab = open_three_sizes()
  show(tab, "Small")
  enter(tab, "Usable width", "105")
  too_wide = "In Large, Panel needs 110 cm with its seam allowance, and the cloth is 105 cm wide "
    + "once shrunk. There's no length to buy until it fits."
  expect tab.count(css("#to-buy")) == 0 and message(tab) == [too_wide]
  show(tab, "Large")
  tab.click("Remove this size")
  expect figure(tab, "to-buy") == ["26.6 m", "for 17 costumes"]
  tab.click("Undo")
  expect message(tab) == [too_wide] and tab.count(css(".sizes button")) == 3
}

test "of several sizes that are too wide, the message begins with the widest" {
  tab = open_three_sizes()
  enter(tab, "Usable width", "80")
  expect message(tab)[0].starts_with("In Large, Panel needs 110 cm")
  expect message(tab)[0].ends_with("until it fits. Other sizes that can't be cut: As drawn, Small.")
}

test "a piece that rounding has spoilt stops the order, and is named" {
  pointed = polygon([(0, 5), (100, 0), (100, 100), (0, 6)], cutting: :on_fold)
  drawn = laid_on(wool(along: 160, across: 100), [pointed], allowance: 0)
  tab = open_chorus(chorus_of(drawn, [entry("M", 1), entry("Short", 1)]))
  show(tab, "Short")
  enter(tab, "Size's length", "70")
  tab.reload()
  expect message(tab) == [
    "In Short, Panel can't be cut once it's stretched. A piece on the fold needs a straight, "
      + "upright edge on its left. There's no length to buy until it can be.",
  ]
}

test "an outline that rounding has made cross itself stops the order, and is named" {
  slashed = polygon([(0, 0), (100, 8), (100, 100), (74, 6), (0, 100)])
  tab = open_on(laid_on(wool(along: 160, across: 140), [slashed], allowance: 15))
  add_size(tab, "Short", 1, 100, 70)
  for _ in 0..2 {
    expect tab.count(css("#to-buy")) == 0
      and message(tab) == [
        "In Short, Panel can't be cut once it's stretched. The outline can't cross itself. "
          + "There's no length to buy until it can be.",
      ]

    tab.reload()
  }
}

test "a seam only counts as matched if it is in every size" {
  tab = open_yoke()
  expect verdicts(tab) == ["Matched"] and to_buy(tab) == "15.6 m"
  expect figure(tab, "seam-count") == ["0 of 1", "1 flagged, in Large"]
  show(tab, "Large")
  expect verdicts(tab) == ["Off by 4 cm across"]
  enter(tab, "Size's width", "120")
  expect figure(tab, "seam-count") == ["1 of 1", "none flagged"]
}

test "a seam that's flagged in two sizes counts once, and each size with a flag is named" {
  // Across the fold the first is 50 cm and the second 40 cm, and a repeat is 10 cm.
  seams = [250, 200].map(it => Seam { ..seam(1, at(it, 0), 1, at(it, 0)), joins_opposites: true })
  yoke = rectangle(250, 500, cutting: :on_fold)
  drawn = laid_on(wool(along: 160, across: 100), [yoke], allowance: 0, seams: seams)
  sizes = [entry("M", 1), entry("L", 1, 120, 100), entry("XL", 1, 140, 100)]
  tab = open_chorus(chorus_of(drawn, sizes))
  expect figure(tab, "seam-count") == ["1 of 2", "1 flagged, in L, XL"]
  show(tab, "L")
  enter(tab, "Size's width", "125")
  expect figure(tab, "seam-count") == ["0 of 2", "2 flagged, in L, XL"]
}

test "the extra over plain cloth is the shown size's for each, and the whole chorus's in all" {
  // The panels are 150, 144 and 162 cm long, on 160, 144 and 176 cm of cloth.
  tab = open_three_sizes()
  wait(1s)
  expect figure(tab, "matching-cost") == ["+0.10 m", "each in As drawn, about 2.18 m in all"]
  show(tab, "Large")
  expect figure(tab, "matching-cost") == ["+0.14 m", "each in Large, about 2.18 m in all"]
  expect tab.texts(css("#per-costume dt")) == ["Each costume in Large"]
  enter(tab, "Size's length", "110")
  expect figure(tab, "matching-cost")[0] == "…"
  wait(1s)
  expect figure(tab, "matching-cost") == ["+0.11 m", "each in Large, about 1.97 m in all"]
}
