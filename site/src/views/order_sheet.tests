import test_tabs { BrowserTab, css, open_tab, role }
import ../bench { cut_lists, enter, open_on, open_three_sizes, open_yoke, waistcoat }
import ../rules/helpers { laid_at, spot }

with test_tabs

test "the sheet shows each step from the layout to the order" {
  tab = open_tab("/")
  tab.click("Order")
  expect tab.texts(css("#cloth-ordered"))
    == ["Two-way plaid, 150 cm wide, with a repeat of 16 cm along and 14 cm across."]

  // A repeat of 16 cm shrinks to 15.52 cm.
  expect tab.texts(css(".sums dd"))
    == ["2.526 m", "2.639 m", "2.72 m", "65.28 m", "65.44 m", "65.5 m", "4,454.00"]
  expect tab.count(css(".diagram .cut")) == 11 and tab.count(css(".sheet .alert")) == 0
}

test "the cut list says where each cut lies, and the sheet warns of a flag" {
  spots = [spot(0, 10), spot(280, 40), spot(-280, 900, is_turned: true)]
  tab = open_on(laid_at(waistcoat().cloth, waistcoat().pattern, spots))
  tab.click("Order")
  expect tab.texts(css("tbody tr:has(td + td)")) == [
    "Back Head first, on the fold 0 cm 29 cm",
    "Front, left Head first 3 cm 6 cm",
    "Front, right Turned 59 cm 62 cm",
  ]

  expect tab.has_text(css(".sheet .alert"), "1 seam is flagged")
}

test "there's no sheet while a piece is too wide" {
  tab = open_on(waistcoat())
  tab.click("Order")
  expect tab.count(css(".sheet")) == 1
  enter(tab, "Usable width", "40")
  expect tab.count(css(".sheet")) == 0 and tab.has_text(role(:tabpanel), "There's no order")
}

test "the sheet says how far from the fold its selvage is, once shrunk" {
  tab = open_on(waistcoat())
  enter(tab, "Shrinks across", "4")
  tab.click("Order")
  expect tab.has_text(css(".sheet .hint"), "The top selvage is taken to be 48 cm from the fold.")
}

fn size_rows(tab: BrowserTab) -> List<Text> { tab.texts(css(".size-sums tbody tr:has(td + td)")) }

test "the sheet has a row, a layout and a cut list for each size, and one total" {
  tab = open_three_sizes()
  tab.click("Order")
  expect size_rows(tab) == [
    "As drawn 100% 100% 1.50 m 10 12 19.20 m",
    "Small 90% 96% 1.44 m 9 5 7.20 m",
    "Large 110% 108% 1.62 m 11 7 12.32 m",
  ]

  expect tab.texts(css(".sums dd")) == ["38.72 m", "38.88 m", "38.9 m"]
  expect tab.texts(css(".size-sheet .end-note")).map(it => Text(it.cut(',').0))
    == ["One costume: 10 repeats", "One costume: 9 repeats", "One costume: 11 repeats"]
  expect cut_lists(tab) == [
    ["Panel Head first 0 cm 50 cm"],
    ["Panel Head first 0 cm 60 cm"],
    ["Panel Head first 0 cm 40 cm"],
  ]

  enter(tab, "Seam allowance", "1.5")
  enter(tab, "Shrinks along", "3")
  expect size_rows(tab) == [
    "As drawn 100% 100% 1.53 m 10 12 19.20 m",
    "Small 90% 96% 1.47 m 10 5 8.00 m",
    "Large 110% 108% 1.65 m 11 7 12.32 m",
  ]

  expect tab.texts(css(".sums .total dd")) == ["39.7 m"]
}

test "the sheet names a size that has a flag, and its card opens that size's seam" {
  tab = open_yoke()
  tab.click("Order")
  expect tab.has_text(css(".sheet .alert"), "1 seam is flagged in Large, and won't match")
  expect tab.texts(css(".size-sheet h3")).map(it => it.starts_with("Large")) == [false, true]
  expect tab.texts(css(".size-sheet .verdict")) == ["Matched", "Off by 4 cm across"]
  tab.click(css(".flagged .seam-card"))
  expect tab.texts(css("#verdict strong")) == ["Off by 4 cm across."]
}
