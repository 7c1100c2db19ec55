import test_tabs { css, open_tab, role }
import ../bench { enter, open_on, waistcoat }
import ../rules/helpers { laid_at, spot }

with test_tabs

test "the sheet shows each step from the layout to the order" {
  tab = open_tab("/")
  tab.click("Order")
  expect tab.texts(css("#cloth-ordered"))
    == ["Two-way plaid, 150 cm wide, with a repeat of 16 cm along and 14 cm across."]

  // A repeat of 16 cm shrinks to 15.52 cm.
  expect tab.texts(css(".sums dd"))
    == ["2.526 m", "2.639 m", "2.72 m", "65.28 m", "65.44 m", "65.5 m", "4,454.00"]
  expect tab.count(css(".diagram .cut")) == 11 and tab.count(css(".sheet .alert")) == 0
}

test "the cut list says where each cut lies, and the sheet warns of a flag" {
  spots = [spot(0, 10), spot(280, 40), spot(-280, 900, is_turned: true)]
  tab = open_on(laid_at(waistcoat().cloth, waistcoat().pattern, spots))
  tab.click("Order")
  expect tab.texts(css("tbody tr:has(td + td)")) == [
    "Back Head first, on the fold 0 cm 29 cm",
    "Front, left Head first 3 cm 6 cm",
    "Front, right Turned 59 cm 62 cm",
  ]

  expect tab.has_text(css(".sheet .alert"), "1 seam is flagged")
}

test "there's no sheet while a piece is too wide" {
  tab = open_on(waistcoat())
  tab.click("Order")
  expect tab.count(css(".sheet")) == 1
  enter(tab, "Usable width", "40")
  expect tab.count(css(".sheet")) == 0 and tab.has_text(role(:tabpanel), "There's no order")
}

test "the sheet says how far from the fold its selvage is, once shrunk" {
  tab = open_on(waistcoat())
  enter(tab, "Shrinks across", "4")
  tab.click("Order")
  expect tab.has_text(css(".sheet .hint"), "The top selvage is taken to be 48 cm from the fold.")
}
