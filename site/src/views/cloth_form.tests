import test_tabs { css, open_tab, role, wait }
import ../bench { enter, figure, open_on, stitching_of, waistcoat }
import ../rules/helpers { at, laid_at, pattern_of, plaid, rectangle, seam, spot }

with test_tabs

test "the figures follow the repeat, the shrinkage, the chorus and the price" {
  tab = open_on(waistcoat())
  expect figure(tab, "per-costume") == ["0.50 m", "5 repeats, before shrinking"]
  expect figure(tab, "to-buy") == ["5.1 m", "for 10 costumes"]

  // The layout stays 42 cm long. That's 3 repeats of 15 cm, or 4 once they've shrunk to 13.5 cm.
  enter(tab, "Repeat along", "15")
  expect figure(tab, "per-costume")[0] == "0.45 m"
  enter(tab, "Shrinks along", "10%")
  expect figure(tab, "per-costume") == ["0.60 m", "4 repeats, before shrinking"]
  enter(tab, "Costumes", "3")
  enter(tab, "Price a metre", "40")
  expect figure(tab, "to-buy") == ["2 m", "for 3 costumes, costing 80.00"]
  enter(tab, "Price a metre", "")
  expect figure(tab, "to-buy") == ["2 m", "for 3 costumes"]
}

test "each field sets its own measurement" {
  tab = open_on(waistcoat())
  enter(tab, "Repeat across", "12")
  enter(tab, "Shrinks across", "5")
  enter(tab, "Seam allowance", "2")
  expect tab.attribute(css("#plaid-on-table"), "width") == "100"
  expect tab.attribute(css("#plaid-on-table"), "height") == "114"
  expect tab.attribute(css(".offcut"), "height") == "950"
  expect tab.attribute(css(".cut[aria-label=Back] .allowance"), "stroke-width") == "40"
}

test "the page says how much more the plaid takes than plain cloth" {
  hems = seam(1, at(0, 200), 2, at(0, 200))
  pattern = pattern_of([rectangle(980, 200), rectangle(980, 200)], allowance: 10, seams: [hems])
  tab = open_on(laid_at(plaid(), pattern, [spot(-490, 10), spot(-490, 310)]))
  expect figure(tab, "matching-cost")[0] == "…"
  wait(1s)

  // Two panels take 44 cm end to end, and 6 repeats when they're matched.
  expect figure(tab, "matching-cost") == ["+0.16 m", "each, about 1.60 m in all"]
}

test "inches and yards can be used instead" {
  tab = open_on(waistcoat())
  enter(tab, "Price a metre", "50")
  tab.click("in")
  expect tab.value("Usable width") == "39 3/8" and tab.value("Price a yard") == "45.72"
  expect figure(tab, "to-buy") == ["5 5/8 yd", "for 10 costumes, costing 257.18"]
  enter(tab, "Usable width", "54 1/2")
  tab.click("cm")
  expect tab.value("Usable width") == "138.4" and tab.value("Price a metre") == "50.00"
}

test "an entry that can't be used is put back, with advice" {
  tab = open_on(waistcoat())
  for typed in ["0", "wide", "", "321"] {
    enter(tab, "Usable width", typed)
    expect tab.value("Usable width") == "100"
    expect tab.texts(css(".toast")) == ["Usable width: enter 30 to 320 cm. ×"]
    wait(6s)
  }

  enter(tab, "Costumes", "2.5")
  expect tab.value("Costumes") == "10" and tab.is_disabled("Undo")
  expect tab.texts(css(".toast")) == ["Costumes: enter a whole number from 1 to 500. ×"]
}

test "no length is given while a piece is wider than the cloth" {
  tab = open_on(waistcoat())
  enter(tab, "Usable width", "41")
  expect tab.count(css("#to-buy")) == 0 and tab.count(css(".overhanging")) == 1
  expect tab.has_text(
    role(:alert),
    "Back needs 42 cm with its seam allowance, and the cloth is 41 cm",
  )
  enter(tab, "Usable width", "42")
  expect tab.count(css("#to-buy")) == 1 and tab.count(css(".overhanging")) == 0
}

test "one-way cloth turns every cut head first" {
  set_time_limit(120s)
  tab = open_tab("/")
  expect tab.count(css(".tag"), showing: "←") > 0
  tab.click("One-way cloth")
  expect tab.count(css(".tag"), showing: "→") == 11
  wait(1s)
  expect tab.count(css(".tag"), showing: "→") == 11 and figure(tab, "seam-count")[0] == "7 of 7"
}

test "a change is saved, and can be undone and redone" {
  tab = open_on(waistcoat())
  before = stitching_of(tab, "Front, left")
  enter(tab, "Usable width", "60")
  tab.click("Undo")
  wait(1s)
  expect tab.value("Usable width") == "100" and stitching_of(tab, "Front, left") == before
  tab.press_in("Redo", "ctrl+shift+z")
  tab.reload()
  expect tab.value("Usable width") == "60"
}

test "another tab's change shows, and can't be undone from here" {
  tab = open_on(waistcoat())
  enter(tab, "Costumes", "11")
  enter(open_tab("/"), "Costumes", "12")
  expect tab.value("Costumes") == "12" and tab.is_disabled("Undo")
}
