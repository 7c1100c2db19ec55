// The page against the repeat and the shrinkage as they're typed. Nothing here asks the program
// what the repeat is.
import test_tabs { BrowserTab, css, open_tab }
import ./bench { enter, figure, open_on }
import ./rules/cloth { Cloth }
import ./rules/helpers { pattern_of, rectangle }
import ./rules/pattern { Pattern, Seam }
import ./rules/piece { Piece }
import ./rules/search

with test_tabs

// Ten costumes, with no seam allowance, on one-way cloth that's 150 cm wide.
fn open_with(pieces: [Piece], seams: [Seam] = []) -> BrowserTab {
  cloth = Cloth { width: 1500, repeat_along: 100, repeat_across: 100, is_one_way: true }
  open_on(search.lay_out(cloth, Pattern { ..pattern_of(pieces, seams: seams), allowance: 0 }))
}

fn enter_along(tab: BrowserTab, repeat: Str, shrinkage: Str) {
  enter(tab, "Repeat along", repeat)
  enter(tab, "Shrinks along", shrinkage)
}

// The panel is 20 by 105 inches.
fn open_six_inch_check() -> BrowserTab {
  tab = open_with([rectangle(508, 2667)])
  tab.click("in")
  enter(tab, "Repeat along", "6")
  enter(tab, "Repeat across", "6")
  enter(tab, "Costumes", "60")
  tab
}

fn repeat_and_order(tab: BrowserTab) -> List<Text> {
  [tab.value("Repeat along"), tab.value("Repeat across"), figure(tab, "to-buy")[0]]
}

test "an order in inches has every repeat in full" {
  tab = open_six_inch_check()
  expect figure(tab, "to-buy") == ["180 1/4 yd", "for 60 costumes"]
  expect figure(tab, "per-costume") == ["3.00 yd", "18 repeats, before shrinking"]
  tab.click("Order")
  expect tab.texts(css(".sums dd"))
    == ["2.92 yd", "3.00 yd", "3.00 yd", "180.00 yd", "180.17 yd", "180 1/4 yd"]
}

test "a repeat is the same after switching units, reloading, saving and opening" {
  tab = open_six_inch_check()
  tab.click("cm")
  expect repeat_and_order(tab) == ["15.24", "15.24", "164.8 m"]
  tab.click("in")
  tab.reload()
  expect repeat_and_order(tab) == ["6", "6", "180 1/4 yd"]

  tab.click("Save")
  saved = tab.downloads()[0]
  other = open_tab("/", browser: "cutter")
  other.add_file(saved.name, "application/json", saved.body)
  other.type("Open", saved.name)
  expect repeat_and_order(other) == ["6", "6", "180 1/4 yd"]
}

test "a costume takes the fewest shrunk repeats that cover it" {
  for (length, repeats, order) in [(2716, 40, "28.1 m"), (2717, 41, "28.8 m")] {
    tab = open_with([rectangle(500, length)])
    enter_along(tab, "7", "3")
    expect figure(tab, "per-costume")[1] == "{repeats} repeats, before shrinking"
    expect figure(tab, "to-buy")[0] == order
    tab.close()
  }
}

test "shrinkage isn't rounded in the cloth's favour" {
  // Two repeats of a metre come to 195.52 cm. They'd be 195.6 cm at 2.2%.
  tab = open_with([rectangle(500, 1956)])
  enter_along(tab, "100", "2.24")
  expect figure(tab, "to-buy")[0] == "31 m" and tab.value("Shrinks along") == "2.24"
}
