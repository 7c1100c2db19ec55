// The page against the repeat and the shrinkage as they're typed. Nothing here asks the program
// what the repeat is.
import test_tabs { BrowserTab, css, open_tab }
import ./bench { enter, figure, open_on }
import ./rules/cloth { Cloth }
import ./rules/helpers { pattern_of, rectangle }
import ./rules/pattern { Pattern, Seam }
import ./rules/piece { Piece }
import ./rules/purchase { Costumes }
import ./rules/search
import ./rules/units { Units }

with test_tabs

// Ten costumes, with no seam allowance, on one-way cloth that's 150 cm wide.
fn open_with(pieces: [Piece], seams: [Seam] = []) -> BrowserTab {
  cloth = Cloth { width: 1500, repeat_along: 100, repeat_across: 100, is_one_way: true }
  open_on(search.lay_out(cloth, Pattern { ..pattern_of(pieces, seams: seams), allowance: 0 }))
}

fn enter_along(tab: BrowserTab, repeat: Str, shrinkage: Str) {
  enter(tab, "Repeat along", repeat)
  enter(tab, "Shrinks along", shrinkage)
}

// The panel is 20 by 105 inches.
fn open_six_inch_check() -> BrowserTab {
  tab = open_with([rectangle(508, 2667)])
  tab.click("in")
  enter(tab, "Repeat along", "6")
  enter(tab, "Repeat across", "6")
  enter(tab, "Costumes", "60")
  tab
}

fn repeat_and_order(tab: BrowserTab) -> List<Text> {
  [tab.value("Repeat along"), tab.value("Repeat across"), figure(tab, "to-buy")[0]]
}

test "an order in inches has every repeat in full" {
  tab = open_six_inch_check()
  expect figure(tab, "to-buy") == ["180 1/4 yd", "for 60 costumes"]
  expect figure(tab, "per-costume") == ["3.00 yd", "18 repeats, before shrinking"]
  tab.click("Order")
  expect tab.texts(css(".sums dd"))
    == ["2.92 yd", "3.00 yd", "3.00 yd", "180.00 yd", "180.17 yd", "180 1/4 yd"]
}

test "a repeat is the same after switching units, reloading, saving and opening" {
  tab = open_six_inch_check()
  tab.click("cm")
  expect repeat_and_order(tab) == ["15.24", "15.24", "164.8 m"]
  tab.click("in")
  tab.reload()
  expect repeat_and_order(tab) == ["6", "6", "180 1/4 yd"]

  tab.click("Save")
  saved = tab.downloads()[0]
  other = open_tab("/", browser: "cutter")
  other.add_file(saved.name, "application/json", saved.body)
  other.type("Open", saved.name)
  expect repeat_and_order(other) == ["6", "6", "180 1/4 yd"]
}

test "a costume takes the fewest shrunk repeats that cover it" {
  for (length, repeats, order) in [(2716, 40, "28.1 m"), (2717, 41, "28.8 m")] {
    tab = open_with([rectangle(500, length)])
    enter_along(tab, "7", "3")
    expect figure(tab, "per-costume")[1] == "{repeats} repeats, before shrinking"
    expect figure(tab, "to-buy")[0] == order
    tab.close()
  }
}

test "shrinkage isn't rounded in the cloth's favour" {
  // Two repeats of a metre come to 195.52 cm. They'd be 195.6 cm at 2.2%.
  tab = open_with([rectangle(500, 1956)])
  enter_along(tab, "100", "2.24")
  expect figure(tab, "to-buy")[0] == "31 m" and tab.value("Shrinks along") == "2.24"
}

// Any repeat in whole millimetres or sixteenths of an inch, and any shrinkage in hundredths of a
// percent.
type Millimetres = Int where 10 <= it <= 1000
type Sixteenths = Int where 6 <= it <= 630
type Measured = millimetres(Millimetres) | sixteenths(Sixteenths)
type Hundredths = Int where 0 <= it <= 3000
type Typed { repeat: Measured, shrinkage: Hundredths }

// The model counts in parts of a millimetre that make every such repeat whole, even once shrunk.
const millimetre = 80 * 10_000

fn Typed.on_bolt(self) -> Int {
  match @repeat {
    :millimetres(count) => count * millimetre
    :sixteenths(count) => count * millimetre * 254 / 160
  }
}

fn Typed.shrunk(self) -> Int { @on_bolt() / 10_000 * (10_000 - @shrinkage) }

// `way` is "along" or "across".
fn Typed.enter_in(self, tab: BrowserTab, way: Str) {
  (unit, text) = match @repeat {
    :millimetres(count) => ("cm", "{count / 10}.{count % 10}")
    :sixteenths(count) => ("in", "{count / 16} {count % 16}/16")
  }

  tab.click(unit)
  enter(tab, "Repeat {way}", text)
  enter(tab, "Shrinks {way}", "{@shrinkage / 100}.{(@shrinkage % 100).zero_pad(2)}")
}

type Side = Int where 20 <= it <= 3000

test "the order is just what the typed cloth calls for, in both units" (
  typed: Typed,
  length: Side,
  costumes: Costumes,
) {
  set_time_limit(120s)
  tab = open_with([rectangle(500, length)])
  typed.enter_in(tab, "along")
  enter(tab, "Costumes", "{costumes}")
  tab.reload()

  repeats = (length * millimetre).ceil_div(typed.shrunk())
  needed = (repeats * costumes + 1) * typed.on_bolt()
  for (units, part) in [(Units.metric, 100 * millimetre), (:imperial, 1143 * millimetre / 10)] {
    tab.click(units.short)
    expect figure(tab, "to-buy")[0] == units.order_text(needed.ceil_div(part))
  }
}
