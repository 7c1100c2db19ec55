// The page against the repeat and the shrinkage as they're typed. Nothing here asks the program
// what the repeat is.
import test_tabs { BrowserTab, css, open_tab, wait }
import ./bench {
  enter, figure, laid_on, open_elsewhere, open_file, open_on, open_stored, save_file, to_buy,
  verdicts,
}
import ./rules/helpers { at, rectangle, seam, wool }
import ./rules/old_saves { panels_before_exact_repeats }
import ./rules/pattern { Seam }
import ./rules/purchase { Costumes }
import ./rules/units { Units }

with test_tabs

fn enter_along(tab: BrowserTab, repeat: Str, shrinkage: Str) {
  enter(tab, "Repeat along", repeat)
  enter(tab, "Shrinks along", shrinkage)
}

// The panel is 20 by 105 inches.
fn open_six_inch_check() -> BrowserTab {
  tab = open_on(laid_on(wool(along: 100, across: 100), [rectangle(508, 2667)], allowance: 0))
  tab.click("in")
  enter(tab, "Repeat along", "6")
  enter(tab, "Repeat across", "6")
  enter(tab, "Costumes", "60")
  tab
}

fn repeat_and_order(tab: BrowserTab) -> List<Text> {
  [tab.value("Repeat along"), tab.value("Repeat across"), to_buy(tab)]
}

test "an order in inches has every repeat in full" {
  tab = open_six_inch_check()
  expect figure(tab, "to-buy") == ["180 1/4 yd", "for 60 costumes"]
  expect figure(tab, "per-costume") == ["3.00 yd", "18 repeats, before shrinking"]
  tab.click("Order")
  expect tab.texts(css(".sums dd"))
    == ["2.92 yd", "3.00 yd", "3.00 yd", "180.00 yd", "180.17 yd", "180 1/4 yd"]
}

test "a repeat is the same after switching units, reloading, saving and opening" {
  tab = open_six_inch_check()
  tab.click("cm")
  expect repeat_and_order(tab) == ["15.24", "15.24", "164.8 m"]
  tab.click("in")
  tab.reload()
  expect repeat_and_order(tab) == ["6", "6", "180 1/4 yd"]

  other = open_elsewhere()
  open_file(other, save_file(tab))
  expect repeat_and_order(other) == ["6", "6", "180 1/4 yd"]
}

test "a costume takes the fewest shrunk repeats that cover it" {
  for (length, repeats, order) in [(2716, 40, "28.1 m"), (2717, 41, "28.8 m")] {
    tab = open_on(laid_on(wool(along: 100, across: 100), [rectangle(500, length)], allowance: 0))
    enter_along(tab, "7", "3")
    expect figure(tab, "per-costume")[1] == "{repeats} repeats, before shrinking"
    expect to_buy(tab) == order
    tab.close()
  }
}

test "shrinkage isn't rounded in the cloth's favour" {
  // Two repeats of a metre come to 195.52 cm. They'd be 195.6 cm at 2.2%.
  tab = open_on(laid_on(wool(along: 100, across: 100), [rectangle(500, 1956)], allowance: 0))
  enter_along(tab, "100", "2.24")
  expect to_buy(tab) == "31 m" and tab.value("Shrinks along") == "2.24"
}

// The cut list's distances from the end, in any order that the pieces lie.
fn from_the_end(tab: BrowserTab) -> Set<Text> {
  tab.click("Order")
  Set.of(tab.texts(css("tbody td:nth-last-child(2)")))
}

// The stripes are 6.79 cm apart, and the panels can only go end to end.
fn open_two_panels() -> BrowserTab {
  tops = Seam { ..seam(1, at(0, 0), 2, at(0, 0)), stripes: :cross }
  panels = [rectangle(800, 2000), rectangle(800, 2000)]
  drawn = laid_on(wool(along: 100, across: 100), panels, allowance: 0, seams: [tops])
  tab = open_on(drawn)
  enter(tab, "Costumes", "1")
  enter_along(tab, "7", "3")
  tab
}

test "a partner far down the cloth is on the true stripe" {
  tab = open_two_panels()
  expect from_the_end(tab) == Set.of(["0 cm", "203.7 cm"]) and verdicts(tab) == ["Matched"]
  expect figure(tab, "per-costume")[1] == "60 repeats, before shrinking"
  expect to_buy(tab) == "4.3 m"
}

test "the plaid, the guides and the arrow keys go by the true repeat" {
  tab = open_two_panels()
  expect tab.attribute(css("#plaid-on-table"), "width") == "67.9"
  expect tab.attribute(css("#plaid-upright"), "height") == "67.9"
  tab.press_in(css(".cut:nth-of-type(1)"), "p")
  expect (tab.attribute(css(".guide.cross"), "d") else "").contains("M2037,-750V750M2105,-750V750")

  // Forty repeats are 271.6 cm.
  for _ in 0..10 { tab.press_in(css(".cut:nth-of-type(2)"), "right") }
  expect from_the_end(tab) == Set.of(["0 cm", "271.6 cm"]) and verdicts(tab) == ["Matched"]
}

// A piece on the fold, whose top right corner meets its own mirror image.
fn verdict_on_fold(width: Int, unit: Str, repeat: Str, shrinkage: Str) -> Text {
  corners = Seam { ..seam(1, at(width, 0), 1, at(width, 0)), joins_opposites: true }
  yoke = rectangle(width, 300, cutting: :on_fold)
  drawn = laid_on(wool(along: 100, across: 100), [yoke], allowance: 0, seams: [corners])
  tab = open_on(drawn)
  tab.click(unit)
  enter(tab, "Repeat across", repeat)
  enter(tab, "Shrinks across", shrinkage)
  verdict = verdicts(tab)[0]
  tab.close()
  verdict
}

test "a seam across the cloth goes by a repeat in inches" {
  expect verdict_on_fold(254, "in", "1", "0") == "Matched"
  expect verdict_on_fold(250, "in", "1", "0") == "Off by 5/16 in across"
}

test "a seam is matched under a millimetre, and flagged at one" {
  expect verdict_on_fold(238, "cm", "7", "3") == "Matched"
  expect verdict_on_fold(340, "cm", "7", "3") == "Off by 0.1 cm across"
}

test "an older costume in the browser is flagged, until a search puts it right" {
  tab = open_stored(panels_before_exact_repeats)
  expect tab.value("Repeat along") == "7" and tab.value("Shrinks along") == "3"
  expect verdicts(tab) == ["Off by 2.7 cm along"]
  tab.click("Find a shorter layout")
  wait(1s)
  expect verdicts(tab) == ["Matched"] and from_the_end(tab) == Set.of(["0 cm", "203.7 cm"])
}

test "an older costume in a file moves onto the true stripes" {
  tab = open_tab("/")
  open_file(tab, panels_before_exact_repeats)
  expect tab.value("Repeat along") == "7" and tab.value("Shrinks along") == "3"
  expect verdicts(tab) == ["Matched"] and from_the_end(tab) == Set.of(["0 cm", "203.7 cm"])
}

// Any repeat in whole millimetres or sixteenths of an inch, and any shrinkage in hundredths of a
// percent.
type Millimetres = Int where 10 <= it <= 1000
type Sixteenths = Int where 6 <= it <= 630
type Measured = millimetres(Millimetres) | sixteenths(Sixteenths)
type Hundredths = Int where 0 <= it <= 3000
type Typed { repeat: Measured, shrinkage: Hundredths }

// The model counts in parts of a millimetre that make every such repeat whole, even once shrunk.
const millimetre = 80 * 10_000

fn Typed.on_bolt(self) -> Int {
  match @repeat {
    :millimetres(count) => count * millimetre
    :sixteenths(count) => count * millimetre * 254 / 160
  }
}

fn Typed.shrunk(self) -> Int { @on_bolt() / 10_000 * (10_000 - @shrinkage) }

// `way` is "along" or "across".
fn Typed.enter_in(self, tab: BrowserTab, way: Str) {
  (unit, text) = match @repeat {
    :millimetres(count) => ("cm", "{count / 10}.{count % 10}")
    :sixteenths(count) => ("in", "{count / 16} {count % 16}/16")
  }

  tab.click(unit)
  enter(tab, "Repeat {way}", text)
  enter(tab, "Shrinks {way}", "{@shrinkage / 100}.{(@shrinkage % 100).zero_pad(2)}")
}

type Side = Int where 20 <= it <= 3000

test "the order is just what the typed cloth calls for, in both units" (
  typed: Typed,
  length: Side,
  costumes: Costumes,
) {
  set_time_limit(120s)
  tab = open_on(laid_on(wool(along: 100, across: 100), [rectangle(500, length)], allowance: 0))
  typed.enter_in(tab, "along")
  enter(tab, "Costumes", "{costumes}")
  tab.reload()

  repeats = (length * millimetre).ceil_div(typed.shrunk())
  needed = (repeats * costumes + 1) * typed.on_bolt()
  for (units, part) in [(Units.metric, 100 * millimetre), (:imperial, 1143 * millimetre / 10)] {
    tab.click(units.short)
    expect to_buy(tab) == units.order_text(needed.ceil_div(part))
  }
}
