// Cloth in stock, across the screens.
import test_tabs { BrowserTab, css, open_tab, wait }
import ./bench {
  add_size, cut_lists, enter, figure, laid_on, open_chorus, open_elsewhere, open_file, open_on,
  open_stored, open_three_sizes, save_file, show, stitching_of, to_buy,
}
import ./rules/helpers { chorus_of, entry, rectangle, wool }
import ./rules/old_saves { gown_before_stock }

with test_tabs

const field = "Cloth in stock"

// Ten costumes of 76 repeats, unless the panel is given other measurements.
fn open_panels(width: Int = 1000, length: Int = 1520) -> BrowserTab {
  tab = open_on(laid_on(wool(along: 160, across: 100), [rectangle(width, length)], allowance: 0))
  enter(tab, "Repeat along", "2")
  enter(tab, "Price a metre", "68")
  wait(1s)
  tab
}

// Everything on the cutting table's screen that the stock has to leave alone.
fn all_but_the_order(tab: BrowserTab) -> List<Text> {
  tab.texts(css(".figures > :not(#to-buy), .seam-card, .end-note")) + [stitching_of(tab, "Panel")]
}

fn expect_three_from_stock(tab: BrowserTab) {
  expect tab.value(field) == "4.6"
  expect figure(tab, "to-buy")
    == ["10.7 m", "for 7 costumes, costing 727.60", "4.6 m in stock makes 3 more"]
}

test "the stock comes off the order and the cost, and changes nothing else" {
  tab = open_panels()
  expect tab.value(field) == "" and figure(tab, "per-costume")[1] == "76 repeats, before shrinking"
  expect figure(tab, "to-buy") == ["15.3 m", "for 10 costumes, costing 1,040.40"]
  before = all_but_the_order(tab)
  enter(tab, field, "4.6")
  wait(1s)
  expect_three_from_stock(tab)
  expect all_but_the_order(tab) == before
}

test "a stock can be undone, redone and cleared" {
  tab = open_panels()
  without = figure(tab, "to-buy")
  enter(tab, field, "4.6")
  tab.click("Undo")
  expect figure(tab, "to-buy") == without and tab.value(field) == ""
  tab.click("Redo")
  expect_three_from_stock(tab)
  enter(tab, field, "")
  expect figure(tab, "to-buy") == without
}

test "a stock outlasts a reload and a file, and Open asks before it's lost" {
  tab = open_panels()
  enter(tab, field, "4.6")
  tab.reload()
  expect_three_from_stock(tab)
  other = open_elsewhere()
  enter(other, field, "9")
  open_file(other, save_file(tab))
  other.click("Replace")
  expect_three_from_stock(other)
}

test "with enough in stock there's nothing to buy, unless a piece can't be cut" {
  typed = each("15.22", "40")
  tab = open_panels()
  enter(tab, field, typed)
  expect figure(tab, "to-buy")
    == ["Nothing to buy", "for 10 costumes", "{typed} m in stock is enough"]
  enter(tab, "Usable width", "90")
  message = tab.texts(css(".no-figures"))
  expect message[0].starts_with("Panel needs 100 cm")
    and not tab.screen().contains("Nothing to buy")
  enter(tab, field, "")
  expect tab.texts(css(".no-figures")) == message
}

test "a stock that stops short of a whole costume and a spare repeat doesn't count for it" {
  tab = open_panels()
  for (typed, order) in [
    ("15.21", "1.6 m"), ("4.58", "10.7 m"), ("4.57", "12.2 m"), ("1.54", "13.7 m"),
  ] {
    enter(tab, field, typed)
    expect to_buy(tab) == order
  }

  enter(tab, field, "1.5")
  expect figure(tab, "to-buy")
    == ["15.3 m", "for 10 costumes, costing 1,040.40", "1.5 m in stock makes none"]
}

test "the stock hasn't been shrunk yet" {
  tab = open_panels()
  enter(tab, "Shrinks along", "3")
  expect figure(tab, "per-costume")[1] == "79 repeats, before shrinking" and to_buy(tab) == "15.9 m"
  enter(tab, field, "3.2")
  expect to_buy(tab) == "12.7 m"
}

test "the stock is for the whole chorus, whichever size is shown" {
  tab = open_panels()
  enter(tab, "Costumes", "6")
  add_size(tab, "Wide", 4, 110, 100)
  enter(tab, field, "4.6")
  for size in ["As drawn", "Wide"] {
    show(tab, size)
    expect_three_from_stock(tab)
  }
}

fn open_in_inches() -> BrowserTab {
  tab = open_panels(width: 1016, length: 1524)
  tab.click("in")
  enter(tab, "Repeat along", "1")
  tab
}

test "a stock in yards outlasts a change of units" {
  tab = open_in_inches()
  expect to_buy(tab) == "16 3/4 yd"
  enter(tab, field, "3 3/8")
  expect to_buy(tab) == "13 3/8 yd"
  tab.click("cm")
  tab.reload()
  expect tab.value(field) == "3.0861"
  tab.click("in")
  expect tab.value(field) == "3 3/8" and to_buy(tab) == "13 3/8 yd"
  expect figure(tab, "to-buy")[2] == "3 3/8 yd in stock makes 2 more"
}

test "a stock that isn't from 0 to 1000 m is refused with a reason" {
  typed = each("-1", "plenty", "1000.01")
  tab = open_panels()
  enter(tab, field, "4.6")
  enter(tab, field, typed)
  expect tab.is_visible("Cloth in stock: enter 0 to 1000 m, or leave it blank.")
  expect_three_from_stock(tab)
  enter(tab, field, "1000")
  expect tab.value(field) == "1000" and to_buy(tab) == "Nothing to buy"
}

test "the gown opens with no stock, and New asks before it takes one away" {
  (is_kept, next) = each((false, "Blank, on this cloth"), (true, "Sample gown"))
  tab = if is_kept { open_stored(gown_before_stock) } else { open_tab("/") }
  expect tab.value(field) == "" and to_buy(tab) == "65.5 m"
  enter(tab, field, "65.5")
  expect to_buy(tab) == "Nothing to buy" and figure(tab, "seam-count")[0] == "7 of 7"
  tab.click("New")
  tab.click(next)
  tab.click("Replace")
  expect tab.value(field) == ""
}

// The sheet's sums, from the line for the whole chorus on.
fn sums(tab: BrowserTab) -> List<(Text, Text)> {
  tab.click("Order")
  (labels, amounts) = (tab.texts(css(".sums dt")), tab.texts(css(".sums dd")))
  first = labels.find_where(it => it.starts_with("For ")) else panic("there's such a line")
  List.filled_by(labels.size - first, i => (labels[first + i], amounts[first + i]))
}

const spare = "a repeat to find its first stripe"

test "the sheet's sums take off the costumes that the stock makes" {
  tab = open_panels()
  expect cut_lists(tab) == [["Panel Head first 0 cm 50 cm"]]
    and not tab.has_text(css(".sheet"), "stock")
  enter(tab, field, "4.6")
  expect sums(tab) == [
    ("For 10 costumes", "15.20 m"),
    ("Less 3 costumes cut from the 4.6 m in stock, after {spare}", "−4.56 m"),
    ("For the other 7 costumes", "10.64 m"),
    ("With one more repeat, to find the first stripe", "10.66 m"),
    ("To buy, rounded up", "10.7 m"),
    ("At 68.00 a metre", "727.60"),
  ]

  expect tab.has_text(css(".sheet h2"), "Order 10.7 m")
  expect cut_lists(tab) == [["Panel Head first 0 cm 50 cm"]]

  enter(tab, field, "1.53")
  expect sums(tab)[1..3] == [
    ("The 1.53 m in stock is too short for a costume and {spare}", "−0.00 m"),
    ("With one more repeat, to find the first stripe", "15.22 m"),
  ]
}

test "with enough in stock, the sheet has no cost, but still has the layout and the cut list" {
  typed = each("15.22", "40")
  tab = open_panels()
  enter(tab, field, typed)
  expect sums(tab) == [
    ("For 10 costumes", "15.20 m"),
    ("Less 10 costumes cut from the {typed} m in stock, after {spare}", "−15.20 m"),
    ("Nothing to buy", "0 m"),
  ]

  expect tab.has_text(css(".sheet h2"), "Nothing to buy") and tab.count(css(".diagram .cut")) == 1
  expect cut_lists(tab) == [["Panel Head first 0 cm 50 cm"]]
  enter(tab, "Usable width", "90")
  expect not tab.screen().contains("Nothing to buy")
}

test "the sums add up in yards, though each line is rounded" {
  tab = open_in_inches()
  enter(tab, field, "3 3/8")
  expect sums(tab).map(it => it.1)[..5]
    == ["16.67 yd", "−3.33 yd", "13.34 yd", "13.37 yd", "13 3/8 yd"]
}

test "the sheet says which sizes to cut from the stock" {
  // As drawn, Small and Large take 10, 9 and 11 repeats of 16 cm, and the chorus takes 242.
  tab = open_three_sizes()
  for (typed, costumes, order) in [
    ("1.92", "1 costume (1 in Large)", "37.2 m"),
    ("3.04", "2 costumes (2 in Small)", "36 m"),
    ("3.2", "2 costumes (1 in As drawn, 1 in Small)", "35.9 m"),
  ] {
    enter(tab, field, typed)
    expect sums(tab)[1].0 == "Less {costumes} cut from the {typed} m in stock, after {spare}"
    expect to_buy(tab) == order
  }
}

test "the stock is shared out again as sizes come and go, with the sheet open" {
  tab = open_panels()
  enter(tab, field, "2.5")
  alone = sums(tab)
  tab.click("Add a size")
  enter(tab, "Size's length", "80")
  enter(tab, "Size's name", "Short")
  tab.type(css("input[aria-label=Costumes]"), "3")
  tab.press("enter")
  expect sums(tab)[1]
    == ("Less 2 costumes (2 in Short) cut from the 2.5 m in stock, after {spare}", "−2.44 m")
  tab.click("Remove this size")
  expect sums(tab) == alone
  tab.click("Undo")
  expect sums(tab)[1].1 == "−2.44 m"
}

test "the most stock, on the finest repeat, is shared out among the largest chorus" {
  set_time_limit(120s)

  // They take 221, 243, 265, 287, 309 and 331 repeats, and the stock has 105,263.
  entries = List.filled_by(6, i => entry("S{i}", if i == 0 { 85 } else { 83 }, 100, 100 + 10 * i))
  panel = laid_on(wool(along: 160, across: 100), [rectangle(1000, 2095)], allowance: 0)
  tab = open_chorus(chorus_of(panel, entries))
  enter(tab, "Repeat along", "0.95")
  expect to_buy(tab) == "1310 m"
  enter(tab, field, "1000")
  expect to_buy(tab) == "310 m"
}
