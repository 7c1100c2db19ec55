// Cloth in stock, across the screens.
import test_tabs { BrowserTab, css, open_blank_tab, open_tab, role, wait }
import ./bench { add_size, enter, figure, open_on, panel, show, stitching_of }
import ./rules/helpers { rectangle }

with test_tabs

const field = "Cloth in stock"

// Ten costumes of 76 repeats, unless the panel is given other measurements.
fn open_panels(width: Int = 1000, length: Int = 1520) -> BrowserTab {
  tab = open_on(bench.coat(pieces: [rectangle(width, length)]))
  enter(tab, "Repeat along", "2")
  enter(tab, "Price a metre", "68")
  wait(1s)
  tab
}

fn to_buy(tab: BrowserTab) -> Text { figure(tab, "to-buy")[0] }

// Everything on the cutting table's screen that the stock has to leave alone.
fn all_but_the_order(tab: BrowserTab) -> List<Text> {
  tab.texts(css(".figures > :not(#to-buy), .seam-card, .end-note")) + [stitching_of(tab, "Panel")]
}

fn expect_three_from_stock(tab: BrowserTab) {
  expect tab.value(field) == "4.6"
  expect figure(tab, "to-buy")
    == ["10.7 m", "for 7 of 10 costumes, costing 727.60", "4.6 m in stock makes the other 3"]
}

test "the stock comes off the order and the cost, and changes nothing else" {
  tab = open_panels()
  expect tab.value(field) == "" and figure(tab, "per-costume")[1] == "76 repeats, before shrinking"
  expect figure(tab, "to-buy") == ["15.3 m", "for 10 costumes, costing 1,040.40"]
  before = all_but_the_order(tab)
  enter(tab, field, "4.6")
  wait(1s)
  expect_three_from_stock(tab)
  expect all_but_the_order(tab) == before
}

test "a stock can be undone, redone and cleared" {
  tab = open_panels()
  without = figure(tab, "to-buy")
  enter(tab, field, "4.6")
  tab.click("Undo")
  expect figure(tab, "to-buy") == without and tab.value(field) == ""
  tab.click("Redo")
  expect_three_from_stock(tab)
  enter(tab, field, "")
  expect figure(tab, "to-buy") == without
}

test "a stock outlasts a reload and a file, and Open asks before it's lost" {
  tab = open_panels()
  enter(tab, field, "4.6")
  tab.reload()
  expect_three_from_stock(tab)
  tab.click("Save")
  saved = tab.downloads()[0]
  other = open_tab("/", browser: "cutter")
  enter(other, field, "9")
  other.add_file(saved.name, "application/json", saved.body)
  other.type("Open", saved.name)
  other.click("Replace")
  expect_three_from_stock(other)
}

test "with enough in stock there's nothing to buy, unless a piece can't be cut" {
  typed = each("15.22", "40")
  tab = open_panels()
  enter(tab, field, typed)
  expect figure(tab, "to-buy")
    == ["Nothing to buy", "for 10 costumes", "{typed} m in stock is enough"]
  enter(tab, "Usable width", "90")
  message = tab.texts(css(".no-figures"))
  expect message[0].starts_with("Panel needs 100 cm")
    and not tab.screen().contains("Nothing to buy")
  enter(tab, field, "")
  expect tab.texts(css(".no-figures")) == message
}

test "a stock that stops short of a whole costume and a spare repeat doesn't count for it" {
  tab = open_panels()
  for (typed, order) in [
    ("15.21", "1.6 m"), ("4.58", "10.7 m"), ("4.57", "12.2 m"), ("1.54", "13.7 m"),
  ] {
    enter(tab, field, typed)
    expect to_buy(tab) == order
  }

  enter(tab, field, "1.5")
  expect figure(tab, "to-buy")
    == ["15.3 m", "for 10 costumes, costing 1,040.40", "1.5 m in stock is too short for one"]
}

test "the stock hasn't been shrunk yet" {
  tab = open_panels()
  enter(tab, "Shrinks along", "3")
  expect figure(tab, "per-costume")[1] == "79 repeats, before shrinking" and to_buy(tab) == "15.9 m"
  enter(tab, field, "3.2")
  expect to_buy(tab) == "12.7 m"
}

test "the stock is for the whole chorus, whichever size is shown" {
  tab = open_panels()
  enter(tab, "Costumes", "6")
  add_size(tab, "Wide", 4, 110, 100)
  enter(tab, field, "4.6")
  for size in ["As drawn", "Wide"] {
    show(tab, size)
    expect_three_from_stock(tab)
  }
}

fn open_in_inches() -> BrowserTab {
  tab = open_panels(width: 1016, length: 1524)
  tab.click("in")
  enter(tab, "Repeat along", "1")
  tab
}

test "a stock in yards outlasts a change of units" {
  tab = open_in_inches()
  expect to_buy(tab) == "16 3/4 yd"
  enter(tab, field, "3 3/8")
  expect to_buy(tab) == "13 3/8 yd"
  tab.click("cm")
  tab.reload()
  expect tab.value(field) == "3.0861"
  tab.click("in")
  expect tab.value(field) == "3 3/8" and to_buy(tab) == "13 3/8 yd"
  expect figure(tab, "to-buy")[2] == "3 3/8 yd in stock makes the other 2"
}

test "a stock that isn't from 0 to 1000 m is refused with a reason" {
  typed = each("-1", "plenty", "1000.01")
  tab = open_panels()
  enter(tab, field, "4.6")
  enter(tab, field, typed)
  expect tab.is_visible("Cloth in stock: enter 0 to 1000 m, or leave it blank.")
  expect_three_from_stock(tab)
  enter(tab, field, "1000")
  expect tab.value(field) == "1000" and to_buy(tab) == "Nothing to buy"
}

const gown_before_stock: Str = embed "rules/gown_saved_before_stock.json"

test "the gown opens with no stock, and New asks before it takes one away" {
  (is_kept, next) = each((false, "Blank, on this cloth"), (true, "Sample gown"))
  tab = open_blank_tab()
  if is_kept { tab.store(:local, "project", gown_before_stock) }
  tab.visit("/")
  expect tab.value(field) == "" and to_buy(tab) == "65.5 m"
  enter(tab, field, "65.5")
  expect to_buy(tab) == "Nothing to buy" and figure(tab, "seam-count")[0] == "7 of 7"
  tab.click("New")
  tab.click(next)
  tab.click("Replace")
  expect tab.value(field) == ""
}
