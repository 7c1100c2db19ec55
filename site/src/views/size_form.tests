import test_tabs { BrowserTab, css, open_tab, role, wait }
import ../bench {
  add_size, cut_length, enter, figure, laid_on, open_on, open_three_sizes, show, to_buy,
}
import ../rules/helpers { rectangle, wool }

with test_tabs

fn sizes(tab: BrowserTab) -> List<Text> { tab.texts(css(".sizes button > *")) }

test "three sizes make one order, whichever is shown" {
  panel = laid_on(wool(along: 160, across: 100), [rectangle(1000, 1500)], allowance: 0)
  tab = open_on(panel, costumes: 12)
  expect tab.count(css(".size-choice")) == 0 and tab.value("Size's name") == "As drawn"
  add_size(tab, "Small", 5, 90, 96)
  add_size(tab, "Large", 7, 110, 108)
  enter(tab, "Price a metre", "68")
  for (name, repeats) in [("As drawn", 10), ("Small", 9), ("Large", 11)] {
    show(tab, name)
    expect figure(tab, "per-costume")[1] == "{repeats} repeats, before shrinking"
    expect figure(tab, "to-buy") == ["38.9 m", "for 24 costumes, costing 2,645.20"]
    expect tab.texts(css(".sizes [aria-pressed=true] span")) == [name]
  }

  tab.click("in")
  expect to_buy(tab) == "42 5/8 yd"
}

test "a piece is edited as drawn, and the change reaches every size as one step" {
  tab = open_three_sizes()
  tab.click(css(".sizes button", showing: "Small"))
  tab.click(role(:tab, "Pieces"))
  expect tab.value("Width") == "100" and tab.value("Length") == "150"
  enter(tab, "Length", "300")
  expect to_buy(tab) == "74.6 m" and figure(tab, "per-costume")[0] == "2.88 m"
  wait(2s)
  tab.click("Undo")
  expect to_buy(tab) == "38.9 m" and tab.is_disabled("Undo")
  tab.click("Redo")
  show(tab, "Large")
  tab.click("Cutting table")
  expect cut_length(tab, "Panel") == 3240 and figure(tab, "per-costume")[0] == "3.36 m"
}

test "the only size can be stretched, and can't be removed" {
  for (drawn, cut, repeats, order) in [(1455, 1601, 11, "17.8 m"), (1454, 1599, 10, "16.2 m")] {
    tab = open_on(laid_on(wool(along: 160, across: 100), [rectangle(1000, drawn)], allowance: 0))
    enter(tab, "Size's length", "110")
    expect cut_length(tab, "Panel") == cut and to_buy(tab) == order
    expect figure(tab, "per-costume")[1] == "{repeats} repeats, before shrinking"
    expect tab.is_visible("100% wide, 110% long") and not tab.is_visible("Remove this size")
    tab.close()
  }
}

test "an entry that breaks a rule is refused with a reason, and nothing changes" {
  tab = open_three_sizes()
  show(tab, "Small")
  percentages = "Size's width: enter a whole number from 70 to 150."
  for (field, typed, kept, reason) in [
    ("Size's name", " ", "Small", "A size needs a name."),
    ("Size's name", "large", "Small", "Another size has that name."),
    ("Costumes", "0", "5", "Costumes: enter a whole number from 1 to 500."),
    ("Costumes", "482", "5", "A chorus can have up to 500 costumes in all."),
    ("Size's width", "69", "90", percentages),
    ("Size's width", "151", "90", percentages),
    ("Size's width", "102.5", "90", percentages),
  ] {
    enter(tab, field, typed)
    expect tab.texts(css(".toast")) == ["{reason} ×"] and tab.value(field) == kept
    expect to_buy(tab) == "38.9 m" and tab.is_disabled("Undo")
    wait(6s)
  }
}

test "no size can be added past 500 costumes, or past six sizes" {
  tab = open_three_sizes()
  show(tab, "Small")
  enter(tab, "Costumes", "481")
  tab.click("Add a size")
  expect tab.is_visible("A chorus can have up to 500 costumes in all.") and sizes(tab).size == 6
  enter(tab, "Costumes", "5")
  for _ in 0..4 { tab.click("Add a size") }
  expect tab.is_visible("A costume can have up to 6 sizes.")
  expect sizes(tab).join("; ")
    == "As drawn; 12 at 100% × 100%; Small; 5 at 90% × 96%; Large; 7 at 110% × 108%; "
      + "Size 4; 1 at 100% × 100%; Size 5; 1 at 100% × 100%; Size 6; 1 at 100% × 100%"
}

test "an entry that's left for another size's button goes to the size that it was typed for" {
  tab = open_three_sizes()
  tab.type("Costumes", "13")
  tab.click(css(".sizes button", showing: "Large"))
  expect tab.value("Costumes") == "7" and sizes(tab)[1] == "13 at 100% × 100%"
}

test "a size can be removed before its search has run, and Undo puts it back in its place" {
  tab = open_three_sizes()
  before = sizes(tab)
  enter(tab, "Usable width", "140")
  tab.click("Remove this size")
  wait(2s)
  expect sizes(tab) == before[2..] and tab.value("Size's name") == "Small"
  tab.click("Undo")
  expect sizes(tab) == before
}

test "New asks before it loses a size, and a blank costume keeps them" {
  tab = open_tab("/")
  tab.click("Add a size")
  tab.click("New")
  tab.click("Sample gown")
  expect tab.count(role(:dialog)) == 1
  tab.press("escape")
  tab.click("New")
  tab.click("Blank, on this cloth")
  expect tab.count(role(:dialog)) == 0 and sizes(tab).size == 4
}
