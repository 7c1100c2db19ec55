import json
import test_tabs { css, open_tab, role, wait }
import ../bench {
  cut_span, enter, figure, open_elsewhere, open_file, open_on, open_stored, save_file, show,
  stitching_of, to_buy, waistcoat,
}
import ../rules/helpers { chorus_of, entry, laid_at, pattern_of, plaid, rectangle, spot }
import ../rules/old_saves { gown_before_exact_repeats }
import ../rules/project { Project }
import ../rules/samples

with test_tabs

test "a saved file opens as it was, in another browser" {
  tab = open_on(waistcoat())
  enter(tab, "Costume's name", "Guards")
  saved = save_file(tab)
  expect tab.downloads()[0].name == "Guards.json"

  other = open_elsewhere()
  open_file(other, saved)
  expect other.value("Costume's name") == "Guards"
    and figure(other, "to-buy") == figure(tab, "to-buy")
  expect stitching_of(other, "Front, right") == stitching_of(tab, "Front, right")
}

test "a file that isn't a costume changes nothing" {
  tab = open_on(waistcoat())
  open_file(tab, "[1, 2]")
  expect tab.is_visible("That file isn't a costume from this page, so nothing has changed.")
  expect tab.count(css(".cut")) == 3
}

test "a pattern of one's own is only replaced after a yes" {
  tab = open_on(waistcoat())
  tab.click("New")
  tab.click("Blank, on this cloth")
  tab.press("escape")
  expect tab.count(css(".cut")) == 3
  tab.click("New")
  tab.click("Blank, on this cloth")
  tab.click("Replace")
  expect tab.is_visible("This costume has no pieces. Draw one, or start from a rectangle.")
  expect tab.value("Usable width") == "100"
}

test "a sample replaces a sample without asking, in the chosen units" {
  tab = open_tab("/")
  tab.click("in")
  tab.click("New")
  tab.click("Sample waistcoat and trews")
  expect tab.count(role(:dialog)) == 0 and tab.value("Usable width") == "55 1/8"
  expect figure(tab, "seam-count") == ["6 of 6", "none flagged"]
}

test "a stored gown with every piece before the cut end is laid out, and then priced" {
  gown = samples.womens_chorus().chorus.size(1).layout
  spots = gown.placed.map(it => spot(it.spot.at.across, -500))
  tab = open_on(laid_at(gown.cloth, gown.pattern, spots))
  enter(tab, "Costumes", "25")

  // As it was stored, it came to 16.2 m. Settled, each costume takes 19 repeats of 16 cm.
  expect to_buy(tab) == "76.2 m" and figure(tab, "seam-count")[0] == "7 of 7"
  tab.click("Order")
  expect tab.texts(css("tbody td:nth-last-child(2)")).all(it => not it.starts_with("-"))
}

test "damaged storage gives the sample, and says so" {
  tab = open_stored(`{"title": "Guards"`)
  expect tab.count(css(".cut")) == 11 and tab.has_text(role(:alert), "couldn't be read")
}

test "a sample doesn't replace the buyer's own cloth and chorus without a yes" {
  tab = open_tab("/")
  enter(tab, "Repeat along", "12.5")
  enter(tab, "Costumes", "40")
  tab.click("New")
  tab.click("Sample waistcoat and trews")
  expect tab.count(role(:dialog)) == 1
  tab.press("escape")
  expect tab.value("Repeat along") == "12.5" and tab.value("Costumes") == "40"
}

// A blank costume keeps the cloth and the chorus, so it has no need to ask about those.
test "any entry is asked about before it's lost, and not if it's kept" {
  set_time_limit(120s)
  (field, is_kept_by_blank) = each(
    ("Costume's name", false),
    ("Usable width", true),
    ("Seam allowance", true),
    ("Repeat along", true),
    ("Repeat across", true),
    ("Shrinks along", true),
    ("Shrinks across", true),
    ("Costumes", true),
    ("Size's name", true),
    ("Size's width", true),
    ("Price a metre", true),
    ("Cloth in stock", false),
    ("One-way cloth", true),
    ("Pin", false),
  )
  tab = open_tab("/")
  match field {
    "One-way cloth" => tab.click(field)
    "Pin" => tab.press_in(css(".cut[aria-label=Pocket]"), "p")
    "Usable width" | "Size's width" => enter(tab, field, "140")
    else => enter(tab, field, "5")
  }

  tab.click("New")
  tab.click("Sample gown")
  expect tab.count(role(:dialog)) == 1
  tab.press("escape")
  tab.click("New")
  tab.click("Blank, on this cloth")
  expect tab.count(role(:dialog)) == if is_kept_by_blank { 0 } else { 1 }
}

test "a mark on a sample's piece is asked about before it's lost" {
  tab = open_tab("/")
  tab.click(role(:tab, "Pieces"))
  tab.click("Same in every size")
  expect to_buy(tab) == "65.5 m"
  tab.click("New")
  tab.click("Blank, on this cloth")
  expect tab.count(role(:dialog)) == 1
}

test "an old gown that has a piece pushed to the far end as it opens gets a shorter layout" {
  set_time_limit(120s)
  tab = open_tab("/")
  open_file(tab, gown_before_exact_repeats)
  wait(3s)
  expect to_buy(tab) == "68.2 m" and figure(tab, "seam-count")[0] == "7 of 7"
  tab.click("Undo")
  expect to_buy(tab) == "65.5 m" and tab.is_disabled("Undo")
}

// What may be amiss with the first of two panels, in one size of a file.
table Fault      | across: Int | along: Int {
  nothing        | -490        | 10
  overlapping    | -490        | 2900
  before_the_end | -490        | -50
  past_a_selvage | -400        | 10
}

// The second panel is loose, and 3 m down the cloth, where no search would leave it.
test "just the sizes that a file had to have pieces moved in are searched, whatever the reason" {
  set_time_limit(120s)
  (first, second) = each(
    (Fault.nothing, Fault.nothing),
    (Fault.overlapping, Fault.nothing),
    (Fault.nothing, Fault.before_the_end),
    (Fault.past_a_selvage, Fault.overlapping),
  )
  pattern =
    pattern_of(["Top", "Hem"].map(name => helpers.named(name, rectangle(980, 200))), allowance: 10)
  layouts = [first, second].map(it => laid_at(plaid(), pattern, [
    spot(it.across, it.along),
    spot(-490, 3000),
  ]))
  var chorus = chorus_of(layouts[0], [entry("First", 1), entry("Second", 1)])
  chorus.place(2, layouts[1].placed)
  tab = open_tab("/")
  open_file(tab, json.encode(Project { title: "Panels", chorus }.saved()))
  wait(3s)
  for (size, fault) in [("First", first), ("Second", second)] {
    show(tab, size)
    end = max(cut_span(tab, "Top").1, cut_span(tab, "Hem").1)
    expect end == if fault == :nothing { 3200 } else { 430 }
  }
}
