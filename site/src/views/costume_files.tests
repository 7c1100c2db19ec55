import test_tabs { css, open_blank_tab, open_tab, role }
import ../bench { enter, figure, open_on, stitching_of, waistcoat }

with test_tabs

test "a saved file opens as it was, in another browser" {
  tab = open_on(waistcoat())
  enter(tab, "Costume's name", "Guards")
  tab.click("Save")
  saved = tab.downloads()[0]
  expect saved.name == "Guards.json"

  other = open_tab("/", browser: "cutter")
  other.add_file(saved.name, "application/json", saved.body)
  other.type("Open", saved.name)
  expect other.value("Costume's name") == "Guards"
    and figure(other, "to-buy") == figure(tab, "to-buy")
  expect stitching_of(other, "Front, right") == stitching_of(tab, "Front, right")
}

test "a file that isn't a costume changes nothing" {
  tab = open_on(waistcoat())
  tab.add_file("notes.json", "application/json", "[1, 2]".bytes)
  tab.type("Open", "notes.json")
  expect tab.is_visible("That file isn't a costume from this page, so nothing has changed.")
  expect tab.count(css(".cut")) == 3
}

test "a pattern of one's own is only replaced after a yes" {
  tab = open_on(waistcoat())
  tab.click("New")
  tab.click("Blank, on this cloth")
  tab.press("escape")
  expect tab.count(css(".cut")) == 3
  tab.click("New")
  tab.click("Blank, on this cloth")
  tab.click("Replace")
  expect tab.is_visible("This costume has no pieces. Draw one, or start from a rectangle.")
  expect tab.value("Usable width") == "100"
}

test "a sample replaces a sample without asking, in the chosen units" {
  tab = open_tab("/")
  tab.click("in")
  tab.click("New")
  tab.click("Sample waistcoat and trews")
  expect tab.count(role(:dialog)) == 0 and tab.value("Usable width") == "55 1/8"
  expect figure(tab, "seam-count") == ["6 of 6", "none flagged"]
}

test "damaged storage gives the sample, and says so" {
  tab = open_blank_tab()
  tab.store(:local, "project", `{"title": "Guards"`)
  tab.visit("/")
  expect tab.count(css(".cut")) == 11 and tab.has_text(role(:alert), "couldn't be read")
}
