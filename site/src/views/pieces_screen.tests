import test_tabs { BrowserTab, css, role }
import ../bench { enter, figure, open_on, stitching_of, waistcoat }
import ../rules/helpers { laid_at, spot }

with test_tabs

fn open_front() -> BrowserTab {
  tab = open_on(waistcoat())
  tab.click(role(:tab, "Pieces"))
  tab.click("Front")
  tab
}

// The tags on the cutting table, without their arrows.
fn tags(tab: BrowserTab) -> List<Text> {
  tab.click("Cutting table")
  tab.texts(css(".tag")).map(tag => tag.replace("← ", "").replace(" →", ""))
}

test "each piece is cut as many times as its instruction says" {
  tab = open_front()
  enter(tab, "Pairs", "2")
  tab.click("Add a rectangle")
  tab.type("Cut", "Just as drawn")
  enter(tab, "Name", " Belt ")
  expect tab.texts(css(".rack small")) == ["Cut 1 on the fold", "Cut 2 left, 2 right", "Cut 1"]
  expect tags(tab) == ["Back", "Front 1 L", "Front 1 R", "Front 2 L", "Front 2 R", "Belt"]
  expect figure(tab, "seam-count")[0] == "1 of 1"
}

test "copies that aren't in pairs are numbered on their tags too" {
  tab = open_front()
  tab.click("Back")
  enter(tab, "Copies", "2")
  expect tags(tab) == ["Back 1", "Back 2", "Front L", "Front R"]
}

test "a longer piece takes more cloth" {
  tab = open_front()
  expect tab.value("Width") == "15" and tab.value("Length") == "30"
  enter(tab, "Length", "90")
  expect tab.value("Width") == "15" and figure(tab, "per-costume")[0] == "1.00 m"
}

test "a new name moves nothing, and a blank one is ignored" {
  tab = open_front()
  enter(tab, "Name", "Lapel")
  enter(tab, "Name", "  ")
  expect tab.value("Name") == "Lapel" and tags(tab) == ["Back", "Lapel L", "Lapel R"]
  expect stitching_of(tab, "Lapel, left").starts_with("M40,-280 ")
}

test "a duplicate is selected, and has no seams" {
  tab = open_front()
  tab.click("Duplicate")
  expect tab.value("Name") == "Front copy" and figure(tab, "seam-count")[0] == "1 of 1"
}

test "deleting every piece leaves nothing to buy, and Undo brings back the seams too" {
  tab = open_front()
  tab.click("Delete")
  expect tab.value("Name") == "Back" and figure(tab, "seam-count")[0] == "0 of 0"
  tab.click("Delete")
  expect tab.has_text(css(".alert"), "There's nothing to cut yet") and tags(tab).is_empty()
  tab.click("Undo")
  tab.click("Undo")
  expect figure(tab, "seam-count")[0] == "1 of 1" and tab.count(css(".cut")) == 3
}

test "a piece is shown in the plaid that it's cut from, even if it's turned" {
  spots = [spot(0, 10), spot(280, 860, is_turned: true), spot(-280, 40)]
  tab = open_on(laid_at(waistcoat().cloth, waistcoat().pattern, spots))
  tab.click(role(:tab, "Pieces"))
  tab.click("Front")
  expect tab.attribute(css("#paper .piece-shape"), "d")
    == "M-280,-860 -130,-860 -130,-560 -280,-560Z"
  expect tab.attribute(css("#plaid-upright"), "width") == "80"
  expect tab.attribute(css("#plaid-upright"), "height") == "100"
}
