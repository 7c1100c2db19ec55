import test_tabs { BrowserTab, css, role }
import ../bench { enter, figure, open_on, pick, verdicts, waistcoat }
import ../rules/helpers { at, laid_at, pattern_of, plaid, polygon, rectangle, seam, spot }
import ../rules/moves
import ../rules/pattern { Seam }

with test_tabs

fn open_seams() -> BrowserTab {
  tab = open_on(waistcoat())
  tab.click(role(:tab, "Seams"))
  tab
}

fn field(point: Str, label: Str) -> Text {
  css("[aria-label='{point} point'] input[aria-label='{label}']")
}

// The waistcoat's own seam holds the front 3 cm lower than the back, and this asks for 5 cm.
fn pair_in_conflict(tab: BrowserTab) {
  pick(tab, "Back", 197, 250)
  pick(tab, "Front", 3, 200)
}

test "two clicks pair two points, and a seam that can't match is flagged" {
  tab = open_seams()
  pair_in_conflict(tab)
  expect tab.value(field("First", "From the left")) == "20"
  expect tab.value(field("Second", "From the top")) == "20"
  expect verdicts(tab) == ["Matched", "Off by 2 cm along"]
  expect figure(tab, "seam-count") == ["1 of 2", "1 flagged"]
}

test "a flag is cleared by moving a point, or by matching fewer stripes" {
  tab = open_seams()
  pair_in_conflict(tab)
  enter(tab, field("Second", "From the top"), "22")
  expect verdicts(tab) == ["Matched", "Matched"]
  tab.click("Undo")
  expect verdicts(tab) == ["Matched", "Off by 2 cm along"]
  tab.type("Match", "Long stripes only")
  expect verdicts(tab) == ["Matched", "Matched"]
}

test "a seam that's matched first passes its flag to the other" {
  tab = open_seams()
  pair_in_conflict(tab)
  tab.click("Match this first")
  expect tab.value(field("First", "From the top")) == "25"
  expect verdicts(tab) == ["Matched", "Off by 2 cm along"]
  tab.click("Unpair")
  expect verdicts(tab) == ["Matched"]
}

test "the same point twice makes a centre seam, which can be done from the keyboard" {
  tab = open_seams()
  tab.press_in("Pick a point on Front", "right")
  tab.press("enter")
  tab.press("enter")
  expect tab.texts(css(".names")) == ["Back to Front", "Front, left to right"]

  // The side seams put the two front edges 70 cm apart in the plaid, and 9 repeats are 72 cm.
  expect verdicts(tab) == ["Matched", "Off by 2 cm across"]
}

test "a half-made pair is dropped by Escape, or by leaving" {
  tab = open_seams()
  pick(tab, "Back", 200, 250)
  expect tab.count(css(".started")) == 1
  tab.press("escape")
  expect tab.count(css(".started")) == 0
  pick(tab, "Back", 200, 250)
  tab.click("Cutting table")
  tab.click(role(:tab, "Seams"))
  expect tab.count(css(".started")) == 0 and tab.is_disabled("Undo")
}

test "a swatch on the cutting table opens its seam, and its points aren't paired twice" {
  tab = open_on(waistcoat())
  tab.click(css(".seam-card"))
  expect tab.is_visible("1. Back to Front")
  pick(tab, "Front", 2, 23)
  pick(tab, "Back", 198, 53)
  expect tab.is_visible("Those two points are paired already.") and verdicts(tab) == ["Matched"]
}

test "a seam can be switched to join left to right" {
  tab = open_seams()
  tab.click(css(".seam-card"))
  tab.click("One side is the mirror image")
  expect tab.is_checked("One side is the mirror image") and verdicts(tab) == ["Matched"]
}

fn explanation(tab: BrowserTab) -> List<Text> { tab.texts(css("#verdict")) }

test "a seam's form explains the verdict that it has" {
  tab = open_seams()
  tab.click(css(".seam-card"))
  expect explanation(tab) == ["Matched. Both points are on the same part of the repeat."]
  expect tab.count(css("#verdict.success")) == 1
  pair_in_conflict(tab)
  expect explanation(tab)[0].starts_with("Off by 2 cm along. An earlier seam, the fold,")
  expect tab.count(css("#verdict.danger")) == 1
}

test "a seam with no mirror image to join is flagged, and says why" {
  centre = Seam { ..seam(1, at(0, 50), 1, at(0, 50)), joins_opposites: true }
  pattern = pattern_of([rectangle(100, 200)], allowance: 10, seams: [centre])
  tab = open_on(laid_at(plaid(), pattern, [spot(0, 10)]))
  tab.click(css(".flagged .seam-card"))
  expect explanation(tab) == ["No mirror image to join. Both pieces are cut just as drawn."]
  expect figure(tab, "seam-count") == ["0 of 1", "1 flagged"]
}

test "the arrows go on round a piece that has two corners in one place" {
  doubled = polygon([(0, 0), (150, 0), (150, 0), (150, 300), (0, 300)])
  tab = open_on(laid_at(plaid(), pattern_of([doubled], allowance: 10), [spot(0, 10)]))
  tab.click(role(:tab, "Seams"))
  for _ in 0..2 { tab.press_in("Pick a point on Panel", "right") }
  expect tab.texts(css("figcaption small")) == ["30 cm down"]
}

test "a seam that two pins hold apart says that a pin may be why" {
  spots = [spot(0, 10), spot(280, 60), spot(-280, 60)]
  tab = open_on(moves.with_pins(laid_at(plaid(), waistcoat().pattern, spots), _ => true))
  tab.click(css(".flagged .seam-card"))
  expect explanation(tab)[0].contains("a pin")
}
