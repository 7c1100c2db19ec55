import test_tabs { BrowserTab, css, wait }
import ../bench { enter, figure, open_on, pull, stitching_of, to_buy, verdicts, waistcoat }
import ../rules/helpers { at, laid_at, named, pattern_of, plaid, rectangle, seam, spot, wool }
import ../rules/pattern { Seam }

with test_tabs

const back = ".cut[aria-label=Back]"
const left_front = ".cut[aria-label='Front, left']"

// Where the first corner of each of the waistcoat's cuts is drawn.
fn corners(tab: BrowserTab) -> List<Text> {
  ["Back", "Front, left", "Front, right"].map(cut => Text(stitching_of(tab, cut).cut(' ').0))
}

const at_first: List<Text> = ["M10,0", "M40,-280", "M40,280"]

test "a pair is drawn as mirror images, and a piece on the fold is opened out" {
  tab = open_on(waistcoat())
  expect stitching_of(tab, "Front, left") == "M40,-280 40,-430 340,-430 340,-280Z"
  expect stitching_of(tab, "Front, right") == "M40,280 40,430 340,430 340,280Z"
  expect stitching_of(tab, "Back") == "M10,0 10,-200 410,-200 410,0ZM10,0 10,200 410,200 410,0Z"
  expect tab.texts(css(".tag")) == ["Back →", "Front L →", "Front R →"]
  expect tab.texts(css(".end-note")) == ["One costume: 5 repeats, 0.50 m once shrunk"]
}

test "a dragged piece stays on the fold, and its partners follow it" {
  tab = open_on(waistcoat())
  pull(tab, "#table", (200, 50), (530, 300))
  expect corners(tab) == ["M340,0", "M70,-280", "M70,280"]
  expect figure(tab, "per-costume")[0] == "0.50 m"
  tab.pointer_up()
  expect corners(tab) == ["M340,0", "M70,-280", "M70,280"]
  expect figure(tab, "per-costume")[0] == "0.80 m" and figure(tab, "seam-count")[0] == "1 of 1"
  tab.click("Undo")
  expect corners(tab) == at_first and tab.is_disabled("Undo")
}

test "a pinned piece holds its partner to its stripes, until it's unpinned" {
  tab = open_on(waistcoat())
  tab.press_in(css(back), "p")
  pull(tab, "#table", (200, -350), (830, -50))
  tab.pointer_up()
  expect corners(tab) == ["M10,0", "M640,40", "M40,280"]
  expect tab.is_visible("Front, left. A pinned partner holds it to the stripes.")
  tab.click("Unpin all")
  expect tab.count(css(".pin")) == 0
    and tab.is_visible("Front, left. Move it, and its partners follow.")
}

test "a click selects a piece, and doesn't move or pin it" {
  tab = open_on(waistcoat())
  pull(tab, "#table", (200, 50), (204, 52))
  tab.pointer_up()
  expect tab.is_visible("Back. It slides along the fold, and its partners follow.")
  expect corners(tab) == at_first and tab.is_disabled("Undo")
}

test "a drag that's interrupted changes nothing" {
  tab = open_on(waistcoat())
  pull(tab, "#table", (200, 50), (530, 50))
  tab.press("escape")
  tab.pointer_up()
  expect corners(tab) == at_first

  tab.finger_down(css("#table"), 200.0, 50.0)
  tab.finger_move(css("#table"), 530.0, 50.0)
  expect corners(tab) != at_first
  tab.cancel_touch()
  expect corners(tab) == at_first and tab.is_disabled("Undo")
}

test "Undo in the middle of a drag ends it" {
  tab = open_on(waistcoat())
  tab.press_in(css(back), "right")
  pull(tab, "#table", (200, 50), (530, 50))
  tab.press("ctrl+z")
  tab.pointer_up()
  expect corners(tab) == at_first
}

test "an arrow moves a piece a centimetre, or a repeat if it's held" {
  tab = open_on(waistcoat())
  tab.press_in(css(back), "right")
  expect corners(tab) == ["M20,0", "M50,-280", "M50,280"]
  tab.press_in(css(left_front), "right")
  expect corners(tab) == ["M20,0", "M150,-280", "M50,280"]
  tab.press("right")
  tab.press("right")
  tab.press("right")
  tab.press("down")
  expect corners(tab) == ["M20,0", "M450,-200", "M50,280"]
}

test "a piece can be turned, but not on one-way cloth" {
  tab = open_on(waistcoat())
  tab.focus(css(back))
  tab.click("Turn")
  expect tab.texts(css(".tag"))[0] == "← Back" and corners(tab)[0] == "M410,0"
  expect figure(tab, "seam-count")[0] == "1 of 1"
  tab.click("One-way cloth")
  tab.press_in(css(back), "t")
  expect tab.texts(css(".tag"))[0] == "Back →" and tab.is_disabled("Turn")
}

test "a shorter layout is found, and leaves pinned pieces where they are" {
  pattern = pattern_of([rectangle(980, 200), rectangle(980, 200)], allowance: 10)
  tab = open_on(laid_at(plaid(), pattern, [spot(-490, 300), spot(-490, 900)]))
  tab.press_in(css(".cut:nth-of-type(1)"), "p")
  tab.click("Find a shorter layout")
  wait(1s)
  expect tab.is_visible("The layout is 60 cm shorter.")
    and figure(tab, "per-costume")[0] == "0.60 m"
  tab.click("Find a shorter layout")
  wait(1s)
  expect tab.is_visible("Nothing shorter was found round the pinned pieces.")
}

test "a search that only matches more seams says so" {
  pieces = [named("A", rectangle(300, 500)), named("B", rectangle(300, 400))]
  tops = Seam { ..seam(1, at(300, 0), 2, at(0, 0)), stripes: :cross }
  pattern = pattern_of(pieces, allowance: 15, seams: [tops])
  tab = open_on(laid_at(wool(along: 160, across: 140), pattern, [spot(-735, 15), spot(-405, 55)]))
  expect verdicts(tab) == ["Off by 4 cm along"]
  tab.click("Find a shorter layout")
  wait(1s)
  expect verdicts(tab) == ["Matched"] and to_buy(tab) == "6.6 m"
  expect tab.is_visible("More of the seams match now.")
  tab.click("Find a shorter layout")
  wait(1s)
  expect tab.is_visible("Nothing shorter was found this time.")
}

test "a search that began before a move doesn't overwrite it" {
  tab = open_on(waistcoat())
  enter(tab, "Usable width", "60")
  tab.press_in(css(back), "shift+right")
  moved = corners(tab)
  wait(2s)
  expect corners(tab) == moved and tab.count(css(".pin")) == 1
}

test "a piece follows the pointer when the table is zoomed in" {
  tab = open_on(waistcoat())
  pull(tab, "#table", (200, 50), (1000, 50))
  tab.pointer_up()
  tab.click("Zoom in")
  wait(1s)
  pull(tab, "#table", (1000, 50), (1130, 50))
  tab.pointer_up()
  expect corners(tab)[0] == "M940,0"
}

test "a pinned piece stays put when the cloth is changed" {
  tab = open_on(waistcoat())
  tab.press_in(css(back), "shift+right")
  enter(tab, "Repeat along", "15")
  expect corners(tab)[0] == "M110,0" and figure(tab, "seam-count")[0] == "1 of 1"
}

test "a pinned piece that's turned keeps its place when the cloth becomes one-way" {
  panel = pattern_of([rectangle(300, 900)], allowance: 10)
  tab = open_on(laid_at(plaid(), panel, [spot(0, 910, is_turned: true)]))
  tab.press_in(css(".cut"), "p")
  expect to_buy(tab) == "10.1 m"
  tab.click("One-way cloth")
  expect to_buy(tab) == "10.1 m"
  expect stitching_of(tab, "Panel") == "M10,300 10,0 910,0 910,300Z"
}

test "T and P work as capitals too" {
  tab = open_on(waistcoat())
  tab.press_in(css(back), "P")
  expect tab.count(css(".pin")) == 1
  tab.press("T")
  expect tab.texts(css(".tag"))[0] == "← Back"
}
