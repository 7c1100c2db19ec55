// What becomes of paired points when their piece is reshaped.
import test_tabs { BrowserTab, css, open_tab, role }
import ./bench { cut_span, enter, figure, laid_on, open_on, pull }
import ./rules/geometry { Point }
import ./rules/helpers { at, named, rectangle, seam, wool }
import ./rules/pattern { Seam }
import ./rules/project

with test_tabs

// Front and Back are each 30 by 40 cm. Each of these points of Front is paired with the one that's
// as far down Back's left edge.
fn open_front(points: [Point]) -> BrowserTab {
  pieces = ["Front", "Back"].map(name => named(name, rectangle(300, 400, cutting: :pair)))
  seams = points.map(it => Seam { ..seam(1, it, 2, at(0, it.along)), stripes: :cross })
  tab = open_on(laid_on(wool(along: 160, across: 140), pieces, allowance: 15, seams: seams))
  tab.click(role(:tab, "Pieces"))
  tab
}

fn first_point(tab: BrowserTab, of_seam: Size = 1) -> Point {
  kept = project.read_saved(tab.stored(:local, "project") else "") else panic("it was saved")
  kept.chorus.pattern.seams[of_seam - 1].first.at
}

fn messages(tab: BrowserTab) -> List<Text> {
  tab.texts(css("[data-kind]")).map(it => it.replace(" ×", ""))
}

fn type_corner(tab: BrowserTab, corner: Int, field: Str, text: Str) {
  tab.press_in("Corner {corner}", "enter")
  enter(tab, field, text)
}

type Means = dragging | typing | arrows

// Takes one of Front's right corners out to 40 cm.
fn widen(tab: BrowserTab, corner: Int, means: Means) {
  along = if corner == 2 { 0 } else { 400 }
  match means {
    :dragging => {
      pull(tab, "#paper", (300, along), (400, along))
      tab.pointer_up()
    }
    :typing => type_corner(tab, corner, "From the left", "40")
    :arrows => {
      for _ in 0..10 { tab.press_in("Corner {corner}", "right") }
      tab.press_in("Corner {corner}", "shift+right")
    }
  }
}

test "a point on a side seam only moves sideways, however the piece is widened" {
  set_time_limit(120s)
  (down, halfway) = each((50, 387), (200, 350))
  means = each(Means.dragging, :typing, :arrows)
  tab = open_front([at(300, down)])
  widen(tab, 2, means)
  expect first_point(tab) == at(halfway, down)
  widen(tab, 3, means)
  expect first_point(tab) == at(400, down) and messages(tab).is_empty()
  expect figure(tab, "seam-count")[0] == "1 of 1"
  tab.click("Cutting table")
  expect (cut_span(tab, "Front, left").0 - cut_span(tab, "Back, left").0) % 160 == 0
}

test "a point on the gown's skirt goes out with its edge, and comes back" {
  set_time_limit(120s)
  tab = open_tab("/")
  tab.click(role(:tab, "Pieces"))
  tab.click("Skirt front")
  type_corner(tab, 3, "From the left", "53")
  expect first_point(tab, of_seam: 5) == at(360, 495)
  enter(tab, "From the left", "33")
  expect first_point(tab, of_seam: 5) == at(260, 495) and messages(tab).is_empty()
}

test "a point stays put if its edge only grows longer, or if it's inside the piece" {
  set_time_limit(120s)
  (point, corners, field, text) = each(
    (at(300, 200), [3, 4], "From the top", "50"),
    (at(250, 200), [2, 3], "From the left", "40"),
  )
  tab = open_front([point])
  for corner in corners { type_corner(tab, corner, field, text) }
  expect first_point(tab) == point and messages(tab).is_empty()
}

test "a point on the top edge only moves down" {
  tab = open_front([at(100, 0)])
  type_corner(tab, 2, "From the top", "6")
  expect first_point(tab) == at(100, 20) and messages(tab).is_empty()
}

test "a point that its edge no longer reaches goes to the nearest place, and the page says so" {
  tab = open_front([at(300, 350)])
  type_corner(tab, 3, "From the top", "30")
  expect first_point(tab) == at(285, 305)
  expect messages(tab) == [
    "A paired point couldn't keep its place, so it has gone to the nearest on the stitching line. Check seam 1, Front to Back.",
  ]

  tab.click("Undo")
  expect first_point(tab) == at(300, 350) and tab.value("From the top") == "40"
  expect tab.is_disabled("Undo")
}

test "the page says so too if a corner is curved or removed from under a point" {
  tab = open_front([at(300, 350)])
  tab.press_in("Corner 3", "enter")
  tab.click(each("Curved", "Remove"))
  expect first_point(tab) != at(300, 350) and tab.has_text(css("[data-kind]"), "Front to Back")
}

test "a point keeps its level when its edge is pulled out by the +" {
  tab = open_front([at(300, 200)])
  pull(tab, "#paper", (300, 200), (350, 250))
  tab.pointer_up()
  expect first_point(tab) == at(340, 200) and messages(tab).is_empty()
}

test "one message names each seam whose point has strayed, and one Undo brings them all back" {
  points = [at(300, 350), at(300, 100), at(300, 380)]
  tab = open_front(points)
  type_corner(tab, 3, "From the top", "30")
  expect [1, 2, 3].map(it => first_point(tab, of_seam: it))
    == [at(285, 305), at(300, 100), at(276, 308)]
  expect messages(tab).size == 1
  expect messages(tab)[0].ends_with("Check seam 1, Front to Back; seam 3, Front to Back.")
  tab.click("Undo")
  expect [1, 2, 3].map(it => first_point(tab, of_seam: it)) == points and tab.is_disabled("Undo")
}

test "a corner that an arrow brings onto a point takes the point on with it" {
  tab = open_front([at(300, 50)])
  for down in [50, 100] {
    tab.press_in("Corner 2", "shift+down")
    expect first_point(tab) == at(300, down) and messages(tab).is_empty()
  }
}

test "a corner that's typed past a point leaves it behind, and the page says so" {
  tab = open_front([at(300, 50)])
  type_corner(tab, 2, "From the top", "10")
  expect first_point(tab) == at(285, 95) and messages(tab).size == 1
  expect messages(tab)[0].ends_with("Check seam 1, Front to Back.")
}

test "a flipped piece takes its point to the other edge, and its seam still matches" {
  tab = open_front([at(300, 50)])
  tab.click("Flip")
  expect first_point(tab) == at(0, 50) and messages(tab).is_empty()
  tab.click(role(:tab, "Seams"))
  tab.click(css(".seam-card"))
  expect tab.is_checked("One side is the mirror image")
  expect tab.texts(css("#verdict strong")) == ["Matched."]
}
