// A costume in several sizes, across the screens.
import test_tabs { BrowserTab, css, role }
import ./bench { coat, coat_pieces, cut_length, cut_span, figure, open_chorus, open_yoke, show }
import ./rules/helpers { at, chorus_of, entry, polygon, rectangle, seam }
import ./rules/pattern { Seam }
import ./rules/piece { Piece }

with test_tabs

const mark = "Same in every size"

// A's left edge, 45 cm down, meets B's top left corner.
fn open_a_and_b() -> BrowserTab {
  pieces = ["A", "B"].map(name => Piece { ..rectangle(1000, 500), name })
  seams = [Seam { ..seam(1, at(0, 450), 2, at(0, 0)), stripes: :cross }]
  entries = [entry("As drawn", 12), entry("Tall", 6, 100, 110)]
  open_chorus(chorus_of(coat(pieces: pieces, seams: seams), entries))
}

// Whether B starts this far after A, give or take whole repeats.
fn is_b_after_a(tab: BrowserTab, distance: Int) -> Bool {
  (cut_span(tab, "B").0 - cut_span(tab, "A").0 - distance) % 160 == 0
}

fn mark_a(tab: BrowserTab) {
  tab.click(role(:tab, "Pieces"))
  tab.click(mark)
  tab.click("Cutting table")
}

test "a paired point stretches with its piece, unless that's the same in every size" {
  tab = open_a_and_b()
  expect figure(tab, "to-buy")[0] == "21.3 m" and figure(tab, "seam-count")[0] == "1 of 1"
  expect figure(tab, "per-costume")[1] == "7 repeats, before shrinking" and is_b_after_a(tab, 450)
  show(tab, "Tall")
  expect figure(tab, "per-costume")[1] == "8 repeats, before shrinking" and is_b_after_a(tab, 495)
  mark_a(tab)
  expect cut_length(tab, "A") == 500 and cut_length(tab, "B") == 550 and is_b_after_a(tab, 450)
}

test "the Seams screen edits a seam as drawn, and gives the shown size's verdict" {
  tab = open_yoke()
  show(tab, "Large")
  tab.click(css(".seam-card"))
  expect tab.value(css("[aria-label='First point'] input[aria-label='From the left']")) == "25"
  expect tab.texts(css("#verdict strong")) == ["Off by 4 cm across."]
  expect tab.texts(css(".pinboard .dot")) == ["1!", "1!"]
  show(tab, "As drawn")
  expect tab.texts(css("#verdict strong")) == ["Matched."]
  expect tab.texts(css(".pinboard .dot")) == ["1", "1"]
}

test "names and reminders go by the pattern as drawn, and a reminder is given once" {
  // Once they're stretched, the first point is 3 mm in from its edge, and the second is off the
  // fold.
  yoke = Piece {
    ..polygon([(0, 0), (200, 0), (200, 300), (0, 100)], cutting: :on_fold),
    name: "Yoke",
  }

  seams = [seam(1, at(570, 300), 2, at(2, 300)), seam(1, at(285, 0), 3, at(0, 102))]
  drawn = coat(pieces: coat_pieces()[..2] + [yoke], seams: seams)
  tab = open_chorus(chorus_of(drawn, [entry("Huge", 1, 150, 150), entry("As drawn", 1)]))
  expect tab.texts(css(".names")) == ["Back to Front (left only)", "Back to Yoke"]
  expect tab.texts(css(".reminders li")) == ["The right side of Front isn't paired with Back."]
  tab.click(css(".seam-card", showing: "Yoke"))
  expect tab.texts(css(".panel h2")) == ["2. Back to Yoke"]
}
