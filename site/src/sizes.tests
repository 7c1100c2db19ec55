// A costume in several sizes, across the screens.
import test_tabs { BrowserTab, css, role, wait }
import ./bench {
  add_size, coat_pieces, cut_length, cut_lists, cut_span, enter, figure, laid_on, open_chorus,
  open_elsewhere, open_file, open_on, open_stored, open_yoke, pull, save_file, show, to_buy,
  verdicts,
}
import ./rules/helpers { at, chorus_of, entry, named, polygon, rectangle, seam, wool }
import ./rules/old_saves { gown_before_sizes }
import ./rules/pattern { Seam }
import ./rules/piece { Piece }

with test_tabs

const mark = "Same in every size"

// A's left edge, 45 cm down, meets B's top left corner.
fn open_a_and_b() -> BrowserTab {
  pieces = ["A", "B"].map(name => Piece { ..rectangle(1000, 500), name })
  seams = [Seam { ..seam(1, at(0, 450), 2, at(0, 0)), stripes: :cross }]
  entries = [entry("As drawn", 12), entry("Tall", 6, 100, 110)]
  drawn = laid_on(wool(along: 160, across: 100), pieces, allowance: 0, seams: seams)
  open_chorus(chorus_of(drawn, entries))
}

// Whether B starts this far after A, give or take whole repeats.
fn is_b_after_a(tab: BrowserTab, distance: Int) -> Bool {
  (cut_span(tab, "B").0 - cut_span(tab, "A").0 - distance) % 160 == 0
}

fn mark_a(tab: BrowserTab) {
  tab.click(role(:tab, "Pieces"))
  tab.click(mark)
  tab.click("Cutting table")
}

test "a paired point stretches with its piece, unless that's the same in every size" {
  tab = open_a_and_b()
  expect to_buy(tab) == "21.3 m" and figure(tab, "seam-count")[0] == "1 of 1"
  expect figure(tab, "per-costume")[1] == "7 repeats, before shrinking" and is_b_after_a(tab, 450)
  show(tab, "Tall")
  expect figure(tab, "per-costume")[1] == "8 repeats, before shrinking" and is_b_after_a(tab, 495)
  mark_a(tab)
  expect cut_length(tab, "A") == 500 and cut_length(tab, "B") == 550 and is_b_after_a(tab, 450)
}

fn expect_b_pinned_in_tall(tab: BrowserTab, lists: [List<Text>]) {
  expect cut_lists(tab) == lists
  tab.click("Cutting table")
  show(tab, "As drawn")
  expect tab.count(css(".pin")) == 0
  show(tab, "Taller")
  expect tab.texts(css(".tag:has(.pin)")) == ["B →"]
  tab.click(role(:tab, "Pieces"))
  expect tab.is_checked(mark)
}

test "a drag changes one size, which then outlasts a new name, a new count, a reload and a file" {
  set_time_limit(120s)
  tab = open_a_and_b()
  as_drawn = cut_lists(tab)[0]
  show(tab, "Tall")
  mark_a(tab)
  start = cut_span(tab, "B").0
  pull(tab, "#table", (start + 200, 0), (start + 1230, 0))
  tab.pointer_up()
  expect cut_span(tab, "B").0 == start + 1030 and is_b_after_a(tab, 450)
  lists = [as_drawn, cut_lists(tab)[1]]

  for (field, typed) in [("Size's name", "Taller"), ("Costumes", "9")] {
    enter(tab, field, typed)
    wait(2s)
    expect_b_pinned_in_tall(tab, lists)
  }

  tab.reload()
  expect_b_pinned_in_tall(tab, lists)
  other = open_elsewhere()
  open_file(other, save_file(tab))
  wait(2s)
  expect_b_pinned_in_tall(other, lists)
}

test "the gown takes three more sizes, and the one that's drawn doesn't move" {
  set_time_limit(240s)
  tab = open_stored(gown_before_sizes)
  expect tab.value("Size's name") == "As drawn" and tab.value("Costumes") == "24"
  expect to_buy(tab) == "65.5 m" and tab.count(css(".sizes")) == 0
  as_drawn = cut_lists(tab)[0]
  tab.click("Cutting table")

  enter(tab, "Costumes", "10")
  add_size(tab, "Small", 4, 90, 96)
  add_size(tab, "Large", 6, 110, 103)
  add_size(tab, "Ample", 4, 125, 106)
  wait(1s)
  expect cut_lists(tab)[0] == as_drawn and tab.count(css(".reminders")) == 0
  expect figure(tab, "seam-count") == ["7 of 7", "none flagged"]

  tab.click(role(:tab, "Pieces"))
  tab.click(role(:button, "Sleeve"))
  enter(tab, "Pairs", "2")
  tab.click("Order")
  for name in ["Sleeve 1 L", "Sleeve 1 R", "Sleeve 2 L", "Sleeve 2 R"] {
    for number in 1..=4 {
      expect tab.count(css(".size-sheet:nth-of-type({number}) .tag"), showing: name) == 1
    }
  }
}

test "the Seams screen edits a seam as drawn, and gives the shown size's verdict" {
  tab = open_yoke()
  show(tab, "Large")
  tab.click(css(".seam-card"))
  expect tab.value(css("[aria-label='First point'] input[aria-label='From the left']")) == "25"
  expect tab.texts(css("#verdict strong")) == ["Off by 4 cm across."]
  expect tab.texts(css(".pinboard .dot")) == ["1!", "1!"]
  show(tab, "As drawn")
  expect tab.texts(css("#verdict strong")) == ["Matched."]
  expect tab.texts(css(".pinboard .dot")) == ["1", "1"]
}

test "names and reminders go by the pattern as drawn, and a reminder is given once" {
  // Once they're stretched, the first point is 3 mm in from its edge, and the second is off the
  // fold.
  yoke = Piece {
    ..polygon([(0, 0), (200, 0), (200, 300), (0, 100)], cutting: :on_fold),
    name: "Yoke",
  }

  seams = [seam(1, at(570, 300), 2, at(2, 300)), seam(1, at(285, 0), 3, at(0, 102))]
  drawn =
    laid_on(wool(along: 160, across: 100), coat_pieces()[..2] + [yoke], allowance: 0, seams: seams)
  tab = open_chorus(chorus_of(drawn, [entry("Huge", 1, 150, 150), entry("As drawn", 1)]))
  expect tab.texts(css(".names")) == ["Back to Front (left only)", "Back to Yoke"]
  expect tab.texts(css(".reminders li")) == ["The right side of Front isn't paired with Back."]
  tab.click(css(".seam-card", showing: "Yoke"))
  expect tab.texts(css(".panel h2")) == ["2. Back to Yoke"]
}

test "stretching can flag a seam that's paired at two points, since each is rounded by itself" {
  pieces = ["A", "B"].map(name => named(name, rectangle(300, 500)))
  seams = [200, 385].map(it => Seam { ..seam(1, at(300, it), 2, at(0, it + 30)), stripes: :cross })
  tab = open_on(laid_on(wool(along: 160, across: 140), pieces, allowance: 15, seams: seams))
  expect verdicts(tab) == ["Matched", "Matched"]
  enter(tab, "Size's length", "102")
  wait(1s)
  expect verdicts(tab) == ["Matched", "Off by 0.1 cm along"]
}
