import test_tabs { BoundingBox, BrowserTab, css, role }
import ../bench { coat_pieces, laid_on, open_on, side_seam }
import ../rules/cloth { Cloth, Width }
import ../rules/helpers { laid_at, pattern_of, rectangle, spot, wool }

with test_tabs

fn notes(tab: BrowserTab) -> (BoundingBox, BoundingBox) {
  (
    tab.bounding_box(css(".note", text: "One-way cloth: every hem points right →")),
    tab.bounding_box(css(".end-note")),
  )
}

test "the two notes under the coat's cloth don't overlap, on the table or the sheet" {
  coat = laid_on(wool(along: 160, across: 100), coat_pieces(), allowance: 0, seams: [side_seam()])
  tab = open_on(coat)
  for screen in ["Cutting table", "Order"] {
    tab.click(role(:tab, screen))
    expect tab.texts(css(".end-note")) == ["One costume: 9 repeats, 1.44 m once shrunk"]
    (grain, length) = notes(tab)
    expect not grain.overlaps(length)
  }
}

test "on a phone, the notes are clear of the zoom buttons" {
  wide = Cloth { ..wool(along: 160, across: 100), width: 3000 }
  tab = open_on(laid_at(wide, pattern_of([rectangle(500, 500)], allowance: 10), [spot(0, 5000)]))
  tab.resize(430, 800)
  (grain, length) = notes(tab)
  for button in tab.bounding_boxes(css(".mat button")) {
    expect not button.overlaps(grain) and not button.overlaps(length)
  }
}

fn is_inside(inner: BoundingBox, outer: BoundingBox) -> Bool {
  outer.x <= inner.x
    and inner.x + inner.width <= outer.x + outer.width
    and outer.y <= inner.y
    and inner.y + inner.height <= outer.y + outer.height
}

// Each note is whole, in letters large enough to read, and has nothing over it.
fn expect_readable(tab: BrowserTab, frame: Str) {
  (grain, length) = notes(tab)
  expect not grain.overlaps(length)
  for note in [grain, length] {
    expect is_inside(note, tab.bounding_box(css(frame))) and note.height >= 11.0
    expect tab.bounding_boxes(css("main button")).all(it => not it.overlaps(note))
  }
}

type WindowWidth = Int where 320 <= it <= 1920

// The layout is about 2 cm long, doubled this many times, which comes to over 300 m.
type Doublings = Int where 0 <= it <= 14

test "the notes can be read at any length of layout, on any cloth, in any window" (
  doublings: Doublings,
  width: Width,
  window: WindowWidth,
) {
  set_time_limit(120s)
  end = 20 * 2.pow(doublings)
  cloth = Cloth { ..wool(along: 160, across: 100), width }
  tab = open_on(laid_at(cloth, pattern_of([rectangle(20, 20)], allowance: 10), [spot(0, end - 10)]))
  tab.resize(window, 800)
  expect_readable(tab, ".mat")
  tab.click("Order")
  expect_readable(tab, ".diagram")
}
