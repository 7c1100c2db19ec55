import test_tabs { BoundingBox, BrowserTab, css, role }
import ../bench { coat, open_on, side_seam }
import ../rules/cloth { Cloth }
import ../rules/helpers { laid_at, pattern_of, rectangle, spot }

with test_tabs

fn notes(tab: BrowserTab) -> (BoundingBox, BoundingBox) {
  (
    tab.bounding_box(css(".note", text: "One-way cloth: every hem points right →")),
    tab.bounding_box(css(".end-note")),
  )
}

test "the two notes under the coat's cloth don't overlap, on the table or the sheet" {
  tab = open_on(coat(seams: [side_seam()]))
  for screen in ["Cutting table", "Order"] {
    tab.click(role(:tab, screen))
    expect tab.texts(css(".end-note")) == ["One costume: 9 repeats, 1.44 m once shrunk"]
    (grain, length) = notes(tab)
    expect not grain.overlaps(length)
  }
}

test "on a phone, the notes are clear of the zoom buttons" {
  wide = Cloth { ..coat().cloth, width: 3000 }
  tab = open_on(laid_at(wide, pattern_of([rectangle(500, 500)]), [spot(0, 5000)]))
  tab.resize(430, 800)
  (grain, length) = notes(tab)
  for button in tab.bounding_boxes(css(".mat button")) {
    expect not button.overlaps(grain) and not button.overlaps(length)
  }
}
