// What the page tests share: a small project whose figures can be worked out by hand.
import json
import test_tabs { BrowserTab, css, open_blank_tab }
import ./rules/helpers { at, laid_at, pattern_of, plaid, rectangle, seam, spot }
import ./rules/layout { Layout }
import ./rules/piece { Piece }
import ./rules/project { Project }

// The cloth is 100 cm wide, with a repeat of 10 cm along and 8 cm across, and 1 cm of allowance.
// The back is on the fold. Its side seam, 5 cm down, meets each front 2 cm down.
pub fn waistcoat() -> Layout {
  back = Piece { ..rectangle(200, 400, cutting: :on_fold), name: "Back" }
  front = Piece { ..rectangle(150, 300, cutting: :pair), name: "Front" }
  pattern = pattern_of([back, front], seams: [seam(1, at(200, 50), 2, at(0, 20))])
  laid_at(plaid(), pattern, [spot(0, 10), spot(280, 40), spot(-280, 40)])
}

// Opens the page on ten costumes of this layout.
pub fn open_on(layout: Layout) -> BrowserTab {
  tab = open_blank_tab()
  tab.store(:local, "project", json.encode(Project { title: "Test", layout, costumes: 10 }))
  tab.visit("/")
  tab
}

pub fn enter(tab: BrowserTab, field: Str, text: Str) {
  tab.type(field, text)
  tab.press("enter")
}

pub fn figure(tab: BrowserTab, id: Str) -> List<Text> { tab.texts(css("#{id} dd")) }

pub fn stitching_of(tab: BrowserTab, cut: Str) -> Text {
  tab.attribute(css(".cut[aria-label='{cut}'] .stitching"), "d") else panic("a path has a d")
}

// Presses at one point of a drawing and pulls to another, without letting go.
pub fn pull(tab: BrowserTab, drawing: Str, from: (Int, Int), to: (Int, Int)) {
  tab.point_at(css(drawing), F64(from.0), F64(from.1))
  tab.pointer_down()
  tab.point_at(css(drawing), F64(to.0), F64(to.1))
}
