// What the page tests share: small costumes whose figures can be worked out by hand, and ways to
// work the page and read it.
import json
import test_tabs { BrowserTab, css, open_blank_tab, open_tab }
import ./rules/chorus { Chorus }
import ./rules/cloth { Cloth }
import ./rules/helpers {
  at, chorus_of, entry, laid_at, pattern_of, plaid, rectangle, seam, spot, wool,
}
import ./rules/layout { Layout }
import ./rules/pattern { Allowance, Seam }
import ./rules/piece { Piece }
import ./rules/project { Project }
import ./rules/purchase { Costumes }
import ./rules/search

// The cloth is 100 cm wide, with a repeat of 10 cm along and 8 cm across. The back is on the fold.
// Its side seam, 5 cm down, meets each front 2 cm down.
pub fn waistcoat() -> Layout {
  back = Piece { ..rectangle(200, 400, cutting: :on_fold), name: "Back" }
  front = Piece { ..rectangle(150, 300, cutting: :pair), name: "Front" }
  pattern = pattern_of([back, front], allowance: 10, seams: [seam(1, at(200, 50), 2, at(0, 20))])
  laid_at(plaid(), pattern, [spot(0, 10), spot(280, 40), spot(-280, 40)])
}

// A coat whose back is drawn whole, and so is cut just as drawn.
pub fn coat_pieces() -> List<Piece> {
  [
    Piece { ..rectangle(570, 680), name: "Back" },
    Piece { ..rectangle(470, 680, cutting: :pair), name: "Front" },
    Piece { ..rectangle(400, 600, cutting: :pair), name: "Sleeve" },
  ]
}

// The back's right edge meets the front's left edge, 30 cm down.
pub fn side_seam() -> Seam {
  Seam { ..seam(1, at(570, 300), 2, at(0, 300)), stripes: :cross }
}

// The layout that the page's quick search gives these pieces.
pub fn laid_on(cloth: Cloth, pieces: [Piece], allowance: Allowance, seams: [Seam] = []) -> Layout {
  search.lay_out(cloth, pattern_of(pieces, allowance: allowance, seams: seams))
}

pub fn open_three_sizes() -> BrowserTab {
  entries = [entry("As drawn", 12), entry("Small", 5, 90, 96), entry("Large", 7, 110, 108)]
  panel = laid_on(wool(along: 160, across: 100), [rectangle(1000, 1500)], allowance: 0)
  open_chorus(chorus_of(panel, entries))
}

// A yoke on the fold, whose outer top corner meets its mirror image. That's 4 cm off in Large.
pub fn open_yoke() -> BrowserTab {
  yoke = Piece { ..rectangle(250, 500, cutting: :on_fold), name: "Yoke" }
  corners = Seam { ..seam(1, at(250, 0), 1, at(250, 0)), joins_opposites: true }
  entries = [entry("As drawn", 12), entry("Large", 12, 108, 100)]
  drawn = laid_on(wool(along: 160, across: 100), [yoke], allowance: 0, seams: [corners])
  open_chorus(chorus_of(drawn, entries))
}

pub fn open_on(layout: Layout, costumes: Costumes = 10) -> BrowserTab {
  open_chorus(Chorus(layout, costumes))
}

pub fn open_chorus(chorus: Chorus) -> BrowserTab {
  open_stored(json.encode(Project { title: "Test", chorus }.saved()))
}

// Opens the page in a browser that has kept this text.
pub fn open_stored(text: Str) -> BrowserTab {
  tab = open_blank_tab()
  tab.store(:local, "project", text)
  tab.visit("/")
  tab
}

// Another browser, which has kept nothing.
pub fn open_elsewhere() -> BrowserTab { open_tab("/", browser: "cutter") }

// Presses Save, and gives the file.
pub fn save_file(tab: BrowserTab) -> List<u8> {
  tab.click("Save")
  tab.downloads()[0].body
}

pub fn open_file(tab: BrowserTab, contents: [u8]) {
  tab.add_file("costume.json", "application/json", contents)
  tab.type("Open", "costume.json")
}

pub fn enter(tab: BrowserTab, field: Str, text: Str) {
  tab.type(field, text)
  tab.press("enter")
}

pub fn add_size(tab: BrowserTab, name: Str, costumes: Int, width: Int, length: Int) {
  tab.click("Add a size")
  enter(tab, "Size's name", name)
  enter(tab, "Costumes", "{costumes}")
  enter(tab, "Size's width", "{width}")
  enter(tab, "Size's length", "{length}")
}

pub fn show(tab: BrowserTab, size: Str) { tab.type("Size shown", size) }

// Clicks a point of a piece, on the Seams screen.
pub fn pick(tab: BrowserTab, piece: Str, across: Int, along: Int) {
  tab.point_at("Pick a point on {piece}", F64(across), F64(along))
  tab.pointer_down()
  tab.pointer_up()
}

pub fn figure(tab: BrowserTab, id: Str) -> List<Text> { tab.texts(css("#{id} dd")) }

pub fn to_buy(tab: BrowserTab) -> Text { figure(tab, "to-buy")[0] }
pub fn verdicts(tab: BrowserTab) -> List<Text> { tab.texts(css(".seam-card .verdict")) }

// Goes to the order sheet, and reads the rows of each size's cut list.
pub fn cut_lists(tab: BrowserTab) -> List<List<Text>> {
  tab.click("Order")
  List.filled_by(tab.count(css(".size-sheet")), i => {
    rows = tab.texts(css(".size-sheet:nth-of-type({i + 1}) tbody tr:has(td + td)"))
    expect not rows.is_empty()
    rows
  })
}

pub fn stitching_of(tab: BrowserTab, cut: Str) -> Text {
  tab.attribute(css(".cut[aria-label='{cut}'] .stitching"), "d") else panic("a path has a d")
}

// Where a cut's stitching begins and ends along the table, in millimetres.
pub fn cut_span(tab: BrowserTab, cut: Str) -> (Int, Int) {
  corners = stitching_of(tab, cut).replace("M", "").split(' ').list()
  places = corners.map(it => it.cut(',').0.to_int() else panic("it's a number")).sorted()
  (places[0], places[places.size - 1])
}

// Halfway between a cut's first and third corners, on the table.
pub fn cut_middle(tab: BrowserTab, cut: Str) -> (Int, Int) {
  corners = stitching_of(tab, cut).replace("M", "").replace(",", " ").split(' ').list()
  places = corners[..6].map(it => it.to_int() else panic("it's a number"))
  ((places[0] + places[4]) / 2, (places[1] + places[5]) / 2)
}

pub fn cut_length(tab: BrowserTab, cut: Str) -> Int {
  (from, to) = cut_span(tab, cut)
  to - from
}

// Presses at one point of a drawing and pulls to another, without letting go.
pub fn pull(tab: BrowserTab, drawing: Str, from: (Int, Int), to: (Int, Int)) {
  tab.point_at(css(drawing), F64(from.0), F64(from.1))
  tab.pointer_down()
  tab.point_at(css(drawing), F64(to.0), F64(to.1))
}
