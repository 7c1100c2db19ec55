// What the page says of a seam that holds only one side of a piece.
import test_tabs { BrowserTab, css, open_tab, role, wait }
import ./bench { coat_pieces, enter, figure, laid_on, open_on, pick, side_seam, to_buy, verdicts }
import ./rules/drafting
import ./rules/helpers { at, laid_at, rectangle, seam, spot, wool }
import ./rules/pattern { Seam }
import ./rules/piece { Cutting, Piece }

with test_tabs

const mirror_image = "One side is the mirror image"
const right_front = "The right side of Front isn't paired with Back."

fn open_seams(pieces: [Piece] = coat_pieces(), seams: [Seam] = []) -> BrowserTab {
  drawn = laid_on(wool(along: 160, across: 100), pieces, allowance: 0, seams: seams)
  tab = open_on(drawn, costumes: 24)
  tab.click(role(:tab, "Seams"))
  tab
}

// Pairs two points on their cross stripes, and waits for the longer search.
fn pair(
  tab: BrowserTab,
  first: (Str, Int, Int),
  second: (Str, Int, Int),
  is_mirrored: Bool = false,
) {
  for (piece, across, along) in [first, second] { pick(tab, piece, across, along) }
  tab.type("Match", "Cross stripes only")
  if tab.is_checked(mirror_image) != is_mirrored { tab.click(mirror_image) }
  wait(2s)
}

fn names(tab: BrowserTab) -> List<Text> { tab.texts(css(".seam-card .names")) }
fn reminders(tab: BrowserTab) -> List<Text> { tab.texts(css("main > .reminders li")) }
fn sheet_reminders(tab: BrowserTab) -> List<Text> { tab.texts(css(".sheet .reminders li")) }

fn back_and_yoke() -> List<Piece> {
  [coat_pieces()[0], Piece { ..rectangle(200, 300, cutting: :on_fold), name: "Yoke" }]
}

test "a whole back that's paired with the fronts holds only the left one" {
  tab = open_seams()
  pair(tab, ("Back", 570, 300), ("Front", 0, 300))
  expect tab.texts(css(".panel h2")) == ["1. Back to Front (left only)"]
  expect tab.texts(css("#verdict strong")) == ["Matched."]
  for step in ["Seams", "Cutting table", "Order", "reload"] {
    if step == "reload" { tab.reload() } else { tab.click(role(:tab, step)) }
    expect names(tab) == ["Back to Front (left only)"] and verdicts(tab) == ["Matched"]
    expect to_buy(tab) == "34.8 m"
    expect figure(tab, "seam-count") == ["1 of 1", "none flagged"]
    expect reminders(tab) == [right_front]
  }
}

test "the sheet has the reminder above its sums, and prints it once" {
  coat = laid_on(wool(along: 160, across: 100), coat_pieces(), allowance: 0, seams: [side_seam()])
  tab = open_on(coat)
  tab.click("Order")
  expect sheet_reminders(tab) == [right_front]
  tab.set_printing(true)
  expect sheet_reminders(tab) == [right_front] and reminders(tab) == []
  expect tab.bounding_box(css(".sheet .reminders")).y < tab.bounding_box(css(".sums")).y
}

test "a second seam, to the mirror image, holds the right one" {
  tab = open_seams(seams: [side_seam()])
  pair(tab, ("Back", 0, 300), ("Front", 0, 300), is_mirrored: true)
  expect names(tab) == ["Back to Front (left only)", "Back to Front (right only)"]
  expect verdicts(tab) == ["Matched", "Matched"] and to_buy(tab) == "38.6 m"
  expect reminders(tab) == []
  tab.click(css(".seam-card", showing: "(left only)"))
  tab.click("Unpair")
  expect reminders(tab) == ["The left side of Front isn't paired with Back."]
  tab.click("Undo")
  expect reminders(tab) == []
}

test "the side follows the piece that has two, however many seams and copies there are" {
  var pieces = coat_pieces()
  pieces[1].copies = 2
  tab = open_seams(pieces: pieces)
  for down in [300, 500] { pair(tab, ("Front", 0, down), ("Back", 570, down)) }
  expect names(tab) == ["Front (left only) to Back", "Front (left only) to Back"]
  expect reminders(tab) == [right_front]
}

test "a point that's in from the edge holds one side too, and past 2 mm has no reminder" {
  tab = open_seams(seams: [side_seam()])
  tab.click(css(".seam-card"))
  for (inset, count) in [("0.2", 1), ("0.3", 0)] {
    enter(tab, css("[aria-label='Second point'] input[aria-label='From the left']"), inset)
    expect names(tab) == ["Back to Front (left only)"]
    expect reminders(tab) == List.filled(count, Text(right_front))
  }
}

test "a point on the fold belongs to both halves, and one on the outer edge doesn't" {
  tab = open_seams(pieces: back_and_yoke())
  pair(tab, ("Back", 285, 0), ("Yoke", 0, 0))
  expect names(tab) == ["Back to Yoke"] and reminders(tab) == []
  pair(tab, ("Back", 570, 100), ("Yoke", 200, 100))
  expect names(tab) == ["Back to Yoke", "Back to Yoke (left only)"]
  expect reminders(tab) == ["The right side of Yoke isn't paired with Back."]
}

test "a point a millimetre from the fold is on one half" {
  tab = open_seams(pieces: back_and_yoke(), seams: [seam(1, at(285, 0), 2, at(1, 150))])
  expect names(tab) == ["Back to Yoke (left only)"]
}

test "a seam between two pairs, or two pieces that are cut as drawn, keeps its name" {
  (piece, cutting) = each(("Back", "Left and right"), ("Front", "Just as drawn"))
  coat = laid_on(wool(along: 160, across: 100), coat_pieces(), allowance: 0, seams: [side_seam()])
  tab = open_on(coat)
  tab.click(role(:tab, "Pieces"))
  tab.click(role(:button, piece))
  tab.type("Cut", cutting)
  tab.click("Cutting table")
  expect names(tab) == ["Back to Front"] and reminders(tab) == []
}

test "a flagged seam says which side it holds too" {
  laid =
    laid_on(wool(along: 160, across: 100), coat_pieces()[..2], allowance: 0, seams: [side_seam()])
  tab = open_on(laid_at(laid.cloth, laid.pattern, [spot(-750, 0), spot(0, 40), spot(0, 800)]))
  expect names(tab) == ["Back to Front (left only)"] and verdicts(tab) == ["Off by 4 cm along"]
  expect reminders(tab) == [right_front]
}

test "of the sample gown's seams, only the pocket's is one-sided" {
  tab = open_tab("/")
  expect names(tab) == [
    "Bodice front to Skirt front", "Bodice front to Bodice back", "Bodice back, left to right",
    "Bodice front to Sleeve", "Skirt front to Skirt side", "Skirt side to Skirt back",
    "Pocket to Skirt side (left only)",
  ]

  expect figure(tab, "seam-count")[0] == "7 of 7" and to_buy(tab) == "65.5 m"
  expect reminders(tab) == []
}

test "the reminder stays while a piece is too wide for there to be an order" {
  coat = laid_on(wool(along: 160, across: 100), coat_pieces(), allowance: 0, seams: [side_seam()])
  tab = open_on(coat)
  enter(tab, "Usable width", "50")
  expect tab.count(css("#to-buy")) == 0 and reminders(tab) == [right_front]
}

test "as many reminders as there can be leave the table in sight, and are all printed" {
  set_time_limit(120s)
  pieces = List.filled_by(16, i => {
    Piece { ..rectangle(100, 100, cutting: if i < 6 { :single } else { :pair }), name: "Panel {i}" }
  })

  seams =
    List.filled_by(drafting.max_seams, i => seam(1 + i % 6, at(100, 50), 7 + i / 6, at(0, 50)))
  tab = open_on(laid_on(wool(along: 160, across: 100), pieces, allowance: 0, seams: seams))
  for (width, height) in [(375, 750), (1280, 800)] {
    tab.resize(width, height)
    table = tab.bounding_box(css("#table"))
    expect table.y + table.height <= F64(height) and not tab.overflows_horizontally(css("html"))
  }

  expect reminders(tab).size == 60 and tab.is_visible("60 reminders")
  tab.click("Order")
  tab.set_printing(true)
  lines = tab.bounding_boxes(css(".sheet .reminders li"))
  sums = tab.bounding_box(css(".sums"))
  expect lines.size == 60 and lines.all(it => it.y + it.height <= sums.y)
}

// A point halfway down one of four pieces that are 20 cm wide, and up to 3 mm in from an edge.
type PieceNumber = Int where 1 <= it <= 4
type Inset = Int where 0 <= it <= 3
type End { piece: PieceNumber, inset: Inset, is_right_edge: Bool }
type Pairing { first: End, second: End, is_mirrored: Bool }

fn End.across(self) -> Int {
  if @is_right_edge { 200 - @inset } else { @inset }
}

// The slow and plain way, which tries every two pieces.
fn reminders_due(pieces: [Piece], pairings: [Pairing]) -> List<Text> {
  var due = List<Text>()
  for i, single in pieces {
    for j, other in pieces {
      if single.cutting != :single or other.cutting == :single { continue }
      var held = Set<Bool>(), has_edge = false
      for it in pairings {
        for (from, to) in [(it.first, it.second), (it.second, it.first)] {
          if from.piece != i + 1 or to.piece != j + 1 { continue }
          if other.cutting == :on_fold and to.across() == 0 { continue }
          held.add(it.is_mirrored)
          has_edge = has_edge or to.inset <= 2
        }
      }

      if held.size != 1 or not has_edge { continue }
      side = if held.has(true) { "left" } else { "right" }
      due.push("The {side} side of {other.name} isn't paired with {single.name}.")
    }
  }

  due.sorted()
}

test "for any pieces and seams, the figures and the sheet have just the reminders that are due" (
  cuttings: (Cutting, Cutting),
  pairings: [Pairing; 10],
) {
  set_time_limit(120s)

  // Two of them have one name, and are still two pieces.
  pieces = [
    Piece { ..rectangle(200, 300), name: "Back" },
    Piece { ..rectangle(200, 300, cutting: :pair), name: "Front", copies: 2 },
    Piece { ..rectangle(200, 300, cutting: cuttings.0), name: "Panel" },
    Piece { ..rectangle(200, 300, cutting: cuttings.1), name: "Panel" },
  ]

  seams = pairings.map(it => Seam {
    ..seam(
      it.first.piece,
      at(it.first.across(), 150),
      it.second.piece,
      at(it.second.across(), 150),
    ),
    joins_opposites: it.is_mirrored,
  })

  tab = open_on(laid_on(wool(along: 160, across: 100), pieces, allowance: 0, seams: seams))
  tab.click("Order")
  expect reminders(tab).sorted() == reminders_due(pieces, pairings)
  expect sheet_reminders(tab) == reminders(tab)
}
