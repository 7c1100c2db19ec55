// Pieces lie wherever there's room for them and their allowances.
import test_tabs { BrowserTab, css, role, wait }
import ./bench {
  add_size, cut_middle, cut_span, enter, figure, laid_on, open_on, pull, show, stitching_of, to_buy,
}
import ./rules/helpers { laid_at, named, pattern_of, polygon, rectangle, spot, wool }
import ./rules/piece { Cutting, Piece }

with test_tabs

// There are 10 costumes, on a repeat of 2 cm along.
fn open_priced(pieces: [Piece]) -> BrowserTab {
  tab = open_on(laid_on(wool(along: 20, across: 100), pieces, allowance: 15))
  enter(tab, "Price a metre", "68")
  tab
}

test "a pair that just fits lies side by side, also after a reload" {
  set_time_limit(120s)
  tab = open_priced([rectangle(716, 1000, cutting: :pair)])
  expect to_buy(tab) == "10.5 m" and tab.has_text(css("#to-buy"), "714.00")
  tab.reload()
  expect to_buy(tab) == "10.5 m"
  tab.click("Pieces")
  for (width, length) in [("72", "10.5 m"), ("72.1", "20.7 m")] {
    enter(tab, "Width", width)
    expect to_buy(tab) == length
  }
}

test "three panels that just fit lie in one row" {
  set_time_limit(120s)
  tab = open_priced([Piece { ..rectangle(465, 1000), copies: 3 }])
  expect to_buy(tab) == "10.5 m"
  tab.click("Pieces")
  for (width, length) in [("47", "10.5 m"), ("47.1", "20.7 m")] {
    enter(tab, "Width", width)
    expect to_buy(tab) == length
  }
}

test "a piece can be dragged into a gap that it just fits, beside one that's pinned" {
  pattern = pattern_of([rectangle(716, 1000, cutting: :pair)], allowance: 15)
  tab = open_on(laid_at(wool(along: 20, across: 100), pattern, [spot(-735, 15), spot(0, 1045)]))
  tab.press_in(css(".cut[aria-label='Panel, left']"), "p")
  pull(tab, "#table", cut_middle(tab, "Panel, right"), (515, -355))
  tab.pointer_up()
  expect stitching_of(tab, "Panel, right") == "M15,-727 15,-11 1015,-11 1015,-727Z"
  expect to_buy(tab) == "10.5 m"
}

// It's 140 cm each way, with a hole 40 cm square if it's on the fold, or else a hollow in its side.
fn cape(cutting: Cutting) -> Piece {
  (width, depth) = if cutting == :on_fold { (700, 200) } else { (1400, 400) }
  points = [
    (0, 0),
    (width, 0),
    (width, 1400),
    (0, 1400),
    (0, 900),
    (depth, 900),
    (depth, 500),
    (0, 500),
  ]
  named("Cape", polygon(points, cutting: cutting))
}

fn pocket(side: Int) -> Piece { named("Pocket", rectangle(side, side)) }

fn open_with_pocket_past_cape() -> BrowserTab {
  pattern = pattern_of([cape(:on_fold), pocket(150)], allowance: 15)
  open_on(laid_at(wool(along: 20, across: 100), pattern, [spot(0, 15), spot(-735, 1445)]))
}

test "a pocket stays where it's dropped in a cape's hole, also after a reload" {
  set_time_limit(120s)
  tab = open_with_pocket_past_cape()
  enter(tab, "Price a metre", "68")
  expect to_buy(tab) == "16.3 m"
  pull(tab, "#table", cut_middle(tab, "Pocket"), (715, 0))
  tab.pointer_up()
  for _ in 0..2 {
    expect cut_middle(tab, "Pocket") == (715, 0) and stitching_of(tab, "Cape").starts_with("M15,0")
    expect to_buy(tab) == "14.5 m" and tab.has_text(css("#to-buy"), "986.00")
    tab.reload()
  }
}

test "a shorter layout puts the pocket in the hole" {
  tab = open_with_pocket_past_cape()
  tab.click("Find a shorter layout")
  wait(1s)
  expect to_buy(tab) == "14.5 m"
}

test "a pocket is laid in a hole or a hollow, if there's room for it and both allowances" {
  set_time_limit(120s)
  (cutting, side, length) = each(
    (Cutting.on_fold, 340, "14.5 m"),
    (Cutting.on_fold, 350, "18.3 m"),
    (Cutting.single, 150, "14.5 m"),
  )
  expect to_buy(open_priced([cape(cutting), pocket(side)])) == length
}

test "a cape's tag is on the cape, and not on the pocket in its hole" {
  pattern = pattern_of([cape(:on_fold), pocket(150)], allowance: 15)
  tab = open_on(laid_at(wool(along: 160, across: 140), pattern, [spot(0, 15), spot(-75, 640)]))
  places = ["Cape →", "Pocket →"].map(it => tab.attribute(css(".tag", text: it), "style") else "")
  expect places[0].contains("translate: 265px") and places[1].contains("translate: 715px")
}

fn is_pocket_in_hole(tab: BrowserTab) -> Bool {
  (cape_start, cape_end) = cut_span(tab, "Cape")
  cape_start < cut_middle(tab, "Pocket").0 < cape_end
}

test "a pocket lies in the hole in each size, unless it doesn't get smaller with the cape" {
  set_time_limit(120s)
  tab = open_priced([cape(:on_fold), pocket(330)])
  add_size(tab, "Small", 5, 90, 90)
  wait(1s)
  for size in ["As drawn", "Small"] {
    show(tab, size)
    expect is_pocket_in_hole(tab)
  }

  expect figure(tab, "per-costume")[1] == "65 repeats, before shrinking" and to_buy(tab) == "21 m"
  tab.click(role(:tab, "Pieces"))
  tab.click("Pocket")
  tab.click("Same in every size")
  wait(1s)
  tab.click("Cutting table")
  expect not is_pocket_in_hole(tab)
  expect figure(tab, "per-costume")[1] == "83 repeats, before shrinking" and to_buy(tab) == "22.8 m"
}
