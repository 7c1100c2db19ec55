// Pieces lie wherever there's room for them and their allowances.
import test_tabs { BrowserTab, css }
import ./bench { cut_middle, enter, figure, open_on, pull, stitching_of }
import ./rules/helpers { costume_of, laid_at, rectangle, spot, wool }
import ./rules/piece { Piece }
import ./rules/search

with test_tabs

// There are 10 costumes, on a repeat of 2 cm along.
fn open_priced(pieces: [Piece]) -> BrowserTab {
  tab = open_on(search.lay_out(wool(along: 20, across: 100), costume_of(pieces)))
  enter(tab, "Price a metre", "68")
  tab
}

fn order(tab: BrowserTab) -> Text { figure(tab, "to-buy")[0] }

test "a pair that just fits lies side by side, also after a reload" {
  set_time_limit(120s)
  tab = open_priced([rectangle(716, 1000, cutting: :pair)])
  expect order(tab) == "10.5 m" and tab.has_text(css("#to-buy"), "714.00")
  tab.reload()
  expect order(tab) == "10.5 m"
  tab.click("Pieces")
  for (width, length) in [("72", "10.5 m"), ("72.1", "20.7 m")] {
    enter(tab, "Width", width)
    expect order(tab) == length
  }
}

test "three panels that just fit lie in one row" {
  set_time_limit(120s)
  tab = open_priced([Piece { ..rectangle(465, 1000), copies: 3 }])
  expect order(tab) == "10.5 m"
  tab.click("Pieces")
  for (width, length) in [("47", "10.5 m"), ("47.1", "20.7 m")] {
    enter(tab, "Width", width)
    expect order(tab) == length
  }
}

test "a piece can be dragged into a gap that it just fits, beside one that's pinned" {
  pattern = costume_of([rectangle(716, 1000, cutting: :pair)])
  tab = open_on(laid_at(wool(along: 20, across: 100), pattern, [spot(-735, 15), spot(0, 1045)]))
  tab.press_in(css(".cut[aria-label='Panel, left']"), "p")
  pull(tab, "#table", cut_middle(tab, "Panel, right"), (515, -355))
  tab.pointer_up()
  expect stitching_of(tab, "Panel, right") == "M15,-727 15,-11 1015,-11 1015,-727Z"
  expect order(tab) == "10.5 m"
}
