// Seams that the cloth's width keeps from matching.
import test_tabs { BrowserTab, css, wait }
import ./bench { cut_middle, laid_on, open_on, pull, to_buy, verdicts }
import ./rules/helpers { at, named, rectangle, seam, wool }
import ./rules/pattern { Seam }

with test_tabs

// The skirt can only move 7 cm across the cloth, which is half a repeat.
fn open_gown(seams: [Seam]) -> BrowserTab {
  pieces = [
    named("Bodice", rectangle(200, 400, cutting: :on_fold)),
    named("Skirt", rectangle(1400, 900)),
    named("Pocket", rectangle(150, 150)),
  ]

  open_on(laid_on(wool(along: 160, across: 140), pieces, allowance: 15, seams: seams))
}

fn open_with_skirt_out_of_reach() -> BrowserTab {
  open_gown([seam(1, at(0, 400), 2, at(630, 0)), seam(3, at(0, 0), 2, at(300, 300))])
}

// Each verdict, without its distance.
fn brief_verdicts(tab: BrowserTab) -> List<Text> {
  verdicts(tab).map(it => {
    if it.starts_with("Off by") and not it.contains("along") { "Off across" } else { it }
  })
}

test "a seam that a wide piece can't reach gives way to a later one" {
  set_time_limit(120s)
  tab = open_with_skirt_out_of_reach()
  expect brief_verdicts(tab) == ["Off across", "Matched"]
  expect to_buy(tab) == "16.2 m"
  tab.click("Find a shorter layout")
  wait(1s)
  expect brief_verdicts(tab) == ["Off across", "Matched"]
}

test "the later seam still matches after either of its pieces is moved" {
  set_time_limit(120s)
  tab = open_with_skirt_out_of_reach()
  for cut in ["Pocket", "Skirt"] {
    for distance in [70, -110] {
      (x, y) = cut_middle(tab, cut)
      pull(tab, "#table", (x, y), (x + 50, y + distance))
      tab.pointer_up()
      expect tab.count(css(".pin")) == 1 and brief_verdicts(tab) == ["Off across", "Matched"]
    }

    for key in ["up", "shift+down", "right"] {
      tab.press_in(css(".cut[aria-label={cut}]"), key)
      expect brief_verdicts(tab) == ["Off across", "Matched"]
    }

    tab.click("Unpin all")
  }
}

test "of two seams that the width keeps from both matching, the earlier does" {
  set_time_limit(120s)
  tab = open_gown([seam(3, at(0, 0), 2, at(210, 300)), seam(1, at(0, 400), 3, at(0, 0))])
  expect brief_verdicts(tab) == ["Matched", "Off across"]
  tab.click(css(".verdict", text: verdicts(tab)[1]))
  tab.click("Match this first")
  expect tab.texts(css("[aria-label='This seam'] h2")) == ["1. Bodice to Pocket"]
  expect brief_verdicts(tab) == ["Matched", "Off across"]
}
