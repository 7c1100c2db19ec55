import test_tabs { css, role }
import ../bench { enter, figure, laid_on, open_on, verdicts, waistcoat }
import ../rules/helpers { at, laid_at, rectangle, seam, spot, wool }
import ../rules/piece { Piece }

with test_tabs

// The right front is 2 cm too far along, and 1 cm too far from the fold.
fn askew() -> Layout {
  laid_at(waistcoat().cloth, waistcoat().pattern, [spot(0, 10), spot(280, 40), spot(-290, 60)])
}

test "a matched seam has a dot at each of its points, on both sides" {
  tab = open_on(waistcoat())
  expect tab.texts(css(".seam-card > span")) == ["1", "Back to Front", "Matched"]
  expect tab.texts(css(".dot")) == ["1", "1", "1", "1"]
  for place in ["60px -200px", "60px -280px", "60px 200px", "60px 280px"] {
    expect tab.count(css(".dot[style*='{place}']")) == 1
  }
}

test "a seam that doesn't match is flagged on the table, on its card and in the figures" {
  tab = open_on(askew())
  expect tab.texts(css(".flagged .verdict")) == ["Off by 2 cm along and 1 cm across"]
  expect tab.texts(css(".flagged .dot")) == ["1!", "1!", "1!", "1!"]
  expect figure(tab, "seam-count") == ["0 of 1", "1 flagged"]
}

test "a flagged seam's swatch is cut from the side that's off" {
  tab = open_on(askew())
  expect tab.attribute(css(".swatch path:nth-child(1)"), "transform") == "translate(200 -60)"
  expect tab.attribute(css(".swatch path:nth-child(2)"), "transform") == "translate(290 -80)"
}

test "where both sides are off, the card and its swatch give the worse" {
  spots = [spot(0, 10), spot(280, 50), spot(-280, 80)]
  tab = open_on(laid_at(waistcoat().cloth, waistcoat().pattern, spots))
  expect verdicts(tab) == ["Off by 4 cm along"]
  expect tab.attribute(css(".swatch path:nth-child(2)"), "transform") == "translate(280 -100)"
}

test "selecting a piece shows its thread, and every stripe that its point could be on" {
  tab = open_on(waistcoat())
  expect tab.count(css(".thread")) == 0 and tab.count(css(".guide")) == 0
  tab.focus(css(".cut[aria-label='Front, left']"))
  expect tab.attribute(css(".thread"), "d") == "M60,-200L60,-280"
  expect (tab.attribute(css(".guide.cross"), "d") else "").starts_with("M60,-500V500M160,-500V500")
  expect (tab.attribute(css(".guide.long"), "d") else "").contains("M0,-200H2250M0,-280H2250")
}

test "copies that are sewn edge to edge only match if the piece is whole repeats wide" {
  panels = Piece { ..rectangle(450, 900), copies: 3 }
  edges = seam(1, at(450, 0), 1, at(0, 0))
  tab = open_on(laid_on(wool(along: 160, across: 140), [panels], allowance: 15, seams: [edges]))
  expect tab.texts(css(".flagged .verdict")) == ["Off by 6 cm across"]
  tab.click(role(:tab, "Pieces"))
  enter(tab, "Width", "42")
  tab.click("Cutting table")
  expect verdicts(tab) == ["Matched"]
}
