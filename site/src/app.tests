import test_tabs { css, open_tab, role, wait }
import ./bench {
  coat_pieces, enter, figure, laid_on, open_chorus, open_on, open_yoke, pick, side_seam, verdicts,
  waistcoat,
}
import ./rules/cloth { Cloth }
import ./rules/drafting
import ./rules/geometry
import ./rules/helpers { at, chorus_of, entry, pattern_of, plaid, seam, wool }
import ./rules/pattern { Pattern, Seam }
import ./rules/piece { Corner, Piece }
import ./rules/search

with test_tabs

test "the first visit shows a sample costume, laid out and costed" {
  tab = open_tab("/")
  expect tab.count(css(".cut")) == 11
  expect tab.texts(css("#per-costume dd")) == ["2.72 m", "17 repeats, before shrinking"]

  // That's 24 × 2.72 m, and one more repeat of 16 cm, rounded up, at 68.00 a metre.
  expect tab.texts(css("#to-buy dd")) == ["65.5 m", "for 24 costumes, costing 4,454.00"]
}

test "the example in README.md gives the figures that it says" {
  set_time_limit(120s)
  tab = open_tab("/")
  tab.click("New")
  tab.click("Blank, on this cloth")
  for (field, text) in [
    ("Usable width", "140"), ("Seam allowance", "1.5"), ("Repeat along", "20"),
    ("Repeat across", "14"), ("Shrinks along", "5"), ("Shrinks across", "2"),
  ] {
    enter(tab, field, text)
  }

  tab.click("One-way cloth")
  for name in ["Front", "Back"] {
    tab.click("Add a rectangle")
    for (field, text) in [("Name", name), ("Width", "50"), ("Length", "65")] {
      enter(tab, field, text)
    }
  }

  tab.click(role(:tab, "Seams"))
  pick(tab, "Front", 500, 650)
  pick(tab, "Back", 0, 650)
  tab.type("Match", "Cross stripes only")
  enter(tab, "Costumes", "10")
  enter(tab, "Price a metre", "68")
  tab.click("Cutting table")
  wait(1s)
  expect verdicts(tab) == ["Matched"] and tab.count(css(".cut")) == 4
  expect figure(tab, "to-buy") == ["16.2 m", "for 10 costumes, costing 1,101.60"]
  expect figure(tab, "per-costume") == ["1.60 m", "8 repeats, before shrinking"]
  expect figure(tab, "matching-cost") == ["+0.17 m", "each, about 1.70 m in all"]
  expect figure(tab, "seam-count") == ["1 of 1", "none flagged"]
  tab.click("Order")
  expect tab.texts(css(".sums dd"))
    == ["1.36 m", "1.52 m", "1.60 m", "16.00 m", "16.20 m", "16.2 m", "1,101.60"]
}

test "every screen fits a phone" {
  tab = open_tab("/")
  tab.resize(375, 750)
  for screen in ["Cutting table", "Pieces", "Seams", "Order"] {
    tab.click(role(:tab, screen))
    expect not tab.overflows_horizontally(css("html"))
  }
}

test "six flagged sizes with long names, and a reminder, leave the table in sight" {
  set_time_limit(120s)
  unjoined = Seam { ..seam(1, at(0, 0), 1, at(0, 0)), joins_opposites: true }
  entries = List.filled_by(6, i => entry("{"Mezzo".repeat(20)} {i}", 80, 100 + i, 100))
  seams = [side_seam(), unjoined]
  coat = laid_on(wool(along: 160, across: 100), coat_pieces(), allowance: 0, seams: seams)
  tab = open_chorus(chorus_of(coat, entries))
  wait(1s)
  for (field, typed) in [
    ("Price a metre", "68"),
    ("Cloth in stock", "123.45"),
    ("Cloth in stock", "1000"),
    ("Usable width", "50"),
  ] {
    enter(tab, field, typed)
    for (width, height) in [(375, 750), (1280, 800)] {
      tab.resize(width, height)
      for screen in ["Pieces", "Seams", "Order", "Cutting table"] {
        tab.click(role(:tab, screen))
        expect not tab.overflows_horizontally(css("html"))
      }

      table = tab.bounding_box(css("#table"))
      top = tab.bounding_box(css(".masthead")).y
      expect table.y - top + table.height <= F64(height)
    }
  }
}

test "long names don't push the sums off the paper" {
  coat = laid_on(wool(along: 160, across: 100), coat_pieces(), allowance: 0)
  tab = open_chorus(chorus_of(coat, [entry("Mezzo".repeat(20), 80)]))
  tab.click("Order")
  tab.set_printing(true)
  tab.resize(720, 1000)
  cells = tab.bounding_boxes(css(".size-sums tbody tr:has(td + td) > *"))
  expect cells.size == 7 and cells.all(it => it.x + it.width <= 720.0)
}

test "random clicks, keys and reloads never panic with several sizes" {
  set_time_limit(120s)
  open_yoke().run_random_steps(80)
}

test "random clicks, keys and reloads never panic" {
  set_time_limit(120s)
  open_on(waistcoat()).run_random_steps(80)
}

test "the largest costume that's allowed can be laid out and dragged" {
  set_time_limit(120s)
  tab = open_on(search.lay_out(Cloth { ..plaid(), width: 1500 }, largest_pattern()))
  enter(tab, "Repeat along", "12")
  tab.focus(css(".cut[aria-label='Panel 1, left']:nth-of-type(1)"))
  tab.press("right")
  expect tab.count(css(".cut")) == drafting.max_cuts and tab.count(css(".pin")) == 1
  expect tab.count(css(".seam-card")) == drafting.max_seams
}

// It has as many pieces, cuts, corners and seams as the limits allow.
fn largest_pattern() -> Pattern {
  pieces = List.filled_by(drafting.max_pieces, i => {
    corners = List.filled_by(piece.max_corners, step => {
      angle = F64(step * 6).to_radians()
      across = geometry.rounded(F64(100 + 8 * i) * (1.0 + angle.cos()))
      Corner {
        at: at(across, geometry.rounded(400.0 * (1.0 + angle.sin()))),
        is_curved: step % 2 == 0,
      }
    })

    Piece { name: "Panel", corners, copies: if i < 16 { 2 } else { 1 } }
  })

  seams = List.filled_by(
    drafting.max_seams,
    i => seam(1 + i % 24, at(100, 300 + i), 1 + (i + 1) % 24, at(100, 400)),
  )
  pattern_of(pieces, allowance: 10, seams: seams)
}
