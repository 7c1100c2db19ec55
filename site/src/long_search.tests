import test_tabs { BrowserTab, css, open_tab, role, wait }
import ./bench { enter, laid_on, open_chorus, pull }
import ./rules/helpers { chorus_of, entry, rectangle, spot, wool }
import ./rules/moves
import ./rules/samples

with test_tabs

// The quick search lays the sample out loosely on this cloth, so the long one has something to
// find.
fn open_after_edit() -> BrowserTab {
  tab = open_tab("/")
  tab.click("Order")
  enter(tab, "Usable width", "140")
  tab
}

fn layout_metres(tab: BrowserTab) -> F64 {
  tab.texts(css(".sums dd"))[0].replace(" m", "").to_float() else panic("it's a length")
}

test "a long search follows an edit, and Undo takes back both" {
  set_time_limit(120s)
  tab = open_after_edit()
  quick = layout_metres(tab)
  wait(1s)
  expect layout_metres(tab) < quick
  tab.click("Undo")
  expect tab.value("Usable width") == "150" and tab.is_disabled("Undo")
}

test "a long search is dropped if its edit has been undone" {
  set_time_limit(120s)
  tab = open_after_edit()
  tab.click("Undo")
  wait(1s)
  expect tab.value("Usable width") == "150" and layout_metres(tab) == 2.526
}

// Two sizes of the gown that are just alike, so the same search finds the same for each.
fn open_twins_after_edit() -> BrowserTab {
  gown = samples.womens_chorus().chorus.size(1).layout
  tab = open_chorus(chorus_of(gown, [entry("First", 1), entry("Second", 1)]))
  enter(tab, "Usable width", "140")
  tab
}

fn layouts_metres(tab: BrowserTab) -> List<F64> {
  tab.click("Order")
  lengths = tab.texts(css(".size-sums tbody td:nth-last-child(4)"))
  tab.click("Cutting table")
  lengths.map(it => it.replace(" m", "").to_float() else panic("it's a length"))
}

test "a size that isn't shown gets the same long search, even if a piece is renamed meanwhile" {
  set_time_limit(120s)
  tab = open_twins_after_edit()
  quick = layouts_metres(tab)
  tab.click(role(:tab, "Pieces"))
  wait(405ms)
  enter(tab, "Name", "Stomacher")
  wait(1s)
  found = layouts_metres(tab)
  expect found.size == 2 and found[0] == found[1] and found[0] < quick[0]
}

test "a move in one size doesn't stop another's search, and nor does undoing it" {
  set_time_limit(120s)
  tab = open_twins_after_edit()
  quick = layouts_metres(tab)
  tab.press_in(css(".cut[aria-label=Pocket]"), "p")
  wait(1s)
  found = layouts_metres(tab)
  expect found[0] == quick[0] and found[1] < quick[1]
  tab.click("Undo")
  wait(1s)
  expect layouts_metres(tab) == [found[1], found[1]]
}

test "a shorter layout goes to the size that it was asked for, while another is being dragged" {
  panel = laid_on(wool(along: 160, across: 100), [rectangle(1000, 500)], allowance: 0)
  var loose = chorus_of(panel, [entry("First", 1), entry("Second", 1)])
  for id in 1..=2 {
    far = moves.put_down(loose.size(id).layout, 0, spot(-500, 900))
    loose.place(id, moves.with_pins(far, _ => false).placed)
  }

  tab = open_chorus(loose)
  tab.click("Find a shorter layout")
  bench.show(tab, "Second")
  pull(tab, "#table", (1000, 0), (1200, 0))
  wait(1s)
  tab.pointer_up()
  expect tab.is_visible("First: The layout is 90 cm shorter.") and layouts_metres(tab) == [0.5, 1.6]
}

test "another tab may remove the size that's shown here, and waiting for its search" {
  panel = laid_on(wool(along: 160, across: 100), [rectangle(1000, 500)], allowance: 0)
  tab = open_chorus(chorus_of(panel, [entry("First", 1), entry("Second", 1, 100, 150)]))
  other = open_tab("/")
  enter(tab, "Usable width", "140")
  other.click("Remove this size")
  wait(1s)
  expect tab.value("Size's name") == "Second" and layouts_metres(tab) == [0.75]
}
