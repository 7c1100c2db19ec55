import test_tabs { BrowserTab, css, open_tab, wait }
import ./bench { enter }

with test_tabs

// The quick search lays the sample out loosely on this cloth, so the long one has something to
// find.
fn open_after_edit() -> BrowserTab {
  tab = open_tab("/")
  tab.click("Order")
  enter(tab, "Usable width", "140")
  tab
}

fn layout_metres(tab: BrowserTab) -> F64 {
  tab.texts(css(".sums dd"))[0].replace(" m", "").to_float() else panic("it's a length")
}

test "a long search follows an edit, and Undo takes back both" {
  set_time_limit(120s)
  tab = open_after_edit()
  quick = layout_metres(tab)
  wait(1s)
  expect layout_metres(tab) < quick
  tab.click("Undo")
  expect tab.value("Usable width") == "150" and tab.is_disabled("Undo")
}

test "a long search is dropped if its edit has been undone" {
  set_time_limit(120s)
  tab = open_after_edit()
  tab.click("Undo")
  wait(1s)
  expect tab.value("Usable width") == "150" and layout_metres(tab) == 2.526
}
