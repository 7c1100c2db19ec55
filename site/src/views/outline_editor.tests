import test_tabs { BrowserTab, css, role }
import ../bench { enter, figure, open_on, pull, waistcoat }

with test_tabs

fn open_piece(name: Str) -> BrowserTab {
  tab = open_on(waistcoat())
  tab.click(role(:tab, "Pieces"))
  tab.click(name)
  tab
}

fn corners(tab: BrowserTab) -> Text { tab.attribute(css(".guide-lines"), "d") else "" }

fn sketch(tab: BrowserTab, points: [(Int, Int)]) {
  for (x, y) in points {
    tab.point_at(css("#paper"), F64(x), F64(y))
    tab.pointer_down()
    tab.pointer_up()
  }
}

test "a dragged corner snaps to the grid, and its seam still matches" {
  tab = open_piece("Front")
  pull(tab, "#paper", (150, 300), (201, 329))
  tab.pointer_up()
  expect corners(tab) == "M0,0 150,0 200,330 0,300Z" and tab.value("Width") == "20"
  expect figure(tab, "seam-count")[0] == "1 of 1"
}

test "a corner can be added, curved, placed by typing and removed" {
  tab = open_piece("Front")
  pull(tab, "#paper", (150, 150), (200, 150))
  tab.pointer_up()
  expect corners(tab) == "M0,0 150,0 200,150 150,300 0,300Z"
  tab.click("Curved")
  expect tab.value("Width") == "17.5"
  enter(tab, "From the left", "25")
  expect tab.value("Width") == "20"
  tab.click("Remove")
  expect corners(tab) == "M0,0 150,0 150,300 0,300Z"
}

test "a drag that's canceled, or that crosses the outline, changes nothing" {
  tab = open_piece("Front")
  pull(tab, "#paper", (150, 300), (200, 330))
  tab.press("escape")
  tab.pointer_up()
  pull(tab, "#paper", (150, 150), (200, 150))
  tab.press("escape")
  tab.pointer_up()
  pull(tab, "#paper", (150, 300), (-60, 100))
  tab.pointer_up()
  expect tab.is_visible("The outline can't cross itself.")
  expect corners(tab) == "M0,0 150,0 150,300 0,300Z" and tab.is_disabled("Undo")
}

test "the arrows move a corner, but not off the fold" {
  tab = open_piece("Back")
  tab.press_in("Corner 1", "right")
  tab.press_in("Corner 1", "down")
  tab.press_in("Corner 3", "shift+right")
  expect corners(tab) == "M0,5 200,0 250,400 0,400Z"
}

test "a new piece is drawn a corner at a time, and is cut as a pair" {
  tab = open_piece("Back")
  tab.click("Draw a piece")
  sketch(tab, [(300, 200), (600, 300), (900, 900)])
  tab.click("Back a corner")
  sketch(tab, [(450, 700), (305, 205)])
  expect corners(tab) == "M0,0 300,100 150,500Z" and tab.is_focused("Name")

  tab.type("Cut", "On the fold")
  expect tab.is_visible("A piece on the fold needs a straight, upright edge on its left.")
  expect tab.value("Cut") == "pair"
  tab.click("Cutting table")
  expect tab.count(css(".cut[aria-label^='Piece 3']")) == 2
}

test "a sketch that can't be cut is kept to be mended, and Escape drops it" {
  tab = open_piece("Back")
  tab.click("Draw a piece")
  sketch(tab, [(300, 300), (600, 600), (600, 300), (300, 600)])
  tab.click("Finish")
  expect tab.is_visible("The outline can't cross itself.") and tab.count(css(".corner")) == 4
  tab.press("escape")
  expect tab.count(css(".rack button")) == 2 and tab.is_disabled("Undo")
}

test "an edge that's drawn nearly upright can go on the fold" {
  tab = open_piece("Back")
  tab.click("Draw a piece")
  sketch(tab, [(300, 200), (500, 190), (600, 700), (310, 750)])
  tab.press("enter")
  tab.type("Cut", "On the fold")
  expect corners(tab) == "M0,0 200,0 300,500 0,550Z" and tab.value("Cut") == "on_fold"
}

test "Undo in the middle of a sketch takes back a corner, and not the piece before" {
  tab = open_piece("Back")
  tab.click("Add a rectangle")
  tab.click("Draw a piece")
  sketch(tab, [(300, 200), (600, 300), (900, 900)])
  tab.press("ctrl+z")
  sketch(tab, [(450, 700)])
  tab.click("Finish")
  expect tab.count(css(".rack button")) == 4 and corners(tab) == "M0,0 300,100 150,500Z"
}

test "a sketch outlasts a look at another screen" {
  tab = open_piece("Back")
  tab.click("Draw a piece")
  sketch(tab, [(300, 200), (600, 300), (450, 700)])
  tab.click("Cutting table")
  tab.click(role(:tab, "Pieces"))
  expect tab.count(css(".sketch .corner")) == 3
}

test "the browser asks before a reload would lose a sketch, and only then" {
  tab = open_piece("Back")
  tab.click("Draw a piece")
  sketch(tab, [(300, 200), (600, 300), (450, 700)])
  tab.click("Finish")
  tab.reload()
  expect tab.browser_messages().is_empty()
  tab.click(role(:tab, "Pieces"))
  tab.click("Draw a piece")
  sketch(tab, [(300, 200), (600, 300)])
  tab.reload()
  expect tab.browser_messages() == ["Leave site?"]
}

type Doing = corner | undo | redo | look_away

// Each thing follows each other, all in one sketch, since a page takes seconds to open.
test "nothing that's done during a sketch loses a corner, or touches the pieces" {
  set_time_limit(120s)
  tab = open_piece("Back")
  tab.click("Add a rectangle")
  tab.click("Draw a piece")
  tab.press("ctrl+z")
  var drawn = 0, undone = 0
  for doing in Doing.all.flat_map(first => Doing.all.flat_map(second => [first, second])) {
    match doing {
      :corner => {
        sketch(tab, [(200 + 100 * drawn, 200)])
        (drawn, undone) = (drawn + 1, 0)
      }
      :undo => {
        tab.press("ctrl+z")
        if drawn > 0 { (drawn, undone) = (drawn - 1, undone + 1) }
      }
      :redo => {
        tab.press("ctrl+shift+z")
        if undone > 0 { (drawn, undone) = (drawn + 1, undone - 1) }
      }
      :look_away => {
        tab.click("Order")
        tab.click(role(:tab, "Pieces"))
      }
    }

    expect tab.count(css(".sketch")) == 1 and tab.count(css(".sketch .corner")) == drawn
    expect tab.is_disabled("Undo") == (drawn == 0) and tab.is_disabled("Redo") == (undone == 0)
  }

  tab.click("Cancel")
  expect tab.count(css(".rack button")) == 3
}

// Presses Tab until a control has the focus.
fn tab_to(tab: BrowserTab, control: Str) {
  for _ in 0..20 {
    if tab.is_focused(control) { return }
    tab.press("tab")
  }

  panic("Tab doesn't reach the control")
}

test "a corner in the middle of an outline can be removed from the keyboard" {
  tab = open_piece("Front")
  tab.press_in("Corner 2", "enter")
  tab_to(tab, "Remove")
  tab.press("enter")
  expect corners(tab) == "M0,0 150,300 0,300Z"
}

test "the keyboard reaches every control of every corner" {
  tab = open_piece("Front")
  for number in 1..=4 {
    for key in ["enter", "space"] {
      tab.press_in("Corner {number}", key)
      for control in ["From the left", "From the top", "Curved", "Add next", "Remove"] {
        tab_to(tab, control)
        expect tab.texts(css("[aria-label='This corner'] h2")) == ["Corner {number}"]
      }
    }
  }
}

fn touch(tab: BrowserTab, x: Int, y: Int) {
  tab.finger_down(css("#paper"), F64(x), F64(y))
  tab.finger_up()
}

test "a corner's typed place is kept when a finger goes on to another corner" {
  tab = open_piece("Front")
  tab.click("Corner 3")
  tab.type("From the left", "20")
  touch(tab, 0, 300)
  expect tab.is_visible("Corner 4") and corners(tab) == "M0,0 150,0 200,300 0,300Z"
}

test "an entry is kept, wherever on the paper a finger comes down next" {
  set_time_limit(120s)
  tab = open_piece("Front")

  // These are another corner, a + and the bare paper.
  for (x, y) in [(0, 300), (75, 0), (75, 150)] {
    for (field, width) in [("From the left", "20"), ("Width", "20"), ("Name", "15")] {
      tab.click("Corner 3")
      tab.type(field, "20")
      touch(tab, x, y)
      expect tab.value("Width") == width and (field != "Name" or tab.value("Name") == "20")
      while not tab.is_disabled("Undo") { tab.click("Undo") }
    }
  }
}
