import ./helpers { at, laid_at, pattern_of, plaid, rectangle, seam, spot }
import ./matching

// Each panel fills the cloth's width, so they can only go end to end.
fn wide_panels(spots: [Spot]) -> Layout {
  panel = rectangle(980, 200)
  laid_at(plaid(is_one_way: true), pattern_of([panel, panel, panel], allowance: 10), spots)
}

fn put_down(layout: Layout, position: Size, along: Int) -> Layout {
  settle(freedom.slide(layout, position, spot(-490, along)), moved: position)
}

fn alongs(layout: Layout) -> List<Int> { layout.placed.map(it => it.spot.at.along) }

fn in_a_row() -> Layout {
  wide_panels([spot(-490, 10), spot(-490, 230), spot(-490, 450)])
}

test "a layout with no overlaps is left as it is" { expect settle(in_a_row()) == in_a_row() }

test "a loose cut that's landed on goes to the first gap that it fits" {
  expect alongs(put_down(in_a_row(), 0, 450)) == [450, 230, 10]
}

test "a cut that's put down on a pinned one goes to the nearer side of it" {
  pinned = put_down(in_a_row(), 2, 1000)
  expect alongs(put_down(pinned, 0, 950)) == [780, 230, 1000]
  expect alongs(put_down(pinned, 0, 1050)) == [1220, 230, 1000]
}

test "a partner that's pushed aside stays on its stripe" {
  panel = rectangle(980, 200)
  pattern = pattern_of([panel, panel], allowance: 10, seams: [seam(1, at(0, 50), 2, at(0, 20))])
  layout = laid_at(plaid(is_one_way: true), pattern, [spot(-490, 10), spot(-490, 240)])
  moved = put_down(layout, 0, 155)
  expect alongs(moved) == [155, 385] and matching.flag_count(moved) == 0
}
