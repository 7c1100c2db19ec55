// What can be done to a cut by hand. Each move pins it, and leaves a layout with no overlaps.
import ./cuts { Spot }
import ./freedom
import ./geometry { Point }
import ./layout { Layout, Placed, turned_in_place }
import ./packer
import ./search

// The loose cuts stay where they were if they can. If the ones that were pushed aside have made the
// layout longer, they're all rearranged round the pins.
pub fn put_down(layout: Layout, position: Size, wish: Spot) -> Layout {
  claim result.is_of(layout.cloth, layout.pattern) and result.keeps_pins_of(layout, position)

  settled = packer.settle(freedom.slide(layout, position, wish), moved: position)
  if settled.length() <= layout.length() { return settled }
  search.tighten(settled, 0, effort: :quick)
}

// Turns a cut end for end, about its middle.
pub fn turn(layout: Layout, position: Size) -> Layout {
  claim result.is_of(layout.cloth, layout.pattern) and result.keeps_pins_of(layout, position)

  put_down(layout, position, turned_in_place(layout.pattern, layout.placed[position]))
}

// Moves a cut by `distance` in `direction`, or by whole repeats if it's held to a stripe that way.
pub fn nudge(layout: Layout, position: Size, direction: Point, distance: Int) -> Layout {
  claim result.is_of(layout.cloth, layout.pattern) and result.keeps_pins_of(layout, position)

  left = freedom.among_pins(layout, position)
  wish = left.step_from(position, layout.placed[position].spot, direction, distance)
  put_down(layout, position, wish)
}

// Whether a pinned partner, however distant, holds this cut to certain stripes.
pub fn is_held_by_pin(layout: Layout, position: Size) -> Bool {
  left = freedom.among_pins(layout, position)
  left.is_held(position) != freedom.Freedom(layout).is_held(position)
}

pub fn with_pins(layout: Layout, is_pinned: fn(Placed) -> Bool) -> Layout {
  claim result.is_of(layout.cloth, layout.pattern)

  Layout(layout.cloth, layout.pattern, layout.placed.map(it => Placed {
    ..it,
    is_pinned: is_pinned(it),
  }))
}
