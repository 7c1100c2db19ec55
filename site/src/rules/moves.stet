// What can be done to a cut by hand. Each move pins it, and leaves a layout with no overlaps.
import ./alignment
import ./cuts { Spot }
import ./freedom
import ./geometry { Point }
import ./layout { Layout, Placed, turned_in_place }
import ./packer
import ./search

// The loose cuts stay where they were if they can. If the ones that were pushed aside have made the
// layout longer, they're all rearranged round the pins.
pub fn put_down(layout: Layout, position: Size, wish: Spot) -> Layout {
  claim result.is_of(layout.cloth, layout.pattern) and result.keeps_pins_of(layout, position)

  settled = packer.settle(freedom.slide(layout, position, wish), moved: position)
  if settled.length() <= layout.length() { return settled }
  search.tighten(settled, 0, effort: :quick)
}

// Turns a cut end for end, about its middle.
pub fn turn(layout: Layout, position: Size) -> Layout {
  claim result.is_of(layout.cloth, layout.pattern) and result.keeps_pins_of(layout, position)

  put_down(layout, position, turned_in_place(layout.pattern, layout.placed[position]))
}

// Moves a cut by `distance` in `direction`, or by whole repeats if it's held to a stripe that way.
pub fn nudge(layout: Layout, position: Size, direction: Point, distance: Int) -> Layout {
  claim result.is_of(layout.cloth, layout.pattern) and result.keeps_pins_of(layout, position)

  spot = layout.placed[position].spot
  left = freedom.among_pins(layout, position)
  shift = Point {
    across: direction.across
      * max(distance, left.stops_across(position, spot.is_turned).step.to_int(:half_up)),
    along: direction.along
      * max(distance, left.stops_along(position, spot.is_turned).step.to_int(:half_up)),
  }

  // The next stripe may not close the cut's loops, and it would only snap back from there.
  var wishes = List.filled_by(alignment.loop_reach, i => Spot {
    ..spot,
    at: spot.at.plus(Point { across: shift.across * (i + 1), along: shift.along * (i + 1) }),
  })

  // So it would from up to half a repeat away, if a wide partner can't follow it any further.
  leap = direction.across * (layout.cloth.true_across().to_int(:ceiling) / 2 + 1)
  wishes.push(Spot { ..spot, at: spot.at.plus(Point { across: leap, along: 0 }) })

  onward = wishes.first_where(it => left.snap(position, it).at.minus(spot.at).dot(direction) > 1)
  put_down(layout, position, onward else wishes[0])
}

// Whether a pinned partner, however distant, holds this cut to certain stripes.
pub fn is_held_by_pin(layout: Layout, position: Size) -> Bool {
  left = freedom.among_pins(layout, position)
  left.is_held(position) != freedom.Freedom(layout).is_held(position)
}

pub fn with_pins(layout: Layout, is_pinned: fn(Placed) -> Bool) -> Layout {
  claim result.is_of(layout.cloth, layout.pattern)

  Layout(layout.cloth, layout.pattern, layout.placed.map(it => Placed {
    ..it,
    is_pinned: is_pinned(it),
  }))
}
