// Lays cuts on the cloth one at a time, each on its stripes and clear of those before it.
import ./alignment { loop_reach }
import ./clearance { Clearances }
import ./cuts { Hand, PieceId, Spot }
import ./freedom { Freedom }
import ./geometry { Point }
import ./layout { Layout, Placed }
import ./piece
import ./silhouette { Silhouette, Span }
import ./stops { Stops, on_same_stripe }

// A search can't afford to try a cut against every upright edge. It tries the latest few cuts, and
// the outermost few edges on each side of them.
const recent_cuts = 8
const outer_walls = 2

// How each cut of a layout clears each other, either way up. Copies share a shape.
pub type Shapes { shape_of: List<Size>, clearances: Clearances }

pub fn Shapes.new(layout: Layout) -> Shapes {
  var known = Map<(PieceId, Hand), Size>()
  var shape_of = List<Size>()
  var silhouettes = List<Silhouette>()
  for it in layout.placed {
    shape = (it.cut.piece, it.cut.hand)
    if not known.has(shape) {
      known[shape] = silhouettes.size
      for is_turned in [false, true] {
        at_origin = Placed { ..it, spot: Spot { at: Point { across: 0, along: 0 }, is_turned } }
        silhouettes.push(Silhouette(layout.edges(at_origin), layout.pattern.allowance))
      }
    }

    shape_of.push(known.get(shape) else panic("it was just added"))
  }

  Shapes { shape_of, clearances: Clearances(silhouettes) }
}

fn Shapes.index(self, position: Size, is_turned: Bool) -> Size {
  @shape_of[position] + if is_turned { 1 } else { 0 }
}

// A cut to lay, which way up, and which selvage it goes toward when several spots are as good.
pub data Step { position: Size, is_turned: Bool = false, prefers_far_side: Bool = false }

pub spec fn are_loose(steps: [Step], layout: Layout) -> Bool {
  every step in steps {
    step.position < layout.placed.size and not layout.placed[step.position].is_pinned
  }
}

data Laid { position: Size, spot: Spot }

// A layout that's partly made. `misses` counts the cuts that couldn't reach their stripes.
pub type Draft {
  freedom: Freedom,
  laid: List<Laid> = [],
  pub readonly misses: Int = 0,
  pub readonly length: Int = 0,
}

// It has laid no pinned cut but where it already is, unless that's the one in hand.
pub spec fn Draft.keeps_pins_of(self, layout: Layout, in_hand: Size?) -> Bool {
  every it in @laid {
    it.position < layout.placed.size
      and (not layout.placed[it.position].is_pinned
        or it.position == in_hand
        or it.spot == layout.placed[it.position].spot)
  }
}

pub spec fn Draft.has_added(self, before: Draft, position: Size) -> Bool {
  @laid.size == before.laid.size + 1
    and @laid[..before.laid.size] == before.laid
    and @laid[before.laid.size].position == position
}

// Begins with the layout's pinned cuts just where they are, even one that couldn't reach its
// stripes. The one `in_hand` gives way to the others.
pub fn Draft.of_pins(layout: Layout, edit shapes: Shapes, in_hand: Size? = none) -> Draft {
  claim result.keeps_pins_of(layout, in_hand)

  var draft = Draft { freedom: Freedom(layout, kept: freedom.pins_of(layout, in_hand)) }
  for position, it in layout.placed {
    invariant draft.keeps_pins_of(layout, in_hand)

    if it.is_pinned and position != in_hand { draft.lay(position, it.spot) }
  }

  if in_hand is some(position) {
    draft.lay_near(edit shapes, position, layout.placed[position].spot)
  }

  draft
}

// The same for pins that were put in another cloth or pattern. Each goes as near as it can.
pub fn Draft.near_pins(layout: Layout, edit shapes: Shapes) -> Draft {
  var draft = Draft { freedom: Freedom(layout) }
  for position, it in layout.placed {
    if it.is_pinned { draft.lay_near(edit shapes, position, it.spot) }
  }

  draft
}

fn Draft.lay(edit self, position: Size, spot: Spot) {
  if not @freedom.fix(position, spot) { @misses += 1 }
  @length = max(@length, spot.at.along + @freedom.bounds(position, spot.is_turned).high.along)
  @laid.push(Laid { position, spot })
}

// For each of some lines down the cloth, the stretches where this cut's spot can't be.
fn Draft.blocked(
  self,
  edit shapes: Shapes,
  position: Size,
  is_turned: Bool,
  lines: [Int],
) -> List<List<Span>> {
  moving = shapes.index(position, is_turned)
  var blocked = List.filled_by(lines.size, _ => List<Span>())
  for it in @laid {
    fixed = shapes.index(it.position, it.spot.is_turned)
    shapes.clearances.add_blocked(edit blocked, fixed, it.spot.at, moving, lines)
  }

  blocked
}

// The places across the cloth where a cut would lie right against an upright edge of these.
fn Shapes.contacts(self, laid: [Laid], position: Size, is_turned: Bool, depth: Size) -> List<Int> {
  moving = @index(position, is_turned)
  laid.flat_map(it => {
    fixed = @index(it.position, it.spot.is_turned)
    @clearances.contacts(fixed, moving, depth).map(offset => it.spot.at.across + offset)
  })
}

fn first_clear(blocked: [Span], stops: Stops, from: Int) -> Int {
  claim stops.has(result) and result >= from and not blocked.any(span => span.holds(result))

  var along = stops.at_or_after(from)
  while blocked.first_where(span => span.holds(along)) is some(span) {
    along = stops.at_or_after(span.to)
  }

  along
}

fn last_clear(blocked: [Span], stops: Stops, from: Int) -> Int {
  claim stops.has(result) and result <= from and not blocked.any(span => span.holds(result))

  var along = stops.at_or_before(from)
  while blocked.first_where(span => span.holds(along)) is some(span) {
    along = stops.at_or_before(span.from)
  }

  along
}

// The first clear stop that closes the cut's loops of seams, or just the first if there's none in
// reach.
fn first_closing(blocked: [Span], stops: Stops, from: Int, closes_loops: fn(Int) -> Bool) -> Int {
  first = first_clear(blocked, stops, from)
  if closes_loops(first) { return first }
  var along = first
  for _ in 0..=loop_reach {
    closing = on_same_stripe(
      along,
      it => it >= from and first_clear(blocked, stops, it) == it and closes_loops(it),
    )
    if closing is some(found) { return found }

    // Two millimetres on is past both of this stripe's stops.
    along = first_clear(blocked, stops, along + 2)
  }

  first
}

// Lays a cut as near to the cut end as it will go.
pub fn Draft.lay_first(edit self, edit shapes: Shapes, step: Step) {
  claim @has_added(old self, step.position)

  (position, is_turned) = (step.position, step.is_turned and @freedom.allows_turning())
  stops = @freedom.stops_along(position, is_turned)
  start = @freedom.first_along(position, is_turned)
  recent = @laid[max(0, @laid.size - recent_cuts)..]
  contacts = shapes.contacts(recent, position, is_turned, outer_walls)
  var choices = @freedom.choices_across(position, is_turned, contacts)
  if step.prefers_far_side { choices.reverse() }

  var best = Point { across: choices[0], along: Int.max_value() }
  for i, blocked in @blocked(edit shapes, position, is_turned, choices) {
    along = first_closing(
      blocked,
      stops,
      start,
      it => @freedom.closes_loops_along(position, is_turned, it),
    )
    if along < best.along { best = Point { across: choices[i], along } }
    if along == start { break }
  }

  @lay(position, Spot { at: best, is_turned })
}

// Lays a cut at the nearest clear spot to `wish`.
fn Draft.lay_near(edit self, edit shapes: Shapes, position: Size, wish: Spot) {
  claim @has_added(old self, position)

  if @lay_if_clear(edit shapes, position, wish) { return }
  Spot { at: aim, is_turned } = @freedom.snap(position, wish)
  stops = @freedom.stops_along(position, is_turned)
  contacts = shapes.contacts(@laid, position, is_turned, piece.max_corners)
  choices = [aim.across] + @freedom.choices_across(position, is_turned, contacts)
  var clear = List<Point>()
  for i, blocked in @blocked(edit shapes, position, is_turned, choices) {
    across = choices[i]
    before = last_clear(blocked, stops, aim.along)
    if before >= @freedom.first_along(position, is_turned)
        and @freedom.closes_loops_along(position, is_turned, before) {
      clear.push(Point { across, along: before })
    }

    after = first_closing(
      blocked,
      stops,
      aim.along,
      it => @freedom.closes_loops_along(position, is_turned, it),
    )
    clear.push(Point { across, along: after })
  }

  at = clear.min_by(it => it.distance_to(aim).ordered_bits()) else panic("the far end is clear")
  @lay(position, Spot { at, is_turned })
}

// Lays a cut on its nearest stripes to `wish`, unless something is in the way there.
fn Draft.lay_if_clear(edit self, edit shapes: Shapes, position: Size, wish: Spot) -> Bool {
  claim if result { @has_added(old self, position) } else { @laid == old @laid }

  spot = @freedom.snap(position, wish)
  blocked = @blocked(edit shapes, position, spot.is_turned, [spot.at.across])
  if blocked[0].any(span => span.holds(spot.at.along)) { return false }
  @lay(position, spot)
  true
}

// Moves the layout's cuts to where this draft has laid them.
pub fn Draft.applied_to(self, layout: Layout) -> Layout {
  claim result.is_of(layout.cloth, layout.pattern)
  claim every in_hand: Size? {
    if @keeps_pins_of(layout, in_hand) { result.keeps_pins_of(layout, in_hand) }
  }

  var placed = layout.placed
  for it in @laid {
    invariant placed.size == layout.placed.size and every i, now in placed {
      now.is_pinned == layout.placed[i].is_pinned
        and (now.spot == layout.placed[i].spot or @laid.has(Laid { position: i, spot: now.spot }))
    }

    placed[it.position].spot = it.spot
  }

  Layout(layout.cloth, layout.pattern, placed)
}

// Clears up any overlaps, and disturbs as little as it can. `moved` is the cut that was just put
// down, which gives way to other pinned cuts, and pushes loose ones aside. Without one, the layout
// may have come from anywhere, so even its pins may have to move.
pub fn settle(layout: Layout, moved: Size? = none) -> Layout {
  claim result.is_of(layout.cloth, layout.pattern)
  claim moved is none or result.keeps_pins_of(layout, moved)

  var shapes = Shapes(layout)
  var draft = if moved is none {
    Draft.near_pins(layout, edit shapes)
  } else {
    Draft.of_pins(layout, edit shapes, in_hand: moved)
  }

  var displaced = List<Step>()
  for position, it in layout.placed {
    invariant are_loose(displaced, layout) and (moved is none or draft.keeps_pins_of(layout, moved))

    if it.is_pinned or position == moved { continue }
    if not draft.lay_if_clear(edit shapes, position, it.spot) {
      displaced.push(Step { position, is_turned: it.spot.is_turned })
    }
  }

  for step in displaced {
    invariant moved is none or draft.keeps_pins_of(layout, moved)

    draft.lay_first(edit shapes, step)
  }

  draft.applied_to(layout)
}
