// Looks for a short layout. It lays the loose cuts largest first, and then keeps trying small
// changes to that order. It finds a good layout, which needn't be the shortest there is.
import random
import ./cloth { Cloth }
import ./cuts { Spot, cuts_of }
import ./geometry { Point }
import ./layout { Layout, Placed, turned_in_place }
import ./matching
import ./packer { Draft, Shapes, Step, are_loose }
import ./pattern { Pattern }

// A try takes time in proportion to the square of the number of cuts, so a large pattern gets
// fewer of them. A quick search runs at every edit.
pub table Effort | work: Int {
  quick          | 40_000
  thorough       | 1_000_000
}

// A few cuts have only so many orders, so this many tries for each pair of them is plenty.
const useful_tries = 50

// Lays out a pattern afresh. Any of `earlier` that are pinned stay as near as they can.
pub fn lay_out(
  cloth: Cloth,
  pattern: Pattern,
  earlier: [Placed] = [],
  effort: Effort = :quick,
) -> Layout {
  claim result.is_of(cloth, pattern)

  wishes = cuts_of(pattern.pieces).map(cut => {
    pinned = earlier.first_where(it => it.cut == cut and it.is_pinned)
      else return Placed { cut, spot: Spot { at: Point { across: 0, along: 0 } } }
    if cloth.is_one_way and pinned.spot.is_turned {
      Placed { ..pinned, spot: turned_in_place(pattern, pinned) }
    } else {
      pinned
    }
  })

  wished = Layout(cloth, pattern, wishes)
  var shapes = Shapes(wished)
  start = Draft.near_pins(wished, edit shapes)
  arrange(wished, edit shapes, start, effort, 0)
}

// Rearranges the loose cuts, if that gives a better layout than this one.
pub fn tighten(layout: Layout, seed: Int, effort: Effort = :thorough) -> Layout {
  claim result.is_of(layout.cloth, layout.pattern)
  claim result.keeps_pins_of(layout, none)
  claim matching.flag_count(result) <= matching.flag_count(layout)
  claim if matching.flag_count(result) == matching.flag_count(layout) {
    result.length() <= layout.length()
  }

  var shapes = Shapes(layout)
  start = Draft.of_pins(layout, edit shapes)
  found = arrange(layout, edit shapes, start, effort, seed)
  (flags_now, flags_found) = (matching.flag_count(layout), matching.flag_count(found))
  is_better =
    flags_found < flags_now or (flags_found == flags_now and found.length() < layout.length())
  if is_better { found } else { layout }
}

// `start` has the pinned cuts.
fn arrange(layout: Layout, edit shapes: Shapes, start: Draft, effort: Effort, seed: Int) -> Layout {
  claim result.is_of(layout.cloth, layout.pattern)
  claim if start.keeps_pins_of(layout, none) { result.keeps_pins_of(layout, none) }

  var steps = largest_first(layout), rng = random.new(seed)
  var current = follow(start, edit shapes, steps)
  var best = current
  if steps.is_empty() { return best.applied_to(layout) }

  affordable = effort.work / (layout.placed.size * layout.placed.size)
  tries = min(affordable, useful_tries * steps.size * steps.size)
  for tried in 0..tries {
    invariant are_loose(steps, layout)
    invariant if start.keeps_pins_of(layout, none) { best.keeps_pins_of(layout, none) }

    changed = vary(steps, edit rng)
    draft = follow(start, edit shapes, changed)
    if (draft.misses, draft.length) < (best.misses, best.length) { best = draft }

    // Early on it accepts a slightly worse order, so as not to be stuck with its first good one.
    leeway = best.length * (tries - tried) / tries / 25
    if (draft.misses, draft.length - leeway) <= (current.misses, current.length) {
      (current, steps) = (draft, changed)
    }
  }

  best.applied_to(layout)
}

fn largest_first(layout: Layout) -> List<Step> {
  claim are_loose(result, layout)

  var steps = List<Step>()
  for position, it in layout.placed {
    if not it.is_pinned { steps.push(Step { position }) }
  }

  steps.sorted_by(step => {
    bounds = layout.bounds(layout.placed[step.position])
    -bounds.width() * bounds.length()
  })
}

fn follow(start: Draft, edit shapes: Shapes, steps: [Step]) -> Draft {
  claim every layout: Layout {
    if start.keeps_pins_of(layout, none) and are_loose(steps, layout) {
      result.keeps_pins_of(layout, none)
    }
  }

  var draft = start
  for step in steps { draft.lay_first(edit shapes, step) }
  draft
}

fn vary(steps: [Step], edit rng: random.Rng) -> List<Step> {
  claim every step in result {
    any other in steps { other.position == step.position }
  }

  var changed: List<Step> = steps
  for _ in 0..=rng.below(3) {
    chosen = rng.below(changed.size)
    match rng.below(4) {
      0 => changed[chosen].is_turned = not changed[chosen].is_turned
      1 => changed[chosen].prefers_far_side = not changed[chosen].prefers_far_side
      else => {
        step = changed.remove(chosen)
        changed.insert(rng.below(changed.size + 1), step)
      }
    }
  }

  changed
}
