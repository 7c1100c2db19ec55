// A quick test of whether two cuts would overlap. Each is sliced into narrow lanes that run with
// the grain, and is taken to fill each lane from its first point there to its last, but for any
// hollow that goes right across the lane. That can only overstate a cut, so two that it keeps apart
// really are.
import ./geometry { Bounds, Edge, Point }
import ./squares {
  Square, covers, crosses_strip, crossing, excess, falls_with_distance, is_outside, is_straight,
  passes_after, passes_before, winding,
}

const lane_width = 10

// The stretch of the cloth's length that's strictly between `from` and `to`.
pub data Span { from: Int, to: Int }

pub fn Span.holds(self, along: Int) -> Bool { @from < along < @to }

pub fn Span.length(self) -> Int { @to - @from }

fn Span.joined(self, other: Span) -> Span {
  Span { from: min(@from, other.from), to: max(@to, other.to) }
}

// A strip of the cloth from `low` up to `high` across, and the stretches of it that a cut fills.
pub data Lane { low: Int, high: Int, spans: List<Span> }

spec fn Lane.fills(self, across: Int, along: Int) -> Bool {
  @low <= across < @high and any span in @spans { span.from <= along < span.to }
}

// The lanes are in order, from `low` to `high`. A wall is the outside of an upright edge's seam
// allowance, and those that face each selvage are listed from the outermost in. All is measured
// from the cut's spot.
pub type Silhouette {
  pub readonly low: Int,
  pub readonly high: Int,
  pub readonly lanes: List<Lane>,
  pub readonly low_walls: List<Int>,
  pub readonly high_walls: List<Int>,
}

// Whether it fills this square millimetre.
pub spec fn Silhouette.fills(self, across: Int, along: Int) -> Bool {
  @low <= across < @high and is_filled(@lanes, across, along)
}

spec fn is_filled(lanes: [Lane], across: Int, along: Int) -> Bool {
  any lane in lanes { lane.fills(across, along) }
}

// It fills every square that's within `reach` of this one.
pub spec fn Silhouette.fills_round(self, across: Int, along: Int, reach: Int) -> Bool {
  every near in across - reach..=across + reach {
    every level in along - reach..=along + reach { @fills(near, level) }
  }
}

pub fn Silhouette.new(edges: [Edge], allowance: Int) -> Silhouette {
  claim every square: Square {
    if covers(edges, square.across, square.along) {
      result.fills_round(square.across, square.along, allowance)
    }
  }

  bounds = Bounds.of(edges.map(edge => edge.from) + edges.map(edge => edge.to))
  (low, high) = (bounds.low.across - allowance, bounds.high.across + allowance)

  // A lane also ends with an upright edge's allowance, so that another cut can lie against it.
  uprights = edges.filter(it => it.from.across == it.to.across and it.from != it.to)
  ends = uprights.flat_map(it => [it.from.across - allowance, it.from.across + allowance])
  var lanes = List<Lane>(), start = low
  while start < high {
    invariant every square: Square {
      if covers(edges, square.across, square.along) {
        every near in square.across - allowance..=square.across + allowance {
          every level in square.along - allowance..=square.along + allowance {
            near < low or near >= start or is_filled(lanes, near, level)
          }
        }
      }
    }

    var end = min(high, start - start.floor_mod(lane_width) + lane_width)
    for it in ends {
      if start < it < end { end = it }
    }

    extend(edit lanes, lane_of(edges, start, end, allowance))
    start = end
  }

  low_walls = walls_of(uprights, lanes, allowance, -1)
  high_walls = walls_of(uprights, lanes, allowance, 1)
  made = Silhouette { low, high, lanes, low_walls, high_walls }
  prove every square: Square {
    if covers(edges, square.across, square.along) {
      bounds.low.across <= square.across < bounds.high.across
    }
  }

  made
}

// A lane that's just like the last makes that one wider.
fn extend(edit lanes: List<Lane>, lane: Lane) {
  require lane.low < lane.high and every it in lanes { it.low < it.high }
  claim every it in lanes { it.low < it.high }
  claim every square: Square {
    if is_filled(old lanes, square.across, square.along)
        or lane.fills(square.across, square.along) {
      is_filled(lanes, square.across, square.along)
    }
  }

  if lanes.last() is some(last) and last.high == lane.low and last.spans == lane.spans {
    lanes[lanes.size - 1].high = lane.high
  } else {
    lanes.push(lane)
  }
}

// The walls that face one way, which is -1 or 1.
fn walls_of(uprights: [Edge], lanes: [Lane], allowance: Int, way: Int) -> List<Int> {
  var walls = List<Int>()
  for edge in uprights {
    wall = edge.from.across + way * allowance
    beyond = if way > 0 { wall } else { wall - 1 }
    (from, to) = (min(edge.from.along, edge.to.along), max(edge.from.along, edge.to.along))
    is_buried = lanes.any(
      it => it.low <= beyond < it.high and it.spans.any(span => span.from <= from and to <= span.to)
    )
    if not is_buried and not walls.has(wall) { walls.push(wall) }
  }

  walls.sorted_by(it => -way * it)
}

spec fn Lane.takes_in(self, edges: [Edge], allowance: Int) -> Bool {
  every square: Square {
    is_near = @low - allowance <= square.across < @high + allowance
    if is_near and covers(edges, square.across, square.along) {
      any span in @spans { span.from + allowance <= square.along < span.to - allowance }
    }
  }
}

fn lane_of(edges: [Edge], low: Int, high: Int, allowance: Int) -> Lane {
  claim result.low == low and result.high == high and result.takes_in(edges, allowance)

  spans = spans_within(edges, low - allowance, high + allowance, 2 * allowance)
  Lane {
    low,
    high,
    spans: spans.map(it => Span { from: it.from - allowance, to: it.to + allowance }),
  }
}

// What a shape covers between two lines that run with the grain. A hollow is only left out if it's
// longer than `least`.
fn spans_within(edges: [Edge], low: Int, high: Int, least: Int) -> List<Span> {
  claim every square: Square {
    if low <= square.across < high and covers(edges, square.across, square.along) {
      any span in result { span.from <= square.along < span.to }
    }
  }

  passes = passes_within(edges, low, high)
  var spans = List<Span>(), current = passes.first()?.span else return []

  // For each millimetre across, the edges so far that go one way, less those that go the other.
  // Where they all cancel out, the cloth up to the next edge is outside the shape.
  var windings = List.filled(high - low, 0)
  for i, it in passes {
    invariant every across in low..high {
      windings[across - low] == passes[..i].sum(done => crossing(done.edge, across))
    }

    invariant every done in passes[..i] { done.span.to <= current.to }
    invariant every square: Square {
      is_passed = low <= square.across < high and square.along < current.from
      if is_passed and covers(edges, square.across, square.along) {
        any span in spans { span.from <= square.along < span.to }
      }
    }

    if it.span.from - current.to > least and windings.all(count => count == 0) {
      prove every square: Square {
        if low <= square.across < high and current.to <= square.along < it.span.from {
          is_outside(edges, square.across, square.along)
        }
      } by {
        if low <= square.across < high and current.to <= square.along < it.span.from {
          gap_is_outside(passes, edges, low, high, i, square)
        }
      }

      spans.push(current)
      current.from = it.span.from
    }

    current.to = max(current.to, it.span.to)
    wind(edit windings, low, it.edge)
  }

  spans.push(current)
  spans
}

fn wind(edit windings: List<Int>, low: Int, edge: Edge) {
  claim windings.size == old windings.size
  claim every i, count in windings { count == old windings[i] + crossing(edge, low + i) }

  (from, to) = (edge.from.across - low, edge.to.across - low)
  for i in max(0, min(from, to))..min(windings.size, max(from, to)) {
    windings[i] += if from < to { 1 } else { -1 }
  }
}

// An edge that comes between those lines, and how far it reaches along the cloth there.
data Pass { edge: Edge, span: Span }

// They have every edge that crosses a strip from `low` to `high`, and no more often than the shape.
spec fn are_passes_of(passes: [Pass], edges: [Edge], low: Int, high: Int) -> Bool {
  (every it in passes { it.span.takes_in(it.edge, low, high) })
    and (every edge in edges {
      (any it in passes { it.edge == edge })
        or every across in low..high { not crosses_strip(edge, across) }
    })
    and every square: Square {
      if low <= square.across < high {
        passes.sum(it => winding(it.edge, square.across, square.along))
          == edges.sum(edge => winding(edge, square.across, square.along))
      }
    }
}

// They're in order from the cut end.
fn passes_within(edges: [Edge], low: Int, high: Int) -> List<Pass> {
  claim are_passes_of(result, edges, low, high)
  claim every later in 0..result.size {
    every earlier in 0..later { result[earlier].span.from <= result[later].span.from }
  }

  var passes = List<Pass>()
  for i, edge in edges {
    invariant are_passes_of(passes, edges[..i], low, high)

    if span_of(edge, low, high) is some(span) { passes.push(Pass { edge, span }) }
  }

  passes.sorted_by(it => it.span.from)
}

// The first `count` passes are before the square and cancel out, and the rest are after it.
proof fn gap_is_outside(
  passes: [Pass],
  edges: [Edge],
  low: Int,
  high: Int,
  count: Size,
  square: Square,
) {
  require are_passes_of(passes, edges, low, high) and low <= square.across < high
  require count <= passes.size and passes[..count].sum(it => crossing(it.edge, square.across)) == 0
  require every i, it in passes {
    if i < count { it.span.to <= square.along } else { square.along < it.span.from }
  }

  claim is_outside(edges, square.across, square.along)

  only_earlier_passes_wind(passes, count, square)
}

proof fn only_earlier_passes_wind(passes: [Pass], count: Size, square: Square) {
  require count <= passes.size and every i, it in passes {
    winding(it.edge, square.across, square.along)
      == if i < count { crossing(it.edge, square.across) } else { 0 }
  }

  claim passes.sum(it => winding(it.edge, square.across, square.along))
    == passes[..count].sum(it => crossing(it.edge, square.across))

  if not passes.is_empty() {
    only_earlier_passes_wind(passes[1..], max(count - 1, 0), square)
  }
}

// The edge stays within the span, where it's this far across.
spec fn Span.bounds(self, edge: Edge, across: Int) -> Bool {
  excess(edge, across, @from) >= 0 and excess(edge, across, @to) <= 0
}

// The span has each square that the edge could make a shape cover, from `low` to `high` across.
spec fn Span.takes_in(self, edge: Edge, low: Int, high: Int) -> Bool {
  every square: Square {
    if low <= square.across < high {
      (@from <= square.along or not passes_before(edge, square.across, square.along + 1))
        and (square.along < @to or not passes_after(edge, square.across, square.along))
    }
  }
}

// It's none if no part of the edge is strictly between those lines.
fn span_of(edge: Edge, low: Int, high: Int) -> Span? {
  claim if result is some(span) {
    span.takes_in(edge, low, high)
  } else {
    every across in low..high { not crosses_strip(edge, across) }
  }

  start = max(low, min(edge.from.across, edge.to.across))
  end = min(high, max(edge.from.across, edge.to.across))
  if start >= high or end <= low { return none }
  (first, last) = (span_at(edge, start), span_at(edge, end))
  span = first.joined(last)
  proof falls_with_distance(edge, start, span.from, first.from)
  proof falls_with_distance(edge, end, span.from, last.from)
  proof falls_with_distance(edge, start, first.to, span.to)
  proof falls_with_distance(edge, end, last.to, span.to)
  prove every across in start..=end { span.bounds(edge, across) } by {
    is_straight(edge, start, across, end, span.from)
    is_straight(edge, start, across, end, span.to)
  }

  prove every square: Square {
    if start <= square.across < end {
      (span.from <= square.along or not passes_before(edge, square.across, square.along + 1))
        and (square.along < span.to or not passes_after(edge, square.across, square.along))
    }
  } by {
    falls_with_distance(edge, square.across, square.along + 1, span.from)
    falls_with_distance(edge, square.across, span.to, square.along)
  }

  span
}

// Where an edge meets a line that runs with the grain, rounded outward.
fn span_at(edge: Edge, across: Int) -> Span {
  claim if min(edge.from.across, edge.to.across)
      <= across
      <= max(edge.from.across, edge.to.across) {
    result.bounds(edge, across)
  }

  (near, far) = if edge.from.across <= edge.to.across {
    (edge.from, edge.to)
  } else {
    (edge.to, edge.from)
  }

  run = far.minus(near)
  if run.across == 0 {
    return Span { from: min(near.along, far.along), to: max(near.along, far.along) }
  }

  rise = run.along * (across - near.across)
  Span { from: near.along + rise.floor_div(run.across), to: near.along + rise.ceil_div(run.across) }
}

// Whether two silhouettes fill the same square, if the other's spot is `offset` from this one's.
pub fn Silhouette.meets(self, other: Silhouette, offset: Point) -> Bool {
  claim result or every square: Square {
    not (@fills(square.across, square.along)
      and other.fills(square.across - offset.across, square.along - offset.along))
  }

  for theirs in other.lanes {
    (low, high) = (theirs.low + offset.across, theirs.high + offset.across)
    if high <= @low or @high <= low { continue }
    if @lanes.any(it => it.low < high and low < it.high and it.meets(theirs, offset.along)) {
      return true
    }
  }

  false
}

fn Lane.meets(self, other: Lane, shift: Int) -> Bool {
  @spans.any(own => other.spans.any(it => own.from < it.to + shift and it.from + shift < own.to))
}
