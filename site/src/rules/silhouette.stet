// A quick test of whether two cuts would overlap. Each is sliced into narrow lanes that run with
// the grain, and is taken to fill each lane from its first point there to its last. That can only
// overstate a cut, so two that it keeps apart really are.
import ./geometry { Bounds, Edge, Point }
import ./squares {
  Square, covers, crosses_strip, excess, falls_with_distance, is_straight, passes_after,
  passes_before,
}

const lane_width = 10

// The stretch of the cloth's length that's strictly between `from` and `to`.
pub data Span { from: Int, to: Int }

pub fn Span.holds(self, along: Int) -> Bool { @from < along < @to }

fn Span.joined(self, other: Span) -> Span {
  Span { from: min(@from, other.from), to: max(@to, other.to) }
}

fn widen(span: Span?, more: Span) -> Span { span.map(it => it.joined(more)) else more }

// Lane 0 begins at the cut's spot.
pub type Silhouette { first_lane: Int, lanes: List<Span> }

// Whether it fills this square millimetre, which is counted from the cut's spot.
pub spec fn Silhouette.fills(self, across: Int, along: Int) -> Bool {
  lane = across.floor_div(lane_width) - @first_lane
  0 <= lane < @lanes.size and @lanes[lane].from <= along < @lanes[lane].to
}

// It fills every square that's within `reach` of this one.
pub spec fn Silhouette.fills_round(self, across: Int, along: Int, reach: Int) -> Bool {
  every near in across - reach..=across + reach {
    every level in along - reach..=along + reach { @fills(near, level) }
  }
}

pub fn Silhouette.new(edges: [Edge], allowance: Int) -> Silhouette {
  claim every square: Square {
    if covers(edges, square.across, square.along) {
      result.fills_round(square.across, square.along, allowance)
    }
  }

  bounds = Bounds.of(edges.map(edge => edge.from) + edges.map(edge => edge.to))
  first_lane = (bounds.low.across - allowance).floor_div(lane_width)
  end_lane = (bounds.high.across + allowance).ceil_div(lane_width)
  lanes = List.filled_by(end_lane - first_lane, i => lane_of(edges, first_lane + i, allowance))
  Silhouette { first_lane, lanes }
}

spec fn Span.is_lane_of(self, edges: [Edge], lane: Int, allowance: Int) -> Bool {
  every square: Square {
    is_near = lane * lane_width - allowance <= square.across < (lane + 1) * lane_width + allowance
    if is_near and covers(edges, square.across, square.along) {
      @from + allowance <= square.along < @to - allowance
    }
  }
}

fn lane_of(edges: [Edge], lane: Int, allowance: Int) -> Span {
  claim result.is_lane_of(edges, lane, allowance)

  span = span_within(edges, lane * lane_width - allowance, (lane + 1) * lane_width + allowance)
  Span { from: span.from - allowance, to: span.to + allowance }
}

// The edge stays within the span, where it's this far across.
spec fn Span.bounds(self, edge: Edge, across: Int) -> Bool {
  excess(edge, across, @from) >= 0 and excess(edge, across, @to) <= 0
}

// The span has each square that the edge could make a shape cover, from `low` to `high` across.
spec fn Span.takes_in(self, edge: Edge, low: Int, high: Int) -> Bool {
  every square: Square {
    if low <= square.across < high {
      (@from <= square.along or not passes_before(edge, square.across, square.along + 1))
        and (square.along < @to or not passes_after(edge, square.across, square.along))
    }
  }
}

// How far the edges reach along the cloth, between two lines that run with the grain.
fn span_within(edges: [Edge], low: Int, high: Int) -> Span {
  claim every edge in edges { result.takes_in(edge, low, high) }

  var span: Span? = none
  for i, edge in edges {
    invariant every done in edges[..i] {
      if span is some(it) {
        it.takes_in(done, low, high)
      } else {
        every across in low..high { not crosses_strip(done, across) }
      }
    }

    if span_of(edge, low, high) is some(more) { span = widen(span, more) }
  }

  span else panic("an outline has no gap, so it passes through each of its lanes")
}

// It's none if the edge is all to one side of those lines.
fn span_of(edge: Edge, low: Int, high: Int) -> Span? {
  claim if result is some(span) {
    span.takes_in(edge, low, high)
  } else {
    every across in low..high { not crosses_strip(edge, across) }
  }

  start = max(low, min(edge.from.across, edge.to.across))
  end = min(high, max(edge.from.across, edge.to.across))
  if start > end { return none }
  (first, last) = (span_at(edge, start), span_at(edge, end))
  span = first.joined(last)
  proof falls_with_distance(edge, start, span.from, first.from)
  proof falls_with_distance(edge, end, span.from, last.from)
  proof falls_with_distance(edge, start, first.to, span.to)
  proof falls_with_distance(edge, end, last.to, span.to)
  prove every across in start..=end { span.bounds(edge, across) } by {
    is_straight(edge, start, across, end, span.from)
    is_straight(edge, start, across, end, span.to)
  }

  prove every square: Square {
    if start <= square.across < end {
      (span.from <= square.along or not passes_before(edge, square.across, square.along + 1))
        and (square.along < span.to or not passes_after(edge, square.across, square.along))
    }
  } by {
    falls_with_distance(edge, square.across, square.along + 1, span.from)
    falls_with_distance(edge, square.across, span.to, square.along)
  }

  span
}

// Where an edge meets a line that runs with the grain, rounded outward.
fn span_at(edge: Edge, across: Int) -> Span {
  claim if min(edge.from.across, edge.to.across)
      <= across
      <= max(edge.from.across, edge.to.across) {
    result.bounds(edge, across)
  }

  (near, far) = if edge.from.across <= edge.to.across {
    (edge.from, edge.to)
  } else {
    (edge.to, edge.from)
  }

  run = far.minus(near)
  if run.across == 0 {
    return Span { from: min(near.along, far.along), to: max(near.along, far.along) }
  }

  rise = run.along * (across - near.across)
  Span { from: near.along + rise.floor_div(run.across), to: near.along + rise.ceil_div(run.across) }
}

// Whether two silhouettes fill the same square, if the other's spot is `offset` from this one's.
pub fn Silhouette.meets(self, other: Silhouette, offset: Point) -> Bool {
  claim result or every square: Square {
    not (@fills(square.across, square.along)
      and other.fills(square.across - offset.across, square.along - offset.along))
  }

  for lane, span in other.lanes {
    start = offset.across + (other.first_lane + lane) * lane_width
    beside = Span { from: span.from + offset.along, to: span.to + offset.along }
    if @reaches(start, beside) or @reaches(start + lane_width - 1, beside) { return true }
  }

  false
}

fn Silhouette.reaches(self, across: Int, span: Span) -> Bool {
  own = @lanes.get(across.floor_div(lane_width) - @first_lane) else return false
  own.from < span.to and span.from < own.to
}

// For each number of lanes by which one cut may be shifted past another, the distances along the
// cloth at which they'd collide. It's worked out once, and then looked up all through a search.
pub type Clearance { first_shift: Int, collisions: List<Span> }

pub fn Clearance.new(fixed: Silhouette, moving: Silhouette) -> Clearance {
  (fixed_count, moving_count) = (fixed.lanes.size, moving.lanes.size)
  collisions = List.filled_by(fixed_count + moving_count - 1, step => {
    shift = step - (moving_count - 1)
    var from = Int.max_value(), to = Int.min_value()
    for lane in max(0, -shift)..min(moving_count, fixed_count - shift) {
      from = min(from, fixed.lanes[lane + shift].from - moving.lanes[lane].to)
      to = max(to, fixed.lanes[lane + shift].to - moving.lanes[lane].from)
    }

    Span { from, to }
  })

  Clearance { first_shift: fixed.first_lane - moving.first_lane - (moving_count - 1), collisions }
}

// Where the moving cut's spot can't be, along the cloth, if it's at `across` and the fixed cut's
// spot is at `fixed`. It's none if they pass each other by.
pub fn Clearance.blocked(self, fixed: Point, across: Int) -> Span? {
  // A cut that's between two shifts has to clear both.
  near = @collisions.get((across - fixed.across).floor_div(lane_width) - @first_shift)
  far = @collisions.get((across - fixed.across).ceil_div(lane_width) - @first_shift)
  span = if near is some(found) { widen(far, found) } else { try far }
  Span { from: fixed.along + span.from, to: fixed.along + span.to }
}
