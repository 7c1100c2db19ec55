// A quick test of whether two cuts would overlap. Each is sliced into narrow lanes that run with
// the grain, and is taken to fill each lane from its first point there to its last. That can only
// overstate a cut, so two that it keeps apart really are.
import ./geometry { Bounds, Edge, Point }

const lane_width = 10

// The stretch of the cloth's length that's strictly between `from` and `to`.
pub data Span { from: Int, to: Int }

pub fn Span.holds(self, along: Int) -> Bool { @from < along < @to }

fn Span.joined(self, other: Span) -> Span {
  Span { from: min(@from, other.from), to: max(@to, other.to) }
}

fn widen(span: Span?, more: Span) -> Span { span.map(it => it.joined(more)) else more }

// Lane 0 begins at the cut's spot.
pub type Silhouette { first_lane: Int, lanes: List<Span> }

pub fn Silhouette.new(outlines: [List<Point>], allowance: Int) -> Silhouette {
  bounds = Bounds.of(outlines.flat_map(outline => outline))
  edges = outlines.flat_map(outline => geometry.edges(outline))
  first_lane = (bounds.low.across - allowance).floor_div(lane_width)
  end_lane = (bounds.high.across + allowance).ceil_div(lane_width)
  lanes = List.filled_by(end_lane - first_lane, i => {
    start = (first_lane + i) * lane_width
    span = span_within(edges, start - allowance, start + lane_width + allowance)
    Span { from: span.from - allowance, to: span.to + allowance }
  })

  Silhouette { first_lane, lanes }
}

// How far the edges reach along the cloth, between two lines that run with the grain.
fn span_within(edges: [Edge], low: Int, high: Int) -> Span {
  var span: Span? = none
  for edge in edges {
    start = max(low, min(edge.from.across, edge.to.across))
    end = min(high, max(edge.from.across, edge.to.across))
    if start <= end {
      span = widen(span, span_at(edge, start).joined(span_at(edge, end)))
    }
  }

  span else panic("an outline has no gap, so it passes through each of its lanes")
}

// Where an edge meets a line that runs with the grain, rounded outward.
fn span_at(edge: Edge, across: Int) -> Span {
  run = edge.to.minus(edge.from)
  if run.across == 0 {
    return Span {
      from: min(edge.from.along, edge.to.along),
      to: max(edge.from.along, edge.to.along),
    }
  }

  if run.across < 0 {
    return span_at(Edge { from: edge.to, to: edge.from }, across)
  }

  rise = run.along * (across - edge.from.across)
  Span {
    from: edge.from.along + rise.floor_div(run.across),
    to: edge.from.along + rise.ceil_div(run.across),
  }
}

// For each number of lanes by which one cut may be shifted past another, the distances along the
// cloth at which they'd collide. It's worked out once, and then looked up all through a search.
pub type Clearance { first_shift: Int, collisions: List<Span> }

pub fn Clearance.new(fixed: Silhouette, moving: Silhouette) -> Clearance {
  (fixed_count, moving_count) = (fixed.lanes.size, moving.lanes.size)
  collisions = List.filled_by(fixed_count + moving_count - 1, step => {
    shift = step - (moving_count - 1)
    var from = Int.max_value(), to = Int.min_value()
    for lane in max(0, -shift)..min(moving_count, fixed_count - shift) {
      from = min(from, fixed.lanes[lane + shift].from - moving.lanes[lane].to)
      to = max(to, fixed.lanes[lane + shift].to - moving.lanes[lane].from)
    }

    Span { from, to }
  })

  Clearance { first_shift: fixed.first_lane - moving.first_lane - (moving_count - 1), collisions }
}

// Where the moving cut's spot can't be, along the cloth, if it's at `across` and the fixed cut's
// spot is at `fixed`. It's none if they pass each other by.
pub fn Clearance.blocked(self, fixed: Point, across: Int) -> Span? {
  // A cut that's between two shifts has to clear both.
  near = @collisions.get((across - fixed.across).floor_div(lane_width) - @first_shift)
  far = @collisions.get((across - fixed.across).ceil_div(lane_width) - @first_shift)
  span = if near is some(found) { widen(far, found) } else { try far }
  Span { from: fixed.along + span.from, to: fixed.along + span.to }
}
