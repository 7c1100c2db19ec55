// Points and outlines. Pieces and their places are in whole millimetres. Only the repeat, and
// what's counted in repeats, is finer (exact.stet).
import ./nearness

// `along` runs with the grain, from the top of a garment toward its hem. `across` runs from selvage
// to selvage.
pub data Point { across: Int, along: Int }

pub fn Point.plus(self, other: Point) -> Point {
  Point { across: @across + other.across, along: @along + other.along }
}

pub fn Point.minus(self, other: Point) -> Point {
  Point { across: @across - other.across, along: @along - other.along }
}

pub fn Point.dot(self, other: Point) -> Int { @across * other.across + @along * other.along }

pub fn Point.distance_to(self, other: Point) -> F64 {
  F64(@across - other.across).hypot(F64(@along - other.along))
}

// The point that's `share` of the way to `other`, to the nearest millimetre.
pub fn Point.toward(self, other: Point, share: F64) -> Point {
  Point {
    across: @across + rounded(F64(other.across - @across) * share),
    along: @along + rounded(F64(other.along - @along) * share),
  }
}

pub fn rounded(length: F64) -> Int { length.round().to_int() else panic("a length is finite") }

// The smallest upright rectangle round some points.
pub data Bounds { low: Point, high: Point }

pub fn Bounds.of(points: [Point]) -> Bounds {
  claim every point in points { result.holds(point) }
  claim points.is_empty() or result.is_touched_by(points)

  first = points.first() else Point { across: 0, along: 0 }
  var low = first, high = first
  for point in points {
    low = Point { across: min(low.across, point.across), along: min(low.along, point.along) }
    high = Point { across: max(high.across, point.across), along: max(high.along, point.along) }
  }

  Bounds { low, high }
}

pub fn Bounds.holds(self, point: Point) -> Bool {
  @low.across <= point.across <= @high.across and @low.along <= point.along <= @high.along
}

// Each of its four sides has a point on it.
pub spec fn Bounds.is_touched_by(self, points: [Point]) -> Bool {
  (any it in points { it.across == @low.across })
    and (any it in points { it.across == @high.across })
    and (any it in points { it.along == @low.along })
    and (any it in points { it.along == @high.along })
}

pub fn Bounds.width(self) -> Int { @high.across - @low.across }
pub fn Bounds.length(self) -> Int { @high.along - @low.along }
pub fn Bounds.middle(self) -> Point { @low.toward(@high, 0.5) }

pub data Edge { from: Point, to: Point }

// An outline is closed, so its last edge leads back to its first point.
pub fn edges(outline: [Point]) -> List<Edge> {
  claim result.size == outline.size
  claim every i, edge in result {
    edge.from == outline[i] and edge.to == outline[if i + 1 < outline.size { i + 1 } else { 0 }]
  }

  List.filled_by(outline.size, i => Edge { from: outline[i], to: outline[(i + 1) % outline.size] })
}

pub fn Edge.nearest_to(self, point: Point) -> Point {
  (run, reach) = (@to.minus(@from), point.minus(@from))
  length_squared = run.across * run.across + run.along * run.along
  if length_squared == 0 { return @from }
  share = F64(reach.across * run.across + reach.along * run.along) / F64(length_squared)
  @from.toward(@to, share.clamp(0.0, 1.0))
}

// A place on an edge, which is `top` over `bottom` of the way along it.
pub spec data Share { top: Int, bottom: Int }

pub spec fn Edge.is_within_at(self, share: Share, reach: Int, point: Point) -> Bool {
  across = (point.across - @from.across) * share.bottom - (@to.across - @from.across) * share.top
  along = (point.along - @from.along) * share.bottom - (@to.along - @from.along) * share.top
  0 <= share.top <= share.bottom
    and share.bottom > 0
    and across * across + along * along <= reach * reach * share.bottom * share.bottom
}

// Whether some place on the edge is no further than `reach` from the point.
pub fn Edge.is_within(self, reach: Int, point: Point) -> Bool {
  claim result == any share: Share { @is_within_at(share, reach, point) }

  (run, offset) = (@to.minus(@from), point.minus(@from))
  (progress, whole) = (offset.dot(run), run.dot(run))
  prove every share: Share {
    not @is_within_at(share, reach, point)
      or nearness.comes_within(run.across, run.along, offset.across, offset.along, reach)
  } by {
    nearness.none_is_nearer(
      run.across, run.along, offset.across, offset.along, reach, share.top, share.bottom,
    )
  }

  if progress <= 0 {
    prove @is_within_at(Share { top: 0, bottom: 1 }, reach, point)
      == (offset.dot(offset) <= reach * reach)
    return offset.dot(offset) <= reach * reach
  }

  if progress >= whole {
    past = point.minus(@to)
    prove @is_within_at(Share { top: 1, bottom: 1 }, reach, point)
      == (past.dot(past) <= reach * reach)
    return past.dot(past) <= reach * reach
  }

  aside = @side_of(point)
  proof foot_is_as_near(run.across, run.along, offset.across, offset.along, reach)
  prove if aside * aside <= reach * reach * whole {
    @is_within_at(Share { top: progress, bottom: whole }, reach, point)
  }

  aside * aside <= reach * reach * whole
}

// The foot of the perpendicular from (x, y) to the line through (a, b).
proof fn foot_is_as_near(a: Int, b: Int, x: Int, y: Int, reach: Int) {
  spec whole = a * a + b * b
  spec aside = a * y - b * x
  spec across = x * whole - a * (x * a + y * b)
  spec along = y * whole - b * (x * a + y * b)
  claim if aside * aside <= reach * reach * whole {
    across * across + along * along <= reach * reach * whole * whole
  }

  // The point's offset from the foot is all to one side of the line.
  prove across * across + along * along == aside * aside * whole
}

// Where the edge passes this far along the grain, if it does.
pub fn Edge.at_level(self, along: Int) -> Point? {
  if @from.along == @to.along { return none }
  share = F64(along - @from.along) / F64(@to.along - @from.along)
  if 0.0 <= share <= 1.0 { @from.toward(@to, share) } else { none }
}

// This is positive on one side of the edge's line, negative on the other, and zero on it.
fn Edge.side_of(self, point: Point) -> Int {
  (run, reach) = (@to.minus(@from), point.minus(@from))
  run.across * reach.along - run.along * reach.across
}

fn Edge.parts(self, other: Edge) -> Bool {
  (first, second) = (@side_of(other.from), @side_of(other.to))
  (first < 0 and second > 0) or (first > 0 and second < 0)
}

// Edges that only touch don't cross.
pub fn Edge.crosses(self, other: Edge) -> Bool { @parts(other) and other.parts(self) }

pub fn crosses_itself(outline: [Point]) -> Bool {
  all = edges(outline)
  all.any(edge => all.any(other => edge.crosses(other)))
}

pub fn nearest_on(outline: [Point], point: Point) -> Point {
  candidates = edges(outline).map(edge => edge.nearest_to(point))
  candidates.min_by(near => near.distance_to(point).ordered_bits()) else point
}

// A point is inside if a line from it to one side crosses the outline an odd number of times.
pub fn encloses(outline: [Point], point: Point) -> Bool {
  crossings = edges(outline).count(edge => {
    starts_before = edge.from.along <= point.along
    starts_before != (edge.to.along <= point.along) and starts_before == (edge.side_of(point) > 0)
  })

  crossings % 2 == 1
}

// The area is in square millimetres.
pub fn area(outline: [Point]) -> Int {
  doubled = edges(outline).sum(edge => edge.side_of(Point { across: 0, along: 0 }))
  doubled.abs() / 2
}
