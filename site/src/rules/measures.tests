// Slow and plain measures of a layout, which the tests hold the program to.
import ./cloth { Repeat, Shrinkage }
import ./cuts { Side }
import ./geometry { Bounds, Point }
import ./layout { Layout, Placed }
import ./matching
import ./pattern { Notch, Seam }
import ./purchase

// Checks the layout against its outlines, with none of the packer's shortcuts. Only a cut that's
// too wide may overhang, and then there's no length to buy.
pub fn expect_can_be_cut(layout: Layout, may_be_too_wide: Bool = false) {
  allowance = layout.pattern.allowance
  for i, it in layout.placed {
    for outline in layout.outlines(it) {
      expect outline.all(point => point.along >= allowance)
      expect spare_width(layout, it) < 0
        or outline.all(point => point.across.abs() + allowance <= layout.cloth.half_width())
      for other in layout.placed[..i].flat_map(earlier => layout.outlines(earlier)) {
        expect are_far_apart(outline, other) or gap_between(outline, other) >= F64(2 * allowance)
      }
    }
  }

  does_fit = layout.placed.all(it => spare_width(layout, it) >= 0)
  expect does_fit or may_be_too_wide
  expect (purchase.allotment(layout) is not none) == does_fit
}

// How much of the cloth's width a cut leaves, which is negative if it's too wide.
pub fn spare_width(layout: Layout, placed: Placed) -> Int {
  drawn = layout.pattern.piece(placed.cut.piece).bounds()
  width = if placed.cut.hand == :both { 2 * drawn.high.across } else { drawn.width() }
  2 * layout.cloth.half_width() - width - 2 * layout.pattern.allowance
}

// This only saves time. No two allowances come to 11 cm.
fn are_far_apart(one: [Point], other: [Point]) -> Bool {
  (a, b) = (Bounds.of(one), Bounds.of(other))
  max(a.low.along - b.high.along, b.low.along - a.high.along) > 110
}

// The slow and plain way to find how far apart two outlines are. It's 0 if they overlap.
pub fn gap_between(first: [Point], second: [Point]) -> F64 {
  if geometry.encloses(first, second[0]) or geometry.encloses(second, first[0]) { return 0.0 }
  var gap = F64.infinity()
  for a in geometry.edges(first) {
    for b in geometry.edges(second) {
      if a.crosses(b) { return 0.0 }
      gap = min(gap, min(distance_from(a, b.from), distance_from(b, a.from)))
    }
  }

  gap
}

// How far a point is from a piece, which is 0 if the outline winds round it an odd number of times.
pub fn distance_outside(outline: [Point], point: Point) -> F64 {
  var angle = 0.0, distance = F64.infinity()
  for edge in geometry.edges(outline) {
    (a, b) = (edge.from.minus(point), edge.to.minus(point))
    angle += F64(a.across * b.along - a.along * b.across)
      .atan2(F64(a.across * b.across + a.along * b.along))
    distance = min(distance, distance_from(edge, point))
  }

  if geometry.rounded(angle.to_degrees() / 360.0) % 2 == 0 { distance } else { 0.0 }
}

fn distance_from(edge: geometry.Edge, point: Point) -> F64 {
  (run, reach) = (edge.to.minus(edge.from), point.minus(edge.from))
  (x, y) = (F64(run.across), F64(run.along))
  share = ((F64(reach.across) * x + F64(reach.along) * y) / max(x * x + y * y, 1.0)).clamp(0.0, 1.0)
  (F64(reach.across) - share * x).hypot(F64(reach.along) - share * y)
}

// No seam is flagged, and the slow measure agrees.
pub fn expect_matched(layout: Layout) {
  expect matching.flag_count(layout) == 0
  expect layout.pattern.seams.all(it => is_on_stripes(layout, it))
}

// Whether every copy and side of a seam is under a millimetre from the same part of the repeat.
// This is the slow and plain way, which goes by the cloth's own fields.
pub fn is_on_stripes(layout: Layout, joined: Seam) -> Bool {
  cloth = layout.cloth
  for (first, first_side) in places_of(layout, joined.first) {
    for (second, second_side) in places_of(layout, joined.second) {
      if (first_side != second_side) != joined.joins_opposites { continue }
      apart = first.minus(second)
      along = is_whole_repeats(apart.along, cloth.repeat_along, cloth.shrinkage_along)
      across = is_whole_repeats(apart.across, cloth.repeat_across, cloth.shrinkage_across)
      if (joined.stripes != :long and not along) or (joined.stripes != :cross and not across) {
        return false
      }
    }
  }

  true
}

pub fn places_of(layout: Layout, notch: Notch) -> List<(Point, Side)> {
  layout.placed.filter(it => it.cut.piece == notch.piece).flat_map(it => {
    it.cut.sides()
      .map(side => (cuts.turned_if(it.spot.locate(notch.at, side), it.spot.is_turned), side))
  })
}

fn is_whole_repeats(distance: Int, repeat: Repeat, shrinkage: Shrinkage) -> Bool {
  (step, millimetre) = (repeat.units * (10_000 - shrinkage.units), 1_000_000_000)
  var rest = distance.abs() * millimetre
  while rest >= millimetre { rest -= step }
  rest > -millimetre
}
