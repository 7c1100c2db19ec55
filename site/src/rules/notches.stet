// Where a paired point goes when its piece's outline changes.
import ./geometry { Edge, Point, edges }
import ./piece { Corner, Piece }

// A notch that `has_strayed` couldn't keep its place, and is at the nearest on the stitching line.
pub data Landing { at: Point, has_strayed: Bool = false }

// All that becomes of a notch when the piece is redrawn, and then `to` moves it over the paper.
pub fn land(notch: Point, before: Piece, redrawn: Piece, to: fn(Point) -> Point) -> Landing {
  place = kept(notch, before, redrawn)
  (after, at) = (redrawn.moved(to), to(place else notch))

  // A notch may be a hair outside its outline. A stretch can turn that into a long way, and the
  // paper may end at the outline.
  if place is not none and piece.is_on_paper(at) and after.has_point(at) { return Landing { at } }
  Landing { at: geometry.nearest_on(after.outline(), at), has_strayed: true }
}

// It's none if the notch can't be kept in its place on the piece.
fn kept(notch: Point, before: Piece, after: Piece) -> Point? {
  // Only a corner takes a notch both sideways and up or down.
  claim if result is some(now) and not before.corners.has(Corner { at: notch }) {
    now.along == notch.along or now.across == notch.across
  }

  // One that's inside the piece stays put.
  claim if result is some(now) and not before.has_on_outline(notch) { now == notch }

  // Width, Length and Flip move the whole piece over the paper, and redraw nothing.
  if after == before { return notch }

  if not before.has_on_outline(notch) {
    return if after.has_point(notch) { notch } else { none }
  }

  if before_the_move(before, after) is some(start) and start.has_on_outline(notch) {
    corners = before.corners.filter(it => not it.is_curved).map(it => it.at)
    if before.corners.has(Corner { at: notch }) {
      return after.corners[try start.corners.find(Corner { at: notch })].at
    }

    return on_own_edge(notch, edges(start.outline()), edges(after.outline()), corners)
  }

  if after.has_on_outline(notch) { notch } else { none }
}

// The piece that becomes `after` just by moving corners, if there is one. Dragging a + adds its
// corner first.
fn before_the_move(before: Piece, after: Piece) -> Piece? {
  var start = before
  if after.corners.size == before.corners.size + 1 {
    var added = 1
    while added < before.corners.size and before.corners[added] == after.corners[added] {
      added += 1
    }

    start = before.with_corner_after(added - 1)
  }

  is_alike = start.corners.map(it => it.is_curved) == after.corners.map(it => it.is_curved)
  if is_alike { start } else { none }
}

// `was` and `now` are the lines that the outline is drawn with, one for one. An edge has all those
// from one of the sharp `corners` to the next.
fn on_own_edge(notch: Point, was: [Edge], now: [Edge], corners: [Point]) -> Point? {
  claim if result is some(at) { at.along == notch.along or at.across == notch.across }

  nearest = was
    .filter(it => it.from != it.to)
    .min_by(it => it.nearest_to(notch).distance_to(notch).ordered_bits())
  own = was.find_where(it => it == nearest) else panic("an outline has some length")
  if now[own] == was[own] { return notch }

  run = was[own].to.minus(was[own].from)
  if run.along.abs() > run.across.abs() {
    return Point { ..notch, across: try across_at(notch, own, was, now, corners) }
  }

  along =
    try across_at(swapped(notch), own, swapped_lines(was), swapped_lines(now), corners.map(swapped))
  Point { ..notch, along }
}

fn swapped(point: Point) -> Point { Point { across: point.along, along: point.across } }

fn swapped_lines(lines: [Edge]) -> List<Edge> {
  lines.map(it => Edge { from: swapped(it.from), to: swapped(it.to) })
}

// How far across the notch's edge now is, at the notch's level. A curve may pass that level again
// after it has turned back, but that's somewhere else on the seam, so the search stops at a turn.
fn across_at(notch: Point, own: Size, was: [Edge], now: [Edge], corners: [Point]) -> Int? {
  heading = was[own].to.along - was[own].from.along
  var found = List<Int>()
  for step in [1, -1] {
    for count in 0..was.size {
      i = (own + step * count).floor_mod(was.size)
      if [was[i], now[i]].all(it => (it.to.along - it.from.along) * heading < 0) { break }
      if now[i].at_level(notch.along) is some(crossing) {
        found.push(crossing.across)
        break
      }

      if corners.has(if step > 0 { was[i].to } else { was[i].from }) { break }
    }
  }

  found.min_by(it => (it - notch.across).abs())
}
