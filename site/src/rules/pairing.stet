// Choosing the points of a seam.
import ./drafting { Refusal }
import ./geometry { Point }
import ./pattern { Notch, Pattern, Seam }
import ./piece { Piece }

// The point that someone means by pointing at `near`. Within `reach`, one of the `marked` points is
// preferred, then a sharp corner, and then the outline.
pub fn aim(piece: Piece, marked: [Point], near: Point, reach: F64) -> Point {
  on_outline = geometry.nearest_on(piece.outline(), near)
  corners = piece.corners.filter(it => not it.is_curved).map(it => it.at)
  if nearest_within(marked, near, reach) is some(point) { return point }
  if nearest_within(corners, near, reach) is some(point) { return point }
  if on_outline.distance_to(near) <= reach { on_outline } else { piece.nearest_point(near) }
}

fn nearest_within(points: [Point], near: Point, reach: F64) -> Point? {
  points
    .filter(it => it.distance_to(near) <= reach)
    .min_by(it => it.distance_to(near).ordered_bits())
}

// Moves a notch up or down its piece. One that's on the outline follows the nearest edge.
pub fn moved_along(piece: Piece, notch: Point, along: Int) -> Point {
  wanted = Point { ..notch, along }
  if not piece.has_on_outline(notch) { return piece.nearest_point(wanted) }
  crossings = geometry.edges(piece.outline()).filter_map(edge => edge.at_level(along))
  crossings.min_by(it => (it.across - notch.across).abs()) else piece.nearest_point(wanted)
}

// The likeliest seam between two points. Two left edges can only meet, or two right edges, if one
// of the pieces is mirrored. That's also how a point meets itself, down a centre seam.
pub fn seam_between(pattern: Pattern, first: Notch, second: Notch) -> Seam {
  (one, other) = (pattern.piece(first.piece), pattern.piece(second.piece))
  has_mirror = one.cutting != :single or other.cutting != :single
  if first == second and not has_mirror { fail Refusal.no_mirror_image }

  (a, b) = (bearing(one, first.at), bearing(other, second.at))
  are_on_edges = one.has_on_outline(first.at) and other.has_on_outline(second.at)
  is_hem_to_top = a.along * b.along < 0
  face_the_same_way = are_on_edges and a.across == b.across and not is_hem_to_top
  Seam { first, second, joins_opposites: first == second or (has_mirror and face_the_same_way) }
}

// Across, it's -1 in the piece's left half and 1 in its right. Along, it's -1 in the top quarter, 1
// in the bottom quarter, and 0 between them.
fn bearing(piece: Piece, point: Point) -> Point {
  bounds = piece.bounds()
  offset = point.minus(bounds.middle())
  is_near_an_end = 4 * offset.along.abs() > bounds.length()
  Point {
    across: if offset.across < 0 { -1 } else { 1 },
    along: if not is_near_an_end { 0 } else if offset.along < 0 { -1 } else { 1 },
  }
}

pub fn add_seam(take pattern: Pattern, first: Notch, second: Notch) -> Pattern {
  ends = [(first, second), (second, first)]
  if pattern.seams.any(it => ends.has((it.first, it.second))) { fail Refusal.already_paired }
  pattern.seams.push(seam_between(pattern, first, second))
  drafting.check(pattern)
  pattern
}
