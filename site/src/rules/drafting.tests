import ./helpers { Spoke, at, pattern_of, polygon, rectangle, seam, starred }
import ./measures { distance_outside }
import ./pairing
import ./piece { Cutting }

// The first panel has a notch on a corner, one on an edge, and one in its middle.
fn notched() -> Pattern {
  seams = [at(100, 0), at(100, 100), at(50, 100)].map(notch => seam(1, notch, 2, at(0, 0)))
  pattern_of([rectangle(100, 200), rectangle(100, 200)], allowance: 10, seams: seams)
}

fn notches(pattern: Pattern) -> List<Point> { pattern.seams.map(it => it.first.at) }

fn with_corner_moved(index: Size, to: Point) -> Pattern {
  replace_piece(notched(), 1, notched().piece(1).with_corner_at(index, to)).pattern
}

test "notches follow a corner, stay on an edge, and are left alone in the middle" {
  expect notches(with_corner_moved(1, at(140, 0))) == [at(140, 0), at(120, 100), at(50, 100)]
}

test "a piece that grows up and to the left is squared up, with its notches" {
  grown = with_corner_moved(0, at(-30, -20))
  expect grown.piece(1).corners[0].at == at(0, 0)
  expect notches(grown) == [at(130, 20), at(130, 120), at(80, 120)]
  expect grown.seams[0].second.at == at(0, 0)
}

test "resizing stretches the notches too" {
  expect notches(resize(notched(), 1, 200, 100).pattern) == [at(200, 0), at(200, 50), at(100, 50)]
}

test "flipping a piece keeps the same edges sewn together" {
  flipped = flip(notched(), 1).pattern
  expect notches(flipped) == [at(0, 0), at(0, 100), at(50, 100)]
  expect flipped.seams.all(it => it.joins_opposites) and flip(flipped, 1).pattern == notched()
}

test "a corner on the fold slides along it, and no other can cross it" {
  half = rectangle(100, 200, cutting: :on_fold)
  expect half.with_corner_at(0, at(30, 20)).corners[0].at == at(0, 20)
  expect half.with_corner_at(1, at(-30, -20)).corners[1].at == at(0, -20)
}

test "a piece's seams are removed with it, and its id can be used again" {
  without = remove_piece(notched(), 1)
  expect without.seams.is_empty() and without.pieces.keys() == [2]
  expect add_piece(without, rectangle(50, 50)).pieces.keys() == [2, 1]
}

test "a change that can't be cut is refused" {
  expect with_corner_moved(0, at(200, 100)) fails Refusal.flawed(:crossed)
  diamond = polygon([(0, 50), (50, 0), (100, 50), (50, 100)], cutting: :on_fold)
  expect replace_piece(notched(), 1, diamond) fails Refusal.flawed(:no_fold_edge)

  full = pattern_of(List.filled(max_pieces, rectangle(50, 50)), allowance: 10)
  expect add_piece(full, rectangle(50, 50)) fails Refusal.too_many_pieces
  dozen = Piece { ..rectangle(50, 50, cutting: :pair), copies: 6 }
  crowded = pattern_of(List.filled(6, dozen), allowance: 10)
  expect add_piece(crowded, dozen) fails Refusal.too_many_cuts
}

test "a notch that's left a millimetre outside its piece doesn't stop the change" {
  pattern =
    pattern_of([rectangle(100, 200)], allowance: 10, seams: [seam(1, at(0, 100), 1, at(100, 100))])
  narrower = replace_piece(pattern, 1, polygon([(1, 0), (100, 0), (100, 200), (1, 200)]))
  expect notches(narrower.pattern) == [at(0, 100)]
}

test "stretching a piece doesn't take a notch off it" {
  pattern =
    pattern_of([rectangle(20, 200)], allowance: 10, seams: [seam(1, at(22, 100), 1, at(0, 100))])
  wider = resize(pattern, 1, 1000, 200)
  expect notches(wider.pattern) == [at(1000, 100)] and wider.strayed == [0]
}

test "a notch has to be on its piece, and not just on the paper" {
  hollow = polygon([(0, 0), (50, 0), (50, 50), (100, 50), (100, 100), (0, 100)])
  notch = each(at(25, 25), at(52, 25), at(53, 25), at(101, 101), at(102, 102), at(2000, 2000))
  for joined in [seam(1, notch, 1, at(0, 0)), seam(1, at(0, 0), 1, notch)] {
    if [at(25, 25), at(52, 25), at(101, 101)].has(notch) {
      expect check(pattern_of([hollow], allowance: 10, seams: [joined])) succeeds
    } else {
      expect check(pattern_of([hollow], allowance: 10, seams: [joined])) fails Refusal.stray_notch
    }
  }
}

type Side = Int where 20 <= it <= 3000

type Change =
  | move_corner(u8, i8, i8)
  | curve_corner(u8)
  | add_corner(u8)
  | remove_corner(u8)
  | stretch(Side, Side)
  | mirror
  | cut_as(Cutting)
  | pair_at(u8, u8)
  | slide_notch(u8)

fn changed(take pattern: Pattern, change: Change) -> Pattern {
  var drawn = copy pattern.piece(1)
  (count, bounds) = (drawn.corners.size, drawn.bounds())
  match change {
    :move_corner(i, right, down) =>
      drawn = drawn.with_corner_at(i % count, drawn.corners[i % count].at.plus(at(right, down)))
    :curve_corner(i) => drawn.corners[i % count].is_curved = not drawn.corners[i % count].is_curved
    :add_corner(i) => drawn = drawn.with_corner_after(i % count)
    :remove_corner(i) => _ = drawn.corners.remove(i % count)
    :cut_as(cutting) => drawn.cutting = cutting
    :stretch(width, length) => return resize(pattern, 1, width, length).pattern
    :mirror => return flip(pattern, 1).pattern
    :pair_at(across, along) => {
      near = at(bounds.width() * across / 200, bounds.length() * along / 200)
      notch = Notch { piece: 1, at: pairing.aim(drawn, [], near, 10.0) }
      return pairing.add_seam(pattern, notch, Notch { piece: 2, at: at(0, 0) })
    }
    :slide_notch(along) => {
      pattern.seams[1].first.at = pairing.moved_along(drawn, pattern.seams[1].first.at, along)
      check(pattern)
      return pattern
    }
  }

  replace_piece(pattern, 1, drawn).pattern
}

test "any changes keep each notch on its piece, and none is refused for a notch" (
  changes: [Change; 12],
) {
  var pattern = notched()
  for change in changes {
    pattern = changed(pattern, change) catch refusal {
      expect refusal != :stray_notch
      continue
    }

    outline = pattern.piece(1).outline()
    expect notches(pattern).all(it => distance_outside(outline, it) <= 2.000001)
  }
}

// How far down a point is, or else how far across.
fn level(point: Point, is_down: Bool) -> Int {
  if is_down { point.along } else { point.across }
}

test "wherever a corner goes, a point on any edge keeps its level, or its seam is named" (
  spokes: [Spoke; 6],
  corner: u8,
  shift: (i8, i8),
) {
  before = starred(300, 400, spokes).moved(it => it.plus(at(200, 200)))
  after =
    before.with_corner_at(corner % 6, before.corners[corner % 6].at.plus(at(shift.0, shift.1)))
  if after.flaw() is not none { return }

  // There's a point in the middle of each straight line that the outline is drawn with.
  lines = geometry.edges(before.outline())
  seams = lines.map(it => seam(1, it.from.toward(it.to, 0.5), 2, at(0, 0)))
  reshaped =
    replace_piece(pattern_of([before, rectangle(50, 50)], allowance: 10, seams: seams), 1, after)
  for i, now in geometry.edges(after.outline()) {
    run = lines[i].to.minus(lines[i].from)
    if run.dot(run) < 100 { continue }
    is_down = run.along.abs() > run.across.abs()
    was = seams[i].first.at
    (from, to) = (level(now.from, is_down), level(now.to, is_down))
    point = reshaped.pattern.seams[i].first.at.plus(after.margin())
    if min(from, to) < level(was, is_down) < max(from, to) {
      expect now.is_within(2, point) and not reshaped.strayed.has(i)
    }

    expect after.has_on_outline(point)
    if reshaped.strayed.has(i) {
      expect point == geometry.nearest_on(after.outline(), was)
    } else {
      expect level(point, is_down) == level(was, is_down)
    }
  }
}
