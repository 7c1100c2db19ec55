import ./helpers { at, polygon, rectangle }
import ./measures { distance_outside }

test "a curve bends toward its corner, and ends at the next" {
  var piece = rectangle(400, 400)
  piece.corners[1].is_curved = true
  expect piece.outline().has(at(300, 100)) and not piece.outline().has(at(400, 0))
  expect piece.bounds() == Bounds { low: at(0, 0), high: at(400, 400) }
  expect piece.flaw() is none
}

// Every claim about a piece goes by its outline, so this checks a curve against its formula.
test "a curve keeps to its parabola, between sharp corners or other curves" (
  points: [(u8, u8); 3],
  curves: (Bool, Bool),
) {
  [before, middle, after] = points.map(it => at(8 * Int(it.0), 8 * Int(it.1))) else return
  outline = outline_of([
    Corner { at: middle, is_curved: true },
    Corner { at: after, is_curved: curves.1 },
    Corner { at: before, is_curved: curves.0 },
  ])

  // Beside another curve, it ends halfway there.
  start = if curves.0 {
    at((before.across + middle.across) / 2, (before.along + middle.along) / 2)
  } else {
    before
  }

  end = if curves.1 {
    at((after.across + middle.across) / 2, (after.along + middle.along) / 2)
  } else {
    after
  }

  for step in 1..=8 {
    (a, b, c) = ((8 - step) * (8 - step), 2 * step * (8 - step), step * step)
    across = a * start.across + b * middle.across + c * end.across
    along = a * start.along + b * middle.along + c * end.along
    point = outline[step - 1]
    expect (64 * point.across - across).abs() <= 64 and (64 * point.along - along).abs() <= 64
  }
}

test "each flaw is named" {
  expect polygon([(0, 0), (100, 100)]).flaw() == :too_few_corners
  expect rectangle(100, 3001).flaw() == :too_large and rectangle(100, 3000).flaw() is none
  expect rectangle(19, 100).flaw() == :too_small and rectangle(20, 20).flaw() is none
  expect polygon([(0, 0), (100, 100), (200, 200)]).flaw() == :too_small
  expect polygon([(0, 0), (100, 100), (100, 0), (0, 100)]).flaw() == :crossed
}

test "a piece on the fold needs a whole edge there, and not just a corner" {
  expect polygon([(0, 50), (100, 0), (100, 100)], cutting: :on_fold).flaw() == :no_fold_edge
  expect polygon([(0, 0), (100, 50), (0, 100)], cutting: :on_fold).flaw() is none
}

test "a point beside a piece is brought onto it" {
  expect rectangle(100, 200).nearest_point(at(130, 80)) == at(100, 80)
  expect rectangle(100, 200).nearest_point(at(30, 80)) == at(30, 80)
}

test "a point that's just outside a piece only stays there if it's given leeway" {
  panel = rectangle(100, 200)
  expect panel.nearest_point(at(101, 80)) == at(100, 80)
  expect panel.nearest_point(at(102, 80), leeway: on_the_line) == at(102, 80)
  expect panel.nearest_point(at(103, 80), leeway: on_the_line) == at(100, 80)
}

test "a piece has the points that are inside it or within 2 mm, and no others" (
  corners: [(u8, u8, Bool); 5],
  near: (u8, u8),
) {
  piece = Piece {
    name: "Panel",
    corners: corners.map(it => Corner { at: at(it.0 % 40, it.1 % 40), is_curved: it.2 }),
  }

  point = at(Int(near.0) % 50 - 5, Int(near.1) % 50 - 5)
  expect piece.has_point(point) == (distance_outside(piece.outline(), point) <= 2.000001)
  expect piece.has_point(piece.nearest_point(point))
}
