import ./helpers { at, distance_outside, polygon, rectangle }

test "a curve bends toward its corner, and ends at the next" {
  var piece = rectangle(400, 400)
  piece.corners[1].is_curved = true
  expect piece.outline().has(at(300, 100)) and not piece.outline().has(at(400, 0))
  expect piece.bounds() == Bounds { low: at(0, 0), high: at(400, 400) }
  expect piece.flaw() is none
}

test "each flaw is named" {
  expect polygon([(0, 0), (100, 100)]).flaw() == :too_few_corners
  expect rectangle(100, 3001).flaw() == :too_large and rectangle(100, 3000).flaw() is none
  expect rectangle(19, 100).flaw() == :too_small and rectangle(20, 20).flaw() is none
  expect polygon([(0, 0), (100, 100), (200, 200)]).flaw() == :too_small
  expect polygon([(0, 0), (100, 100), (100, 0), (0, 100)]).flaw() == :crossed
}

test "a piece on the fold needs a whole edge there, and not just a corner" {
  expect polygon([(0, 50), (100, 0), (100, 100)], cutting: :on_fold).flaw() == :no_fold_edge
  expect polygon([(0, 0), (100, 50), (0, 100)], cutting: :on_fold).flaw() is none
}

test "a point beside a piece is brought onto it" {
  expect rectangle(100, 200).nearest_point(at(130, 80)) == at(100, 80)
  expect rectangle(100, 200).nearest_point(at(30, 80)) == at(30, 80)
}

test "a piece has the points that are inside it or within 2 mm, and no others" (
  corners: [(u8, u8, Bool); 5],
  near: (u8, u8),
) {
  piece = Piece {
    name: "Panel",
    corners: corners.map(it => Corner { at: at(it.0 % 40, it.1 % 40), is_curved: it.2 }),
  }

  point = at(Int(near.0) % 50 - 5, Int(near.1) % 50 - 5)
  expect piece.has_point(point) == (distance_outside(piece.outline(), point) <= 2.000001)
  expect piece.has_point(piece.nearest_point(point))
}
