fn at(across: Int, along: Int) -> Point { Point { across, along } }

// The top right quarter of this 100 mm square is missing.
fn ell() -> List<Point> {
  [at(0, 0), at(50, 0), at(50, 50), at(100, 50), at(100, 100), at(0, 100)]
}

test "an outline's bounds and area" {
  expect Bounds.of(ell()) == Bounds { low: at(0, 0), high: at(100, 100) }
  expect area(ell()) == 7500 and area(ell().reversed()) == 7500
}

test "a point in a hollow is outside" {
  expect encloses(ell(), at(25, 25)) and encloses(ell(), at(25, 50)) and encloses(ell(), at(75, 75))
  expect not encloses(ell(), at(75, 25)) and not encloses(ell(), at(-5, 50))
}

test "the nearest point is on an edge, or at a corner" {
  expect nearest_on(ell(), at(80, 40)) == at(80, 50)
  expect nearest_on(ell(), at(130, 120)) == at(100, 100)
}

test "a bow tie crosses itself" {
  expect crosses_itself([at(0, 0), at(100, 100), at(100, 0), at(0, 100)])
  expect not crosses_itself(ell())
}
