import ./helpers { at, pattern_of, polygon, rectangle }

test "pointing snaps to a marked point, a corner or an edge, and can be inside" {
  panel = rectangle(100, 200)
  expect aim(panel, [at(100, 8)], at(97, 2), 10.0) == at(100, 8)
  expect aim(panel, [], at(97, 4), 10.0) == at(100, 0)
  expect aim(panel, [], at(95, 50), 10.0) == at(100, 50)
  expect aim(panel, [], at(140, 50), 10.0) == at(100, 50)
  expect aim(panel, [], at(60, 50), 10.0) == at(60, 50)
}

test "a notch slides along its slanted edge, and stops at the hem" {
  gore = polygon([(0, 0), (100, 0), (200, 400), (0, 400)])
  expect moved_along(gore, at(125, 100), 300) == at(175, 300)
  expect moved_along(gore, at(60, 100), 300) == at(60, 300)
  expect moved_along(gore, at(125, 100), 900) == at(125, 400)
}

fn joins_opposites(first: Point, second: Point) -> Bool {
  pattern = pattern_of(List.filled(2, rectangle(100, 200, cutting: :pair)), allowance: 10)
  seam_between(
    pattern,
    Notch { piece: 1, at: first },
    Notch { piece: 2, at: second },
  ).joins_opposites
}

test "edges that face the same way are joined left to right" {
  expect joins_opposites(at(100, 100), at(100, 90))
  expect not joins_opposites(at(100, 100), at(0, 90))
  expect not joins_opposites(at(100, 200), at(100, 0))
  expect not joins_opposites(at(100, 100), at(70, 90))
}

test "a single piece can't meet its mirror image, and two points are only paired once" {
  (a, b) = (Notch { piece: 1, at: at(0, 50) }, Notch { piece: 1, at: at(100, 50) })
  tube = add_seam(pattern_of([rectangle(100, 200)], allowance: 10), a, b)
  expect add_seam(tube, a, a) fails Refusal.no_mirror_image
  expect add_seam(tube, b, a) fails Refusal.already_paired
}
