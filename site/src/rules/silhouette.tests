import ./geometry { edges }
import ./helpers { at, gap_between, rectangle }

test "two rectangles may come within two seam allowances of each other" {
  shape = Silhouette(edges(rectangle(100, 200).outline()), 10)
  clearance = Clearance(shape, shape)
  expect clearance.blocked(at(30, 1000), 149) == Span { from: 780, to: 1220 }
  expect clearance.blocked(at(30, 1000), 150) is none
  expect clearance.blocked(at(30, 1000), -89) is not none
  expect clearance.blocked(at(30, 1000), -90) is none
}

test "two triangles nest along their long edges" {
  lower = Silhouette(edges([at(0, 0), at(200, 0), at(0, 200)]), 0)
  upper = Silhouette(edges([at(200, 0), at(200, 200), at(0, 200)]), 0)
  expect Clearance(lower, upper).blocked(at(0, 0), 0)?.to == 10
}

type Triangle { corners: [(i8, i8); 3] }

fn Triangle.outline(self, origin: Point) -> List<Point> {
  @corners.map(((across, along)) => at(across, along).plus(origin))
}

test "cuts that just clear each other really are two allowances apart" (
  fixed: Triangle,
  moving: Triangle,
  across: i8,
  extra: u8,
) {
  allowance = 1 + Int(extra) % 50
  clearance = Clearance(
    Silhouette(edges(fixed.outline(at(0, 0))), allowance),
    Silhouette(edges(moving.outline(at(0, 0))), allowance),
  )

  span = clearance.blocked(at(0, 0), across) else Span { from: 0, to: 0 }
  for along in [span.from, span.to] {
    gap = gap_between(fixed.outline(at(0, 0)), moving.outline(at(across, along)))
    expect gap >= F64(2 * allowance)
  }
}
