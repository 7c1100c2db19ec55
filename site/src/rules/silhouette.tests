import ./clearance { Clearances }
import ./geometry { edges }
import ./helpers { at, gap_between, rectangle }

// All the stretches where the moving outline's spot can't be.
fn blocked(fixed: [Point], at: Point, moving: [Point], across: Int, allowance: Int) -> List<Span> {
  var clearances =
    Clearances([Silhouette(edges(fixed), allowance), Silhouette(edges(moving), allowance)])
  var lines: List<List<Span>> = [[]]
  clearances.add_blocked(edit lines, 0, at, 1, [across])
  lines[0]
}

test "two rectangles may come within two seam allowances of each other" {
  shape = rectangle(103, 200).outline()
  expect blocked(shape, at(30, 1000), shape, 152, 10) == [Span { from: 780, to: 1220 }]
  expect blocked(shape, at(30, 1000), shape, 153, 10).is_empty()
  expect not blocked(shape, at(30, 1000), shape, -92, 10).is_empty()
  expect blocked(shape, at(30, 1000), shape, -93, 10).is_empty()
}

test "two triangles nest along their long edges" {
  lower = [at(0, 0), at(200, 0), at(0, 200)]
  upper = [at(200, 0), at(200, 200), at(0, 200)]
  expect blocked(lower, at(0, 0), upper, 0, 0).map(it => it.to).max() == 10
}

type Triangle { corners: [(i8, i8); 3] }

fn Triangle.outline(self, origin: Point) -> List<Point> {
  @corners.map(((across, along)) => at(across, along).plus(origin))
}

test "cuts that just clear each other really are two allowances apart" (
  fixed: Triangle,
  moving: Triangle,
  across: i8,
  extra: u8,
) {
  allowance = 1 + Int(extra) % 50
  spans = blocked(fixed.outline(at(0, 0)), at(0, 0), moving.outline(at(0, 0)), across, allowance)
  for along in [0] + spans.flat_map(it => [it.from, it.to]) {
    if spans.any(it => it.holds(along)) { continue }
    gap = gap_between(fixed.outline(at(0, 0)), moving.outline(at(across, along)))
    expect gap >= F64(2 * allowance)
  }
}
