import ./geometry { edges }
import ./helpers { at, polygon, rectangle }
import ./measures { gap_between }

// All the stretches where the moving outline's spot can't be.
fn blocked(fixed: [Point], at: Point, moving: [Point], across: Int, allowance: Int) -> List<Span> {
  var clearances =
    Clearances([Silhouette(edges(fixed), allowance), Silhouette(edges(moving), allowance)])
  var lines: List<List<Span>> = [[]]
  clearances.add_blocked(edit lines, 0, at, 1, [across])
  lines[0]
}

test "two rectangles may come within two seam allowances of each other" {
  shape = rectangle(103, 200).outline()
  expect blocked(shape, at(30, 1000), shape, 152, 10) == [Span { from: 780, to: 1220 }]
  expect blocked(shape, at(30, 1000), shape, 153, 10).is_empty()
  expect not blocked(shape, at(30, 1000), shape, -92, 10).is_empty()
  expect blocked(shape, at(30, 1000), shape, -93, 10).is_empty()
}

test "two triangles nest along their long edges" {
  lower = [at(0, 0), at(200, 0), at(0, 200)]
  upper = [at(200, 0), at(200, 200), at(0, 200)]
  expect blocked(lower, at(0, 0), upper, 0, 0).map(it => it.to).max() == 10
}

type Triangle { corners: [(i8, i8); 3] }

fn Triangle.outline(self, origin: Point) -> List<Point> {
  @corners.map(((across, along)) => at(across, along).plus(origin))
}

test "cuts that just clear each other really are two allowances apart" (
  fixed: Triangle,
  moving: Triangle,
  across: i8,
  extra: u8,
) {
  allowance = 1 + Int(extra) % 50
  spans = blocked(fixed.outline(at(0, 0)), at(0, 0), moving.outline(at(0, 0)), across, allowance)
  for along in [0] + spans.flat_map(it => [it.from, it.to]) {
    if spans.any(it => it.holds(along)) { continue }
    gap = gap_between(fixed.outline(at(0, 0)), moving.outline(at(across, along)))
    expect gap >= F64(2 * allowance)
  }
}

type Radius = Int where 20 <= it <= 400

// Its corners are on spokes round its middle, so it has deep hollows that face every way.
fn star(radii: [Radius]) -> List<Point> {
  List.filled_by(radii.size, i => {
    angle = (360.0 * F64(i) / F64(radii.size)).to_radians()
    at(geometry.rounded(F64(radii[i]) * angle.cos()), geometry.rounded(F64(radii[i]) * angle.sin()))
  })
}

test "a cut that just clears a sloping hollow really is two allowances from it" (
  fixed: [Radius; 12],
  moving: [Radius; 7],
  is_small: Bool,
  across: i8,
  extra: u8,
) {
  allowance = 1 + Int(extra) % 30
  shrink = if is_small { 10 } else { 1 }
  (one, other) = (star(fixed), star(moving).map(it => at(it.across / shrink, it.along / shrink)))
  spans = blocked(one, at(0, 0), other, 3 * Int(across), allowance)
  for along in [0] + spans.flat_map(it => [it.from, it.to]) {
    offset = at(3 * Int(across), along)
    is_blocked = spans.any(it => it.holds(along))
    does_meet = Silhouette(edges(one), allowance).meets(Silhouette(edges(other), allowance), offset)
    expect is_blocked or not does_meet
    expect does_meet or gap_between(one, other.map(it => it.plus(offset))) >= F64(2 * allowance)
  }
}

fn is_clear(outline: [Point], other: [Point], offset: Point) -> Bool {
  not blocked(outline, at(0, 0), other, offset.across, 10).any(it => it.holds(offset.along))
}

// Its teeth point across the cloth. They're 5 cm thick, and 10 cm apart.
fn comb(teeth: Int) -> List<Point> {
  var outline: List<Point> = [at(0, 0)]
  for tooth in 0..teeth {
    top = 150 * tooth
    outline.extend([at(300, top), at(300, top + 50), at(50, top + 50), at(50, top + 150)])
  }

  outline + [at(0, 150 * teeth)]
}

test "a cut fits each of many hollows, and two with a few teeth mesh" {
  square = rectangle(60, 60).outline()
  for tooth in 0..13 {
    expect is_clear(comb(14), square, at(70, 150 * tooth + 70))
    expect not is_clear(comb(14), square, at(70, 150 * tooth + 71))
  }

  expect is_clear(comb(4), comb(4).map(it => at(-it.across, it.along)), at(370, 75))
}

test "cloth that an outline goes round twice isn't a hollow" {
  // It crosses itself at a corner, which is accepted.
  twice =
    polygon([(0, 0), (400, 0), (400, 400), (0, 400), (0, 0), (300, 100), (300, 300), (100, 300)])
  expect twice.flaw() is none
  expect not is_clear(twice.outline(), rectangle(20, 20).outline(), at(200, 200))
}

test "an upright spike with no width still has its allowance" {
  spiked = polygon([(0, 0), (100, 0), (100, 100), (50, 100), (50, 300), (50, 100), (0, 100)])
  square = rectangle(20, 20).outline()
  expect not is_clear(spiked.outline(), square, at(69, 200))
  expect is_clear(spiked.outline(), square, at(70, 200))
}
