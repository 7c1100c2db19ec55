// Where one cut's spot can't be, given another's.
import ./geometry { Point }
import ./silhouette { Silhouette, Span }

// Offsets across the cloth are worked out this many at a time.
const band_width = 10

// Two rows of teeth can mesh in too many ways to try. Past this many, the shorter row is taken to
// be solid, which still lets it lie in any hollow of the longer.
const most_meshings = 16

// Two cuts collide if one's spot is from `first` to `last` across from the other's, and within the
// span along.
data Block { first: Int, last: Int, span: Span }

// Shapes are known by their positions. For each pair, a band's blocks are worked out when they're
// first wanted, and then looked up all through a search.
pub type Clearances { shapes: List<Silhouette>, bands: List<List<List<Block>?>> }

pub fn Clearances.new(take shapes: List<Silhouette>) -> Clearances {
  Clearances { bands: List.filled_by(shapes.size * shapes.size, _ => List()), shapes }
}

// For each of some places across the cloth, adds the stretches of its length where the moving
// shape's spot can't be, if the fixed shape's spot is `at`.
pub fn Clearances.add_blocked(
  edit self,
  edit blocked: List<List<Span>>,
  fixed: Size,
  at: Point,
  moving: Size,
  places: [Int],
) {
  // Two shapes collide in the same ways whichever is moving, so they share their bands.
  is_swapped = moving < fixed
  (one, other) = (min(fixed, moving), max(fixed, moving))
  start = @shapes[one].low - @shapes[other].high
  end = @shapes[one].high - @shapes[other].low
  first_band = start.floor_div(band_width)
  edit bands = @bands[one * @shapes.size + other]
  while bands.size <= end.floor_div(band_width) - first_band { bands.push(none) }

  for i, across in places {
    offset = if is_swapped { at.across - across } else { across - at.across }
    if offset <= start or offset >= end { continue }
    band = offset.floor_div(band_width)
    if bands[band - first_band] is none {
      bands[band - first_band] = band_of(@shapes[one], @shapes[other], band * band_width)
    }

    for it in bands[band - first_band] else panic("it was just worked out") {
      if offset < it.first or offset > it.last { continue }
      if is_swapped {
        add_span(edit blocked[i], at.along - it.span.to, at.along - it.span.from)
      } else {
        add_span(edit blocked[i], at.along + it.span.from, at.along + it.span.to)
      }
    }
  }
}

// Cuts are mostly laid one after another, so a new stretch usually runs on from the last.
fn add_span(edit spans: List<Span>, from: Int, to: Int) {
  if spans.is_empty() or not absorb(edit spans[spans.size - 1], from, to) {
    spans.push(Span { from, to })
  }
}

// Grows to take in another stretch, unless there's a clear place between them.
fn absorb(edit span: Span, from: Int, to: Int) -> Bool {
  if to <= span.from or span.to <= from { return false }
  span.from = min(span.from, from)
  span.to = max(span.to, to)
  true
}

fn band_of(fixed: Silhouette, moving: Silhouette, start: Int) -> List<Block> {
  end = start + band_width
  var blocks = List<Block>(), passed = 0
  for lane in moving.lanes {
    while passed < fixed.lanes.size and fixed.lanes[passed].high <= lane.low + start { passed += 1 }
    for other in fixed.lanes[passed..] {
      first = max(start, other.low - lane.high + 1)
      if first >= end { break }
      last = min(end, other.high - lane.low) - 1
      add_lanes(edit blocks, first, last, other.spans, lane.spans)
    }
  }

  // Widest first, since those that only hold for part of the band are mostly inside them.
  var few = List<Block>()
  for it in blocks.sorted_by(block => block.first - block.last) {
    add(edit few, it.first, it.last, it.span.from, it.span.to)
  }

  few
}

fn add_lanes(edit blocks: List<Block>, first: Int, last: Int, fixed: [Span], moving: [Span]) {
  if fixed.size > 1 and moving.size > 1 and fixed.size * moving.size > most_meshings {
    (one, other) = (whole(fixed), whole(moving))
    if one.length() < other.length() { return add_lanes(edit blocks, first, last, [one], moving) }
    return add_lanes(edit blocks, first, last, fixed, [other])
  }

  for own in moving {
    for it in fixed {
      add(edit blocks, first, last, it.from - own.to, it.to - own.from)
    }
  }
}

fn whole(spans: [Span]) -> Span { Span { from: spans[0].from, to: spans[spans.size - 1].to } }

// Most blocks overlap, so a band needs only a few.
fn add(edit blocks: List<Block>, first: Int, last: Int, from: Int, to: Int) {
  for edit it in blocks {
    if first < it.first or last > it.last { continue }
    if it.span.from <= from and to <= it.span.to { return }
    if first == it.first and last == it.last and absorb(edit it.span, from, to) { return }
  }

  blocks.push(Block { first, last, span: Span { from, to } })
}

// The offsets across the cloth at which an upright edge of the moving shape just touches one of the
// fixed shape's. Each shape gives its outermost walls, up to `depth` on each side.
pub fn Clearances.contacts(self, fixed: Size, moving: Size, depth: Size) -> List<Int> {
  (one, other) = (@shapes[fixed], @shapes[moving])
  var offsets = List<Int>()
  for (walls, facing) in [(one.high_walls, other.low_walls), (one.low_walls, other.high_walls)] {
    for wall in walls[..min(depth, walls.size)] {
      for it in facing[..min(depth, facing.size)] { offsets.push(wall - it) }
    }
  }

  offsets
}
