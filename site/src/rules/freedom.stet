// Where each cut may still go. At first that's anywhere between the selvages. Once a cut is fixed,
// its partners, and theirs in turn, are held to the spots where their seams match.
import ./cuts { Spot, on_side, turned_if }
import ./geometry { Bounds, Point }
import ./layout { Layout, Placed }
import ./matching
import ./pattern { Seam }
import ./stops { Stops }
import ./ties { Ties }

// A cut that may go anywhere across the cloth is tried at steps of this size.
const search_step = 20

// Cuts are known by their positions in the layout. The ties hold each one's place in the plaid, and
// have one more entry, for the cloth itself.
pub type Freedom {
  repeat: Point,
  half_width: Int,
  is_one_way: Bool,
  is_on_fold: List<Bool>,
  upright_bounds: List<Bounds>,
  along: Ties,
  across: Ties,
}

// This ignores where the layout's cuts are now.
pub fn Freedom.new(layout: Layout) -> Freedom {
  origin = Spot { at: Point { across: 0, along: 0 } }
  var freedom = Freedom {
    repeat: layout.cloth.repeat(),
    half_width: layout.cloth.half_width(),
    is_one_way: layout.cloth.is_one_way,
    is_on_fold: layout.placed.map(it => it.cut.hand == :both),
    upright_bounds: layout.placed.map(it => layout.bounds(Placed { ..it, spot: origin })),
    along: Ties(layout.placed.size + 1),
    across: Ties(layout.placed.size + 1),
  }

  for position, it in layout.placed {
    if it.cut.hand == :both { freedom.across.tie(layout.placed.size, position, 0) }
  }

  for seam in layout.pattern.seams { freedom.tie_seam(layout.placed, seam) }
  freedom
}

fn Freedom.tie_seam(edit self, placed: [Placed], seam: Seam) {
  for join in matching.joins(placed, seam) {
    (first, second) = (join.first, join.second)
    gap = on_side(seam.first.at, first.side).minus(on_side(seam.second.at, second.side))
    if seam.stripes.matches_along { @along.tie(first.position, second.position, gap.along) }
    if seam.stripes.matches_across { @across.tie(first.position, second.position, gap.across) }
  }
}

fn Freedom.cloth_entry(self) -> Size { @is_on_fold.size }

// Fixes a cut at a spot, and says whether that was on its stripes.
pub fn Freedom.fix(edit self, position: Size, spot: Spot) -> ignorable Bool {
  is_on_stripes = @stops_along(position, spot.is_turned).has(spot.at.along)
    and @stops_across(position, spot.is_turned).has(spot.at.across)
  place = turned_if(spot.at, spot.is_turned)
  @along.tie(@cloth_entry(), position, place.along)
  @across.tie(@cloth_entry(), position, place.across)
  is_on_stripes
}

pub fn Freedom.stops_along(self, position: Size, is_turned: Bool) -> Stops {
  stops_for(@along.gap(@cloth_entry(), position), @repeat.along, is_turned)
}

pub fn Freedom.stops_across(self, position: Size, is_turned: Bool) -> Stops {
  stops_for(@across.gap(@cloth_entry(), position), @repeat.across, is_turned)
}

// Whether the cut is held to stripes along the cloth, and whether it is across.
pub fn Freedom.is_tied(self, position: Size) -> (Bool, Bool) {
  (
    @along.gap(@cloth_entry(), position) is not none,
    @across.gap(@cloth_entry(), position) is not none,
  )
}

fn stops_for(place: Int?, repeat: Int, is_turned: Bool) -> Stops {
  tied = place else return stops.anywhere
  Stops { through: if is_turned { -tied } else { tied }, step: repeat }
}

pub fn Freedom.allows_turning(self) -> Bool { not @is_one_way }

// The room that a cut takes round its spot.
pub fn Freedom.bounds(self, position: Size, is_turned: Bool) -> Bounds {
  upright = @upright_bounds[position]
  if not is_turned { return upright }
  Bounds { low: turned_if(upright.high, true), high: turned_if(upright.low, true) }
}

// The first place along the cloth where the cut is on its stripes, and clear of the cut end.
pub fn Freedom.first_along(self, position: Size, is_turned: Bool) -> Int {
  @stops_along(position, is_turned).at_or_after(-@bounds(position, is_turned).low.along)
}

// The places across the cloth where a cut may go, from `low` to `high`, which are two of them.
data Range { low: Int, high: Int, stops: Stops }

// There's always somewhere. A cut that can't reach its stripe between the selvages leaves the
// stripe, and one that's too wide goes in the middle.
fn Freedom.range_across(self, position: Size, is_turned: Bool) -> Range {
  if @is_on_fold[position] { return Range { low: 0, high: 0, stops: stops.anywhere } }
  bounds = @bounds(position, is_turned)
  (low, high) = (-@half_width - bounds.low.across, @half_width - bounds.high.across)
  middle = (low + high) / 2
  if low > high {
    return Range { low: middle, high: middle, stops: stops.anywhere }
  }

  stripes = @stops_across(position, is_turned)
  if stripes.at_or_after(low) > high { return Range { low, high, stops: stops.anywhere } }
  Range { low: stripes.at_or_after(low), high: stripes.at_or_before(high), stops: stripes }
}

// The places across the cloth that are worth trying, in order.
pub fn Freedom.choices_across(self, position: Size, is_turned: Bool) -> List<Int> {
  range = @range_across(position, is_turned)
  if range.stops != stops.anywhere or range.low == range.high {
    return range.stops.between(range.low, range.high)
  }

  steps = Stops { through: 0, step: search_step }
  [range.low] + steps.between(range.low + 1, range.high - 1) + [range.high]
}

// The nearest spot to `wish` that the cut may take, whether or not another is in the way.
pub fn Freedom.snap(self, position: Size, wish: Spot) -> Spot {
  is_turned = wish.is_turned and not @is_one_way
  range = @range_across(position, is_turned)
  across = range.stops.nearest(wish.at.across).clamp(range.low, range.high)
  along =
    max(@stops_along(position, is_turned).nearest(wish.at.along), @first_along(position, is_turned))
  Spot { at: Point { across, along }, is_turned }
}

// The freedom that's left to one cut by the others that are pinned.
pub fn among_pins(layout: Layout, position: Size) -> Freedom {
  var freedom = Freedom(layout)
  for other, it in layout.placed {
    if it.is_pinned and other != position { freedom.fix(other, it.spot) }
  }

  freedom
}

// Moves one cut as near to `wish` as its pinned partners allow, pins it, and slides its loose
// partners onto the same stripes. Cuts may overlap afterward, until the packer has settled them.
pub fn slide(layout: Layout, position: Size, wish: Spot) -> Layout {
  var freedom = among_pins(layout, position), placed = layout.placed
  placed[position].spot = freedom.snap(position, wish)
  placed[position].is_pinned = true
  freedom.fix(position, placed[position].spot)
  for other, it in layout.placed {
    if it.is_pinned or other == position { continue }
    placed[other].spot = freedom.snap(other, it.spot)
    freedom.fix(other, placed[other].spot)
  }

  Layout(layout.cloth, layout.pattern, placed)
}
