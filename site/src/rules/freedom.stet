// Where each cut may still go. At first that's anywhere between the selvages. Once a cut is fixed,
// its partners, and theirs in turn, are held to the spots where their seams match.
import ./alignment { Alignment, Link }
import ./cuts { Spot, on_side, turned_if }
import ./geometry { Bounds, Point }
import ./layout { Layout, Placed }
import ./matching { Join }
import ./pattern { Seam }
import ./stops { Room, Stops }

// A cut can be taken this far down the cloth, which is further than the largest costume reaches.
pub const table_length = 500_000

// Cuts are known by their positions in the layout.
pub type Freedom {
  half_width: Int,
  is_one_way: Bool,
  is_on_fold: List<Bool>,
  upright_bounds: List<Bounds>,
  along: Alignment,
  across: Alignment,
}

// This ignores where the layout's cuts are now, but for those that are to be `kept` there.
pub fn Freedom.new(layout: Layout, kept: [Size] = []) -> Freedom {
  origin = Spot { at: Point { across: 0, along: 0 } }
  var freedom = Freedom {
    half_width: layout.cloth.half_width(),
    is_one_way: layout.cloth.is_one_way,
    is_on_fold: layout.placed.map(it => it.cut.hand == :both),
    upright_bounds: layout.placed.map(it => layout.bounds(Placed { ..it, spot: origin })),
    along: Alignment(layout.cloth.true_along(), layout.placed.size),
    across: Alignment(layout.cloth.true_across(), layout.placed.size),
  }

  var on_fold = List<Size>()
  for position, it in layout.placed {
    if it.cut.hand == :both { on_fold.push(position) }
    place = turned_if(it.spot.at, it.spot.is_turned).across
    room = if kept.has(position) {
      Room.around(place)
    } else {
      freedom.room_across(position, false)
    }

    freedom.across.confine(position, room)
  }

  for position in on_fold { freedom.across.tie(on_fold[0], position, 0) }
  freedom.tie_seams(layout)
  for position in on_fold { freedom.across.fix(position, false, 0) }
  freedom
}

fn Freedom.tie_seams(edit self, layout: Layout) {
  var along = List<List<Link>>(), across = List<List<Link>>()
  for seam in layout.pattern.seams {
    joins = matching.joins(layout.placed, seam)
    if seam.stripes.matches_along { along.push(links_of(seam, joins, gap => gap.along)) }
    if seam.stripes.matches_across { across.push(links_of(seam, joins, gap => gap.across)) }
  }

  @along.tie_seams(along)
  @across.tie_seams(across)
}

fn links_of(seam: Seam, joins: [Join], one_way: fn(Point) -> Int) -> List<Link> {
  joins.map(join => {
    gap = on_side(seam.first.at, join.first.side).minus(on_side(seam.second.at, join.second.side))
    Link { from: join.first.position, to: join.second.position, gap: one_way(gap) }
  })
}

// Fixes a cut at a spot, and says whether that was on its stripes.
pub fn Freedom.fix(edit self, position: Size, spot: Spot) -> ignorable Bool {
  is_on_cross_stripe = @along.fix(position, spot.is_turned, spot.at.along)
  is_on_long_stripe = @across.fix(position, spot.is_turned, spot.at.across)
  is_on_cross_stripe and is_on_long_stripe
}

pub fn Freedom.stops_along(self, position: Size, is_turned: Bool) -> Stops {
  @along.stops(position, is_turned)
}

// Whether the cut is held to stripes along the cloth, and whether it is across.
pub fn Freedom.is_held(self, position: Size) -> (Bool, Bool) {
  (@along.is_held(position), @across.is_held(position))
}

pub fn Freedom.allows_turning(self) -> Bool { not @is_one_way }

// The room that a cut takes round its spot.
pub fn Freedom.bounds(self, position: Size, is_turned: Bool) -> Bounds {
  upright = @upright_bounds[position]
  if not is_turned { return upright }
  Bounds { low: turned_if(upright.high, true), high: turned_if(upright.low, true) }
}

// The first place along the cloth where the cut is on its stripes, and clear of the cut end.
pub fn Freedom.first_along(self, position: Size, is_turned: Bool) -> Int {
  @stops_along(position, is_turned).at_or_after(@room_along(position, is_turned).low)
}

fn Freedom.room_along(self, position: Size, is_turned: Bool) -> Room {
  Room { low: -@bounds(position, is_turned).low.along, high: table_length }
}

// There's always somewhere, since a cut that's too wide goes in the middle.
fn Freedom.room_across(self, position: Size, is_turned: Bool) -> Room {
  if @is_on_fold[position] { return Room.around(0) }
  bounds = @bounds(position, is_turned)
  (low, high) = (-@half_width - bounds.low.across, @half_width - bounds.high.across)
  if low > high { Room.around((low + high) / 2) } else { Room { low, high } }
}

// The places across the cloth that are worth trying, in order and once each. They have any of the
// `wanted` ones that the cut may take.
pub fn Freedom.choices_across(self, position: Size, is_turned: Bool, wanted: [Int]) -> List<Int> {
  var places = @across.choices(position, is_turned, @room_across(position, is_turned), wanted)
  places.sort()
  places.dedup()
  places
}

// The nearest spot to `wish` that the cut may take, whether or not another is in the way.
pub fn Freedom.snap(self, position: Size, wish: Spot) -> Spot {
  is_turned = wish.is_turned and not @is_one_way
  across = @across.snap(position, is_turned, @room_across(position, is_turned), wish.at.across)
  along = @along.snap(position, is_turned, @room_along(position, is_turned), wish.at.along)
  Spot { at: Point { across, along }, is_turned }
}

// Where to put a cut down, for it to go on from `spot` by `distance` or more. The `direction` is
// a millimetre along the cloth or across it.
pub fn Freedom.step_from(
  self,
  position: Size,
  spot: Spot,
  direction: Point,
  distance: Int,
) -> Spot {
  way = if direction.across == 0 { @along } else { @across }
  wishes = way.strides(position, distance).map(it => Spot {
    ..spot,
    at: spot.at.plus(Point { across: direction.across * it, along: direction.along * it }),
  })

  // A single millimetre may only be the other stop on the same stripe.
  wishes.first_where(it => @snap(position, it).at.minus(spot.at).dot(direction) > 1) else wishes[0]
}

pub fn Freedom.closes_loops_along(self, position: Size, is_turned: Bool, along: Int) -> Bool {
  @along.closes_loops(position, is_turned, along)
}

// The positions of the pinned cuts, but for the one in hand.
pub fn pins_of(layout: Layout, in_hand: Size?) -> List<Size> {
  var pins = List<Size>()
  for position, it in layout.placed {
    if it.is_pinned and position != in_hand { pins.push(position) }
  }

  pins
}

// The freedom that's left to one cut by the others that are pinned.
pub fn among_pins(layout: Layout, position: Size) -> Freedom {
  pins = pins_of(layout, position)
  var freedom = Freedom(layout, kept: pins)
  for other in pins { freedom.fix(other, layout.placed[other].spot) }
  freedom
}

// Moves one cut as near to `wish` as its pinned partners allow, pins it, and slides its loose
// partners onto the same stripes. Cuts may overlap afterward, until the packer has settled them.
pub fn slide(layout: Layout, position: Size, wish: Spot) -> Layout {
  claim result.is_of(layout.cloth, layout.pattern) and result.keeps_pins_of(layout, position)

  var freedom = among_pins(layout, position), placed = layout.placed
  placed[position].spot = freedom.snap(position, wish)
  placed[position].is_pinned = true
  freedom.fix(position, placed[position].spot)
  for other, it in layout.placed {
    invariant every i, was in layout.placed {
      not was.is_pinned or i == position or placed[i] == was
    }

    if it.is_pinned or other == position { continue }
    placed[other].spot = freedom.snap(other, it.spot)
    freedom.fix(other, placed[other].spot)
  }

  Layout(layout.cloth, layout.pattern, placed)
}
