// A cut is never kept from a place that has room for it. These pieces have only upright and level
// edges, so a slow model can say exactly where that is.
import ./cloth { Cloth }
import ./geometry { Bounds, Point }
import ./helpers { at, laid_at, pattern_of, polygon, rectangle, spot }
import ./moves
import ./overlap
import ./pattern { Allowance }
import ./piece { Piece }
import ./search

type Length = Int where 7 <= it <= 150

// A piece is three columns side by side, each reaching above and below one level. If it lies
// sideways they're rows, and may leave a hollow in its side, which on the fold is a hole.
type Column { width: Length, above: Length, below: Length }
type Lie = upright | sideways | on_fold
type Shape { columns: [Column; 3], lie: Lie, is_large: Bool }

fn Shape.place(self, point: Point) -> Point {
  scale = if @is_large { 4 } else { 1 }
  (x, y) = (scale * point.across, scale * point.along)
  if @lie == :upright { at(x, y) } else { at(y, x) }
}

// The boxes as they are before the piece is placed.
fn Shape.upright(self) -> List<Bounds> {
  var boxes = List<Bounds>(), left = 0
  for i, it in @columns {
    top = if @lie == :on_fold and i != 1 { 0 } else { 150 - it.above }
    boxes.push(Bounds { low: at(left, top), high: at(left + it.width, 150 + it.below) })
    left += it.width
  }

  boxes
}

fn Shape.boxes(self) -> List<Bounds> {
  drawn = @upright().map(it => Bounds { low: @place(it.low), high: @place(it.high) })
  if @lie != :on_fold { return drawn }
  drawn + drawn.map(it => Bounds {
    low: at(-it.high.across, it.low.along),
    high: at(-it.low.across, it.high.along),
  })
}

fn Shape.piece(self) -> Piece {
  tops = @upright().flat_map(it => [it.low, at(it.high.across, it.low.along)])
  hems = @upright().flat_map(it => [at(it.low.across, it.high.along), it.high])
  points = (tops + hems.reversed()).map(it => (@place(it).across, @place(it).along))
  polygon(points, cutting: if @lie == :on_fold { :on_fold } else { :single })
}

// How far apart two boxes are, in the direction that parts them most.
fn gap(one: Bounds, other: Bounds, offset: Point) -> Int {
  (low, high) = (other.low.plus(offset), other.high.plus(offset))
  max(
    max(low.across - one.high.across, one.low.across - high.across),
    max(low.along - one.high.along, one.low.along - high.along),
  )
}

const broad = Cloth { width: 3200, repeat_along: 10, repeat_across: 10 }

// The offsets at which two boxes' allowances touch, or overlap by a hair, in each direction.
fn near_misses(one: Bounds, other: Bounds, allowance: Int) -> List<Point> {
  before = one.low.minus(other.high).minus(at(2 * allowance, 2 * allowance))
  after = one.high.minus(other.low).plus(at(2 * allowance, 2 * allowance))
  [before, before.plus(at(1, 1)), after.minus(at(1, 1)), after]
}

test "a cut stays where it's put, and gets an order there, just if the allowances don't overlap" (
  fixed: Shape,
  loose: Shape,
  allowance: Allowance,
  choices: [u8; 4],
) {
  set_time_limit(120s)
  moving = Shape {
    ..loose,
    lie: if loose.lie == :upright { :upright } else { :sideways },
    is_large: false,
  }

  (ones, others) = (fixed.boxes(), moving.boxes())
  pattern = pattern_of([fixed.piece(), moving.piece()], allowance: allowance)
  apart = moves.with_pins(laid_at(broad, pattern, [spot(0, 1000), spot(0, 5000)]), _ => true)
  for beside in near_misses(ones[choices[0] % ones.size], others[choices[1] % 3], allowance) {
    for past in near_misses(ones[choices[2] % ones.size], others[choices[3] % 3], allowance) {
      offset = at(beside.across, past.along)
      has_room = ones.all(one => others.all(it => gap(one, it, offset) >= 2 * allowance))
      wish = spot(offset.across, 1000 + offset.along)
      placed = laid_at(broad, pattern, [spot(0, 1000), wish])
      if placed.overhangs(placed.placed[1]) { continue }
      expect overlap.has_overlap(placed) == not has_room
      expect (moves.put_down(apart, 1, wish).placed[1].spot == wish) == has_room
    }
  }
}

type Width = Int where 100 <= it <= 600

test "panels that take just the cloth's width are laid in one row" (
  widths: [Width; 4],
  allowance: Allowance,
) {
  pattern = pattern_of(widths.map(it => rectangle(it, 500)), allowance: allowance)
  needed = widths.sum() + 8 * allowance
  cloth = Cloth { ..broad, width: needed + needed % 2 }
  expect search.lay_out(cloth, pattern).length() == 500 + 2 * allowance
}
