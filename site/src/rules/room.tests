// A cut is never kept from a place that has room for it. These pieces have only upright and level
// edges, so a slow model can say exactly where that is.
import ./cloth { Cloth }
import ./geometry { Bounds, Point }
import ./helpers { at, laid_at, pattern_of, polygon, rectangle, spot }
import ./moves
import ./overlap
import ./pattern { Allowance, Pattern }
import ./piece { Piece }
import ./search

type Length = Int where 7 <= it <= 150

// A piece is three columns side by side, each reaching above and below one level.
type Column { width: Length, above: Length, below: Length }
type Shape { columns: [Column; 3] }

fn Shape.boxes(self) -> List<Bounds> {
  var boxes = List<Bounds>(), left = 0
  for it in @columns {
    boxes.push(Bounds { low: at(left, 150 - it.above), high: at(left + it.width, 150 + it.below) })
    left += it.width
  }

  boxes
}

fn Shape.piece(self) -> Piece {
  tops = @boxes().flat_map(it => [(it.low.across, it.low.along), (it.high.across, it.low.along)])
  hems = @boxes().flat_map(it => [(it.low.across, it.high.along), (it.high.across, it.high.along)])
  polygon(tops + hems.reversed())
}

// How far apart two boxes are, in the direction that parts them most.
fn gap(one: Bounds, other: Bounds, offset: Point) -> Int {
  (low, high) = (other.low.plus(offset), other.high.plus(offset))
  max(
    max(low.across - one.high.across, one.low.across - high.across),
    max(low.along - one.high.along, one.low.along - high.along),
  )
}

const broad = Cloth { width: 3200, repeat_along: 10, repeat_across: 10 }

// The offsets at which a box of one shape touches a box of the other, or overlaps it by a hair.
fn near_misses(fixed: [Bounds], moving: [Bounds], allowance: Int, choice: u8) -> List<Point> {
  (one, other) = (fixed[choice % fixed.size], moving[choice / 16 % moving.size])
  before = one.low.minus(other.high).minus(at(2 * allowance, 2 * allowance))
  after = one.high.minus(other.low).plus(at(2 * allowance, 2 * allowance))
  [before.across, before.across + 1, after.across - 1, after.across].flat_map(across => {
    [before.along, before.along + 1, after.along - 1, after.along].map(along => at(across, along))
  })
}

test "a cut stays where it's put, and gets an order there, just if the allowances don't overlap" (
  fixed: Shape,
  moving: Shape,
  allowance: Allowance,
  choice: u8,
) {
  set_time_limit(120s)
  pattern = Pattern { ..pattern_of([fixed.piece(), moving.piece()]), allowance }
  apart = moves.with_pins(laid_at(broad, pattern, [spot(3, 1000), spot(0, 3000)]), _ => true)
  for offset in near_misses(fixed.boxes(), moving.boxes(), allowance, choice) {
    has_room =
      fixed.boxes().all(one => moving.boxes().all(it => gap(one, it, offset) >= 2 * allowance))
    wish = spot(3 + offset.across, 1000 + offset.along)
    expect overlap.has_overlap(laid_at(broad, pattern, [spot(3, 1000), wish])) == not has_room
    expect (moves.put_down(apart, 1, wish).placed[1].spot == wish) == has_room
  }
}

type Width = Int where 100 <= it <= 600

test "panels that take just the cloth's width are laid in one row" (
  widths: [Width; 4],
  allowance: Allowance,
) {
  pattern = Pattern { ..pattern_of(widths.map(it => rectangle(it, 500))), allowance }
  needed = widths.sum() + 8 * allowance
  cloth = Cloth { ..broad, width: needed + needed % 2 }
  expect search.lay_out(cloth, pattern).length() == 500 + 2 * allowance
}
