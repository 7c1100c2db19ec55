import ./cloth { Cloth, Millimetres }
import ./helpers { at, laid_at, pattern_of, plaid, rectangle, seam, spot }
import ./matching
import ./measures { is_on_stripes }

// The panels fill the cloth's width. With their allowances, they're 12, 42 and 12 cm long.
fn row_of_three() -> Layout {
  pattern =
    pattern_of([rectangle(980, 100), rectangle(980, 400), rectangle(980, 100)], allowance: 10)
  laid_at(plaid(is_one_way: true), pattern, [spot(-490, 10), spot(-490, 130), spot(-490, 550)])
}

test "a small move doesn't send a large cut to the far end" {
  // Settling alone would leave the last panel where it is, and put the long one after it.
  moved = put_down(row_of_three(), 0, spot(-490, 30))
  expect moved.placed[0].spot == spot(-490, 30) and moved.length() == 680
}

test "a cut that's taken to the far end leaves the others where they were" {
  moved = put_down(row_of_three(), 0, spot(-490, 900))
  expect moved.placed.map(it => it.spot.at.along) == [900, 130, 550]
}

test "a pin holds even if its partner was too wide to reach its stripe" {
  pattern = pattern_of(
    [rectangle(970, 200), rectangle(100, 200), rectangle(100, 200)],
    allowance: 10,
    seams: [seam(1, at(0, 0), 2, at(0, 0))],
  )
  saved = laid_at(plaid(), pattern, [spot(-485, 10), spot(35, 310), spot(300, 310)])
  layout = with_pins(saved, it => it.cut.piece != 3)
  expect matching.flag_count(layout) == 1
  for after in [put_down(layout, 2, spot(300, 400)), search.tighten(layout, 1, effort: :quick)] {
    expect after.placed[..2] == layout.placed[..2]
  }
}

test "a turned cut stays in its place" {
  layout = laid_at(plaid(), pattern_of([rectangle(100, 200)], allowance: 10), [spot(50, 300)])
  expect turn(layout, 0).placed[0].spot == Spot { at: at(150, 500), is_turned: true }
}

test "an arrow takes a cut past a stripe that wouldn't close its loop" {
  // The stripes are 70.2 mm apart, so the last two seams are 0.8 mm at odds.
  cloth = Cloth { ..plaid(is_one_way: true), repeat_along: 72, shrinkage_along: 2.5 }
  pattern = pattern_of(List.filled(3, rectangle(100, 400)), allowance: 10, seams: [
    seam(1, at(0, 0), 2, at(0, 0)),
    seam(1, at(0, 0), 3, at(0, 211)),
    seam(1, at(0, 0), 3, at(0, 140)),
  ])
  laid = laid_at(cloth, pattern, [spot(-400, 10), spot(-160, 431), spot(160, 150)])
  layout = with_pins(laid, _ => true)
  moved = nudge(layout, 2, at(0, 1), 10)
  expect matching.flag_count(layout) == 0 and matching.flag_count(moved) == 0
  expect moved.placed[2].spot.at.along > 150
}

type Hundredths = Int where 1000 <= it <= 10_000
type Repeats = Int where 1 <= it <= 9

// Each seam asks for a shift of whole repeats, to the millimetre on one side or the other.
test "an arrow takes a held cut further, if a stripe in reach that way suits all its seams" (
  repeat: Hundredths,
  shifts: (Repeats, Repeats),
  is_forward: Bool,
) {
  cloth = Cloth { ..plaid(is_one_way: true), repeat_along: Millimetres.units(repeat * 1000) }
  (short, long) = (cloth.true_along() * shifts.0, cloth.true_along() * shifts.1)
  seams = [0, short.to_int(:floor), long.to_int(:ceiling)].map(
    along => seam(1, at(0, 0), 2, at(0, along))
  )
  pattern = pattern_of(List.filled(2, rectangle(100, 900)), allowance: 10, seams: seams)
  start = with_pins(laid_at(cloth, pattern, [spot(-400, 2000), spot(160, 2000)]), _ => true)
  if matching.flag_count(start) > 0 { return }

  way = if is_forward { 1 } else { -1 }
  var has_stripe_in_reach = false
  for distance in 2..8 * repeat / 100 {
    there = laid_at(cloth, pattern, [spot(-400, 2000), spot(160, 2000 + way * distance)])
    has_stripe_in_reach = has_stripe_in_reach or seams.all(it => is_on_stripes(there, it))
  }

  moved = nudge(start, 1, at(0, way), 10)
  expect seams.all(it => is_on_stripes(moved, it))
  expect not has_stripe_in_reach or way * (moved.placed[1].spot.at.along - 2000) >= 2
}
