import ./helpers { at, laid_at, pattern_of, plaid, rectangle, seam, spot }
import ./piece { Piece }

// The seam's jump, which is none if it matches.
fn jump(pieces: [Piece], joined: Seam, spots: [Spot]) -> Jump? {
  layout = laid_at(plaid(), pattern_of(pieces, allowance: 10, seams: [joined]), spots)
  match verdict(layout, joined) {
    :matched(_) => none
    :off(_, worst) => worst
    :unjoined => panic("the seam joins nothing")
  }
}

fn off(across: Exact, along: Exact) -> Jump { Jump { across, along } }

fn panels() -> List<Piece> { [rectangle(100, 200), rectangle(100, 200)] }
fn side_seam() -> Seam { seam(1, at(100, 50), 2, at(0, 20)) }

test "points match when they're whole repeats apart, and a millimetre is flagged" {
  expect jump(panels(), side_seam(), [spot(0, 10), spot(-140, 340)]) is none
  expect jump(panels(), side_seam(), [spot(0, 10), spot(-140, 339)]) == off(0, 1)
  expect jump(panels(), side_seam(), [spot(0, 10), spot(-110, 410)]) == off(30, 30)
}

test "a seam can ask for only one set of stripes" {
  spots = [spot(0, 10), spot(-110, 360)]
  expect jump(panels(), Seam { ..side_seam(), stripes: :cross }, spots) == off(0, 20)
  expect jump(panels(), Seam { ..side_seam(), stripes: :long }, spots) == off(30, 0)
}

test "a turned piece has to meet the stripes in the same order" {
  // The first point is 60 mm past a main stripe, so the turned one has to be 60 mm short of one.
  expect jump(panels(), side_seam(), [spot(0, 10), spot(140, 560, is_turned: true)]) is none
  expect jump(panels(), side_seam(), [spot(0, 10), spot(140, 580, is_turned: true)]) == off(0, 20)
}

test "a seam is flagged if only its right side is off" {
  pieces = [rectangle(100, 200, cutting: :on_fold), rectangle(100, 200, cutting: :pair)]
  expect jump(pieces, side_seam(), [spot(0, 10), spot(180, 40), spot(-180, 40)]) is none
  expect jump(pieces, side_seam(), [spot(0, 10), spot(180, 40), spot(-180, 45)]) == off(0, 5)
}

test "a flag gives the worst of its copies each way, and not the first that's off" {
  pieces = [rectangle(100, 200), Piece { ..rectangle(100, 200), copies: 3 }]
  spots = [spot(0, 10), spot(-140, 350), spot(-140, 680), spot(-110, 1040)]
  expect jump(pieces, side_seam(), spots) == off(30, 40)
}

test "a centre seam joins a piece to its mirror image, which a single piece hasn't got" {
  centre = Seam { ..seam(1, at(0, 50), 1, at(0, 50)), joins_opposites: true }
  pair = [rectangle(100, 200, cutting: :pair)]
  expect jump(pair, centre, [spot(40, 10), spot(-40, 110)]) is none
  expect jump(pair, centre, [spot(30, 10), spot(-30, 110)]) == off(20, 0)

  pattern = pattern_of([rectangle(100, 200)], allowance: 10, seams: [centre])
  lone = laid_at(plaid(), pattern, [spot(0, 10)])
  expect verdict(lone, centre) == :unjoined and flag_count(lone) == 1
}
