import ./cloth { Cloth }
import ./helpers { at, laid_at, pattern_of, plaid, rectangle, seam, spot }

// The first panel is sewn to the second, and the second to the third.
fn chain() -> Layout {
  panel = rectangle(100, 200)
  seams = [seam(1, at(100, 50), 2, at(0, 20)), seam(2, at(100, 0), 3, at(0, 0))]
  spots = [spot(0, 10), spot(180, 40), spot(-200, 40)]
  laid_at(plaid(), pattern_of([panel, panel, panel], allowance: 10, seams: seams), spots)
}

fn spots_of(layout: Layout) -> List<Spot> { layout.placed.map(it => it.spot) }

test "moving a cut slides its partner, and its partner's partner, to the nearest match" {
  moved = slide(chain(), 0, spot(7, 333))
  expect spots_of(moved) == [spot(7, 333), spot(187, 63), spot(-193, 63)]
  expect matching.flag_count(moved) == 0
}

test "once a cut is pinned, its partners only stop on its stripes" {
  moved = slide(slide(chain(), 0, spot(7, 333)), 2, spot(-300, 700))
  expect spots_of(moved) == [spot(7, 333), spot(187, 63), spot(-273, 663)]
}

test "a cut stops at the selvage and at the cut end" {
  expect slide(chain(), 0, spot(9000, -9000)).placed[0].spot == spot(390, 10)
}

test "a cut on the fold slides along it, and holds its partners to their long stripes" {
  pieces = [rectangle(100, 200, cutting: :on_fold), rectangle(100, 200)]
  pattern = pattern_of(pieces, allowance: 10, seams: [seam(1, at(100, 0), 2, at(0, 0))])
  layout = laid_at(plaid(), pattern, [spot(0, 10), spot(180, 10)])
  expect spots_of(slide(layout, 0, spot(200, 425))) == [spot(0, 425), spot(180, 25)]
  expect spots_of(slide(layout, 1, spot(250, 425))) == [spot(0, 25), spot(260, 425)]
}

test "a cut that's too wide to reach its stripe stays on the cloth, and its seam is flagged" {
  pieces = [rectangle(100, 200, cutting: :on_fold), rectangle(970, 200)]
  pattern = pattern_of(pieces, allowance: 10, seams: [seam(1, at(100, 0), 2, at(0, 0))])
  moved = slide(laid_at(plaid(), pattern, [spot(0, 10), spot(-485, 310)]), 1, spot(0, 310))
  expect moved.placed[1].spot == spot(-480, 310) and matching.flag_count(moved) == 1
}

test "a cut that's under a millimetre from its stripe stays there, even by the cut end" {
  cloth = Cloth { ..plaid(), repeat_along: 100.7 }
  pattern = pattern_of([rectangle(100, 200), rectangle(100, 200)], allowance: 10, seams: [
    seam(1, at(0, 0), 2, at(0, 0)),
  ])
  layout = laid_at(cloth, pattern, [spot(0, 213), spot(160, 11)])
  expect spots_of(slide(layout, 0, spot(0, 213))) == spots_of(layout)
}
