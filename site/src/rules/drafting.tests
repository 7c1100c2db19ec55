import ./helpers { at, pattern_of, polygon, rectangle, seam }

// The first panel has a notch on a corner, one on an edge, and one in its middle.
fn notched() -> Pattern {
  seams = [at(100, 0), at(100, 100), at(50, 100)].map(notch => seam(1, notch, 2, at(0, 0)))
  pattern_of([rectangle(100, 200), rectangle(100, 200)], seams: seams)
}

fn notches(pattern: Pattern) -> List<Point> { pattern.seams.map(it => it.first.at) }

fn with_corner_moved(index: Size, to: Point) -> Pattern {
  replace_piece(notched(), 1, notched().piece(1).with_corner_at(index, to))
}

test "notches follow a corner, stay on an edge, and are left alone in the middle" {
  expect notches(with_corner_moved(1, at(140, 0))) == [at(140, 0), at(119, 104), at(50, 100)]
}

test "a piece that grows up and to the left is squared up, with its notches" {
  grown = with_corner_moved(0, at(-30, -20))
  expect grown.piece(1).corners[0].at == at(0, 0)
  expect notches(grown) == [at(130, 20), at(130, 120), at(80, 120)]
  expect grown.seams[0].second.at == at(0, 0)
}

test "resizing stretches the notches too" {
  expect notches(resize(notched(), 1, 200, 100)) == [at(200, 0), at(200, 50), at(100, 50)]
}

test "flipping a piece keeps the same edges sewn together" {
  flipped = flip(notched(), 1)
  expect notches(flipped) == [at(0, 0), at(0, 100), at(50, 100)]
  expect flipped.seams.all(it => it.joins_opposites) and flip(flipped, 1) == notched()
}

test "a corner on the fold slides along it, and no other can cross it" {
  half = rectangle(100, 200, cutting: :on_fold)
  expect half.with_corner_at(0, at(30, 20)).corners[0].at == at(0, 20)
  expect half.with_corner_at(1, at(-30, -20)).corners[1].at == at(0, -20)
}

test "a piece's seams are removed with it, and its id can be used again" {
  without = remove_piece(notched(), 1)
  expect without.seams.is_empty() and without.pieces.keys() == [2]
  expect add_piece(without, rectangle(50, 50)).pieces.keys() == [2, 1]
}

test "a change that can't be cut is refused" {
  expect with_corner_moved(0, at(200, 100)) fails Refusal.flawed(:crossed)
  diamond = polygon([(0, 50), (50, 0), (100, 50), (50, 100)], cutting: :on_fold)
  expect replace_piece(notched(), 1, diamond) fails Refusal.flawed(:no_fold_edge)

  full = pattern_of(List.filled(max_pieces, rectangle(50, 50)))
  expect add_piece(full, rectangle(50, 50)) fails Refusal.too_many_pieces
  dozen = Piece { ..rectangle(50, 50, cutting: :pair), copies: 6 }
  expect add_piece(pattern_of(List.filled(6, dozen)), dozen) fails Refusal.too_many_cuts
}

test "a notch that's left a millimetre outside its piece doesn't stop the change" {
  pattern = pattern_of([rectangle(100, 200)], seams: [seam(1, at(0, 100), 1, at(100, 100))])
  narrower = replace_piece(pattern, 1, polygon([(1, 0), (100, 0), (100, 200), (1, 200)]))
  expect notches(narrower) == [at(0, 100)]
}
