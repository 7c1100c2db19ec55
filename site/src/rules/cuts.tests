import ./helpers { at, rectangle }

test "a pair is cut left and right, and a piece on the fold is cut whole" {
  var pieces = Map<PieceId, Piece>()
  pieces[1] = Piece { ..rectangle(50, 50, cutting: :pair), copies: 2 }
  pieces[2] = rectangle(50, 50, cutting: :on_fold)
  pieces[3] = rectangle(50, 50)
  expect cuts_of(pieces).map(cut => "{cut.piece} {cut.hand.name}")
    == ["1 left", "1 right", "1 left", "1 right", "2 both", "3 left"]
}

test "mirroring flips a point across, and turning flips it both ways" {
  upright = Spot { at: at(100, 1000) }
  turned = Spot { at: at(100, 1000), is_turned: true }
  expect upright.locate(at(30, 200), :left) == at(130, 1200)
  expect upright.locate(at(30, 200), :right) == at(70, 1200)
  expect turned.locate(at(30, 200), :left) == at(70, 800)
  expect turned.locate(at(30, 200), :right) == at(130, 800)
}
