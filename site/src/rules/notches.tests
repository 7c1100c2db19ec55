import ./helpers { at, polygon, rectangle }

fn curved(take piece: Piece, indexes: [Size]) -> Piece {
  for index in indexes { piece.corners[index].is_curved = true }
  piece
}

test "a notch doesn't go round a sharp corner, even to an edge that runs the same way" {
  bent = polygon([(0, 0), (300, 0), (320, 200), (300, 400), (0, 400)])
  expect kept(at(315, 150), bent, bent.with_corner_at(2, at(320, 160))) == at(319, 150)
  expect kept(at(315, 150), bent, bent.with_corner_at(2, at(320, 140))) is none
}

test "a notch goes along a curve, but not over a sleeve's cap to its other side" {
  sleeve = curved(polygon([(0, 300), (50, 0), (150, 0), (200, 300), (100, 600)]), [1, 2])
  notch = at(13, 230)
  expect sleeve.has_on_outline(notch)
  lower = sleeve.with_corner_at(0, at(0, 450))
  expect kept(notch, sleeve, lower) is some(now) and now.along == 230 and now.across < 50
  expect kept(notch, sleeve, sleeve.with_corner_at(0, at(0, 200))) is none
}

test "a notch on an edge that runs as far down as across moves up or down" {
  wedge = polygon([(0, 0), (200, 200), (0, 200)])
  expect kept(at(100, 100), wedge, wedge.with_corner_at(1, at(400, 200))) == at(100, 50)
}

test "a notch that's a hair off its edge isn't moved unless that edge is" {
  panel = rectangle(300, 400)
  for after in [panel, panel.with_corner_at(0, at(20, 0)), panel.with_corner_after(1)] {
    expect kept(at(298, 50), panel, after) == at(298, 50)
  }
}

test "a notch inside a piece is only lost if the piece leaves it" {
  panel = rectangle(300, 400)
  expect kept(at(250, 20), panel, panel.with_corner_at(1, at(260, 0))) == at(250, 20)
  expect kept(at(250, 20), panel, panel.with_corner_at(1, at(200, 0))) is none
}

test "a notch is lost if its corner is curved, even where the piece still covers it" {
  hollow = polygon([(0, 0), (100, 100), (200, 0), (200, 300), (0, 300)])
  expect kept(at(100, 100), hollow, curved(hollow, [1])) is none
}

test "a notch on a corner stays there when another is added before it" {
  panel = rectangle(300, 400)
  expect kept(at(300, 400), panel, panel.with_corner_after(0).with_corner_at(1, at(150, 50)))
    == at(300, 400)
}
