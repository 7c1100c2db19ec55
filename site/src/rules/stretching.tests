import ./drafting
import ./helpers { at, pattern_of, polygon, rectangle, seam }
import ./measures { distance_outside }
import ./sample_patterns

fn corners_of(pattern: Pattern, id: PieceId) -> List<Point> {
  pattern.piece(id).corners.map(it => it.at)
}

test "a corner goes to the nearest millimetre, and a half goes up" {
  for (length, made) in [(1455, 1601), (1454, 1599), (3000, 3300)] {
    drawn = pattern_of([rectangle(105, length)], allowance: 10)
    tall = stretched(drawn, Stretch { width: 70, length: 110 })
    expect corners_of(tall, 1) == [at(0, 0), at(74, 0), at(74, made), at(0, made)]
    expect tall.allowance == 10 and first_spoilt(tall) is none
  }
}

test "a piece that's the same in every size keeps its corners and its paired points" {
  pocket = Piece { ..rectangle(100, 200), is_same_in_every_size: true }
  drawn = pattern_of([pocket, rectangle(100, 200)], allowance: 10, seams: [
    seam(1, at(100, 50), 2, at(100, 50)),
  ])
  large = stretched(drawn, Stretch { width: 120, length: 110 })
  expect large.piece(1) == pocket and corners_of(large, 2)[2] == at(120, 220)
  expect large.seams == [seam(1, at(100, 50), 2, at(120, 55))]
}

test "a paired point that leaves its piece is moved onto it, and one past the paper isn't" {
  drawn = pattern_of([rectangle(100, 3000)], allowance: 10, seams: [
    seam(1, at(102, 50), 1, at(50, 2900)),
  ])
  expect stretched(drawn, Stretch { width: 150, length: 150 }).seams
    == [seam(1, at(150, 75), 1, at(75, 4350))]
  expect stretched(drawn, as_drawn) == drawn
}

test "a piece may shrink below the least that can be drawn" {
  small =
    stretched(pattern_of([rectangle(20, 20)], allowance: 10), Stretch { width: 70, length: 70 })
  expect corners_of(small, 1)[2] == at(14, 14) and first_spoilt(small) is none
}

test "rounding can take away an edge on the fold, or make an outline cross itself" {
  pointed = polygon([(0, 5), (100, 0), (100, 100), (0, 6)], cutting: :on_fold)
  slashed = polygon([(0, 0), (100, 8), (100, 100), (74, 6), (0, 100)])
  for (drawn, flaw) in [(pointed, Flaw.no_fold_edge), (slashed, Flaw.crossed)] {
    pattern = pattern_of([rectangle(100, 100), drawn], allowance: 10)
    drafting.check(pattern)
    small = stretched(pattern, Stretch { length: 70 })
    expect first_spoilt(small) == Spoilt { piece: 2, flaw }
  }
}

test "both samples can be cut in any size, with each paired point on its piece" (stretch: Stretch) {
  for drawn in [sample_patterns.gown(), sample_patterns.waistcoat_and_trews()] {
    made = stretched(drawn, stretch)
    expect first_spoilt(made) is none
    for notch in made.seams.flat_map(it => [it.first, it.second]) {
      expect distance_outside(made.piece(notch.piece).outline(), notch.at) <= 2.0
    }
  }
}

test "a percentage is a whole number from 70 to 150" {
  expect ["70", " 150% ", "69", "151", "102.5", ""].map(it => read_percentage(it))
    == [70, 150, none, none, none, none]
}
