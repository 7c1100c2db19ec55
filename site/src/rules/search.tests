import ./cloth { Millimetres, Percent }
import ./helpers { at, pattern_of, plaid, polygon, rectangle, seam }
import ./measures { expect_can_be_cut, expect_matched }
import ./moves
import ./pattern { Seam, Stripes }
import ./piece { Cutting, Piece }
import ./sample_patterns

test "matching pushes the second of two panels on to the next repeat" {
  panels = [rectangle(980, 200), rectangle(980, 200)]
  hems = Seam { ..seam(1, at(0, 200), 2, at(0, 200)), stripes: :cross }
  cloth = plaid(is_one_way: true)
  expect lay_out(cloth, pattern_of(panels, allowance: 10)).length() == 440
  expect lay_out(cloth, pattern_of(panels, allowance: 10, seams: [hems])).length() == 520
}

test "gores are laid head to foot, unless the cloth is one-way" {
  gore = polygon([(230, 0), (330, 0), (560, 500), (0, 500)])
  pattern = pattern_of([gore, gore], allowance: 10)
  expect lay_out(plaid(), pattern).length() == 520
  expect lay_out(plaid(is_one_way: true), pattern).length() > 700
}

test "of two seams that can't both match, the later is flagged" {
  seams = [seam(1, at(100, 50), 2, at(0, 50)), seam(1, at(100, 150), 2, at(0, 120))]
  pattern = pattern_of([rectangle(100, 200), rectangle(100, 200)], allowance: 10, seams: seams)
  layout = lay_out(plaid(), pattern)
  expect seams.map(it => matching.verdict(layout, it) is :matched(_)) == [true, false]
}

test "a seam that can't match anyway doesn't spoil a later one that can" {
  // The left front would have to be 3 cm below the right, and the right 3 cm below the left.
  crossover = Seam { ..seam(1, at(0, 50), 1, at(0, 80)), stripes: :cross, joins_opposites: true }
  side = Seam { ..seam(1, at(100, 50), 2, at(100, 50)), stripes: :cross }
  pieces = [rectangle(100, 200, cutting: :pair), rectangle(100, 200, cutting: :on_fold)]
  layout = lay_out(plaid(), pattern_of(pieces, allowance: 10, seams: [crossover, side]))
  expect [crossover, side].map(it => matching.is_flagged(layout, it)) == [true, false]
}

test "a seam that can't match on both sides still matches on one" {
  crossover = Seam { ..seam(1, at(0, 50), 1, at(0, 80)), stripes: :cross, joins_opposites: true }
  pattern = pattern_of([rectangle(100, 200, cutting: :pair)], allowance: 10, seams: [crossover])
  layout = lay_out(plaid(), pattern)
  jumps = matching.joins(layout.placed, crossover)
    .map(it => matching.jump_at(layout, crossover, it).along)
  expect jumps.sorted() == [0, 40]
}

test "the samples can be cut, with every seam matched" {
  for pattern in [sample_patterns.gown(), sample_patterns.waistcoat_and_trews()] {
    expect pattern.pieces.all((_, piece) => piece.flaw() is none)
    layout = lay_out(Cloth { width: 1500, repeat_along: 160, repeat_across: 140 }, pattern)
    expect_can_be_cut(layout)
    expect matching.flag_count(layout) == 0
  }
}

// A four-sided piece, which is sewn to the one before it.
type Panel { top: u8, hem: u8, length: u8, cutting: Cutting, notch: u8, stripes: Stripes }
type Drag { cut: u8, across: i16, along: u16, is_turned: Bool }

fn Panel.piece(self) -> Piece {
  length = 40 + 2 * Int(@length)
  polygon([(0, 0), (30 + Int(@top), 0), (30 + Int(@hem), length), (0, length)], cutting: @cutting)
}

// Any copy can reach its stripes on this cloth, and the seams make no loop. Only cross stripes are
// asked of a piece on the fold, since it can't move sideways.
fn chain_of(panels: [Panel]) -> Pattern {
  has_fold = panels.any(panel => panel.cutting == :on_fold)
  seams = List.filled_by(panels.size - 1, i => {
    panel = panels[i + 1]
    joined = seam(i + 1, at(30, panel.notch % 40), i + 2, at(0, 20))
    Seam { ..joined, stripes: if has_fold { :cross } else { panel.stripes } }
  })

  pattern_of(panels.map(panel => panel.piece()), allowance: 10, seams: seams)
}

test "after any drags, the layout can be cut, its seams match, and pins hold" (
  panels: [Panel; 3],
  is_one_way: Bool,
  drags: [Drag; 3],
) {
  expect_drags_hold(plaid(is_one_way: is_one_way), chain_of(panels), drags)
}

// Repeats in half millimetres put stripes midway between two places. Up to 30 cm, any copy can
// still reach its stripes.
type Halves = Int where 20 <= it <= 600
type Hundredths = Int where 0 <= it <= 3000
type Way { repeat: Halves, shrinkage: Hundredths? }

test "drags keep to the true stripes, when the repeat isn't whole millimetres" (
  along: Way,
  across: Way,
  panels: [Panel; 3],
  drags: [Drag; 6],
) {
  expect_drags_hold(cloth_of(along, across), chain_of(panels), drags)
}

// The last seam closes a loop, and asks for a shift of whole repeats, as nearly as it can be drawn.
test "a loop of seams isn't flagged for being drawn in whole millimetres" (
  along: Way,
  across: Way,
  panels: [Panel; 3],
  is_short_loop: Bool,
  drags: [Drag; 3],
) {
  cloth = cloth_of(along, across)
  panel_count = if is_short_loop { 2 } else { 3 }
  var pattern = chain_of(panels)
  links = pattern.seams[..panel_count - 1]
  if links.any(it => it.stripes == :long) { return }
  stripes: Stripes = if links.all(it => it.stripes == :both) { :both } else { :cross }
  gap = at(
    links.sum(it => it.first.at.across - it.second.at.across),
    links.sum(it => it.first.at.along - it.second.at.along),
  )
  repeat = at(cloth.true_across().to_int(:half_up), cloth.true_along().to_int(:half_up))
  pattern.seams.push(Seam { ..seam(1, gap.plus(repeat), panel_count, at(0, 0)), stripes })
  expect_drags_hold(cloth, pattern, drags)
}

fn cloth_of(along: Way, across: Way) -> Cloth {
  Cloth {
    width: 1000,
    repeat_along: Millimetres.units(along.repeat * 50_000),
    repeat_across: Millimetres.units(across.repeat * 50_000),
    shrinkage_along: Percent.units(along.shrinkage else 0),
    shrinkage_across: Percent.units(across.shrinkage else 0),
  }
}

fn expect_drags_hold(cloth: Cloth, pattern: Pattern, drags: [Drag]) {
  var layout = lay_out(cloth, pattern)
  expect_matched(layout)
  for drag in drags {
    position = Int(drag.cut) % layout.placed.size
    wish = Spot { at: at(drag.across % 600, drag.along % 1500), is_turned: drag.is_turned }
    moved = moves.put_down(layout, position, wish)
    expect_can_be_cut(moved)
    expect_matched(moved)
    for i, it in layout.placed {
      expect i == position or not it.is_pinned or moved.placed[i] == it
    }

    layout = moved
  }

  tightened = tighten(layout, 1, effort: :quick)
  expect_can_be_cut(tightened)
  expect_matched(tightened)
  expect tightened.placed.filter(it => it.is_pinned) == layout.placed.filter(it => it.is_pinned)
}

test "two seams that are half a millimetre apart on the repeat both match" {
  cloth = Cloth { ..plaid(is_one_way: true), repeat_along: 62.5 }
  seams = [seam(1, at(0, 0), 2, at(0, 0)), seam(1, at(0, 0), 2, at(0, 63))]
  pattern = pattern_of([rectangle(100, 200), rectangle(100, 200)], allowance: 10, seams: seams)
  layout = lay_out(cloth, pattern)
  for along in 500..700 {
    expect_matched(moves.put_down(moves.with_pins(layout, it => it.cut.piece == 1), 1, Spot {
      at: at(0, along),
    }))
  }
}
