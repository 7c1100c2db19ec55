// Small pieces and cloths with round numbers, for answers that can be worked out by hand.
import ./chorus { Chorus, Entry }
import ./cloth { Cloth, Repeat }
import ./cuts { Spot, cuts_of }
import ./geometry { Point }
import ./layout { Layout, Placed }
import ./pattern { Allowance, Notch, Pattern, Seam }
import ./piece { Corner, Cutting, Piece }
import ./stretching { Stretch }

pub fn at(across: Int, along: Int) -> Point { Point { across, along } }

pub fn polygon(points: [(Int, Int)], cutting: Cutting = :single) -> Piece {
  corners = points.map(((across, along)) => Corner { at: at(across, along) })
  Piece { name: "Panel", corners, cutting }
}

pub fn rectangle(width: Int, length: Int, cutting: Cutting = :single) -> Piece {
  polygon([(0, 0), (width, 0), (width, length), (0, length)], cutting: cutting)
}

pub data Spoke { is_short: Bool, is_curved: Bool }

// Its corners are on spokes round its middle, so it may be hollow but never crosses itself.
pub fn starred(width: Int, length: Int, spokes: [Spoke; 6], cutting: Cutting = :single) -> Piece {
  var corners = List<Corner>()
  for i, (right, down) in [(0, 0), (3, 1), (6, 0), (6, 6), (3, 5), (0, 6)] {
    (spoke, far) = (spokes[i], at(width * right / 6, length * down / 6))
    if cutting == :on_fold and right == 0 {
      corners.push(Corner { at: far })
      continue
    }

    end = if spoke.is_short { far.toward(at(width / 2, length / 2), 0.6) } else { far }
    corners.push(Corner { at: end, is_curved: spoke.is_curved })
  }

  Piece { name: "Panel", corners, cutting }
}

// It's a metre wide and doesn't shrink. Its repeat is 100 mm along and 80 mm across.
pub fn plaid(is_one_way: Bool = false) -> Cloth {
  Cloth { width: 1000, repeat_along: 100, repeat_across: 80, is_one_way }
}

// It's one-way, 150 cm wide and doesn't shrink.
pub fn wool(along: Repeat, across: Repeat) -> Cloth {
  Cloth { width: 1500, repeat_along: along, repeat_across: across, is_one_way: true }
}

// The pieces' ids count from 1.
pub fn pattern_of(pieces: [Piece], allowance: Allowance, seams: [Seam] = []) -> Pattern {
  var pattern = Pattern { seams, allowance }
  for i, piece in pieces { pattern.pieces[i + 1] = piece }
  pattern
}

pub fn named(name: Str, take piece: Piece) -> Piece { Piece { ..piece, name } }

pub fn spot(across: Int, along: Int, is_turned: Bool = false) -> Spot {
  Spot { at: at(across, along), is_turned }
}

pub fn laid_at(cloth: Cloth, pattern: Pattern, spots: [Spot]) -> Layout {
  required = cuts_of(pattern.pieces)
  Layout(cloth, pattern, List.filled_by(spots.size, i => Placed {
    cut: required[i],
    spot: spots[i],
  }))
}

pub fn entry(name: Str, costumes: Int, width: Int = 100, length: Int = 100) -> Entry {
  Entry { name, costumes, stretch: Stretch { width, length } }
}

// The sizes' ids count from 1. The first keeps this layout, unless it's stretched.
pub fn chorus_of(layout: Layout, entries: [Entry]) -> Chorus {
  var chorus = Chorus(layout)
  for i, it in entries {
    if i > 0 { chorus.add_size() }
    chorus.enter(i + 1, it)
  }

  chorus
}

pub fn seam(first: Int, first_at: Point, second: Int, second_at: Point) -> Seam {
  Seam {
    first: Notch { piece: first, at: first_at },
    second: Notch { piece: second, at: second_at },
  }
}
