// The pattern in another size. It's an estimate for buying, and isn't a graded pattern.
import ./cuts { PieceId }
import ./geometry { Point }
import ./numbers { value_in }
import ./pattern { Notch, Pattern, Seam }
import ./piece { Corner, Flaw, Piece }

pub const min_percentage = 70
pub const max_percentage = 150

pub type Percentage = Int where min_percentage <= it <= max_percentage

// A size's measurements, as percentages of what's drawn.
pub data Stretch { width: Percentage = 100, length: Percentage = 100 }

pub const as_drawn = Stretch {}

pub fn read_percentage(text: Str) -> Percentage? {
  // It gives a percentage just when that's exactly what was typed.
  claim every kept: Percentage {
    (result == kept) == (value_in("%", text) is some(typed) and kept * typed.bottom == typed.top)
  }

  Percentage.of(try (try numbers.read_in("%", text)).exactly(1))
}

fn scaled(length: Int, percentage: Percentage) -> Int { (length * percentage + 50).floor_div(100) }

// Where a point of this piece goes on the paper.
fn Stretch.place(self, piece: Piece, point: Point) -> Point {
  if piece.is_same_in_every_size { return point }
  Point { across: scaled(point.across, @width), along: scaled(point.along, @length) }
}

fn Stretch.piece(self, drawn: Piece) -> Piece {
  Piece { ..drawn, corners: drawn.corners.map(it => Corner { ..it, at: @place(drawn, it.at) }) }
}

// Rounding may take a notch off its piece, and then it's brought back to the outline.
fn Stretch.notch(self, drawn: Pattern, notch: Notch) -> Notch {
  original = drawn.piece(notch.piece)
  (made, at) = (@piece(original), @place(original, notch.at))
  Notch {
    ..notch,
    at: if made.has_point(at) { at } else { geometry.nearest_on(made.outline(), at) },
  }
}

pub fn stretched(drawn: Pattern, stretch: Stretch) -> Pattern {
  var pieces = copy drawn.pieces
  for id, it in drawn.pieces { pieces[id] = stretch.piece(it) }
  seams = drawn.seams.map(it => Seam {
    ..it,
    first: stretch.notch(drawn, it.first),
    second: stretch.notch(drawn, it.second),
  })

  Pattern { ..drawn, pieces, seams }
}

// A piece that can be cut as it's drawn, but not once it has been stretched and rounded.
pub data Spoilt { piece: PieceId, flaw: Flaw }

// The limits on a piece's measurements don't apply here.
pub fn first_spoilt(made: Pattern) -> Spoilt? {
  for id, it in made.pieces {
    outline = it.outline()
    if geometry.crosses_itself(outline) { return Spoilt { piece: id, flaw: :crossed } }
    if it.cutting == :on_fold and not piece.has_fold_edge(outline) {
      return Spoilt { piece: id, flaw: :no_fold_edge }
    }
  }

  none
}
