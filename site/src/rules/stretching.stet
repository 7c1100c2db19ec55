// The pattern in another size. It's an estimate for buying, and isn't a graded pattern.
import ./cuts { PieceId }
import ./geometry { Point }
import ./numbers { value_in }
import ./pattern { Notch, Pattern, Seam }
import ./piece { Corner, Flaw, Piece, on_the_line }

pub const min_percentage = 70
pub const max_percentage = 150

pub type Percentage = Int where min_percentage <= it <= max_percentage

// A size's measurements, as percentages of what's drawn.
pub data Stretch { width: Percentage = 100, length: Percentage = 100 }

pub const as_drawn = Stretch {}

pub fn read_percentage(text: Str) -> Percentage? {
  // It gives a percentage just when that's exactly what was typed.
  claim every kept: Percentage {
    (result == kept) == (value_in("%", text) is some(typed) and kept * typed.bottom == typed.top)
  }

  Percentage.of(try (try numbers.read_in("%", text)).exactly(1))
}

// It's the nearest whole millimetre to that percentage of the drawn length, and a half goes up.
spec fn is_scaled(made: Int, drawn: Int, percentage: Int) -> Bool {
  100 * made - 50 <= drawn * percentage < 100 * made + 50
}

spec fn Stretch.takes(self, piece: Piece, drawn: Point, made: Point) -> Bool {
  if piece.is_same_in_every_size { return made == drawn }
  is_scaled(made.across, drawn.across, @width) and is_scaled(made.along, drawn.along, @length)
}

// Nothing about the piece changes but where its corners are.
spec fn Stretch.takes_piece(self, drawn: Piece, made: Piece) -> Bool {
  made == Piece { ..drawn, corners: made.corners }
    and made.corners.size == drawn.corners.size
    and every i, it in drawn.corners {
      made.corners[i].is_curved == it.is_curved and @takes(drawn, it.at, made.corners[i].at)
    }
}

// The notch stretches with its piece. It only goes elsewhere if that's off the piece.
spec fn Stretch.takes_notch(
  self,
  drawn: Pattern,
  made: Map<PieceId, Piece>,
  was: Notch,
  now: Notch,
) -> Bool {
  opaque
  original = drawn.pieces.get(was.piece) else return false
  grown = made.get(was.piece) else return false
  now.piece == was.piece and any at: Point {
    @takes(original, was.at, at) and (now.at == at or not grown.has_point(at))
  }
}

// The rule. `made` has just the drawn pieces and seams, stretched, and the same allowance.
pub spec fn is_stretched(made: Pattern, drawn: Pattern, stretch: Stretch) -> Bool {
  opaque
  made.allowance == drawn.allowance
    and made.pieces.keys() == drawn.pieces.keys()
    and (every id, it in drawn.pieces {
      made.pieces.get(id) is some(now) and stretch.takes_piece(it, now)
    })
    and made.seams.size == drawn.seams.size
    and every i, was in drawn.seams {
      now = made.seams[i]
      now == Seam { ..was, first: now.first, second: now.second }
        and stretch.takes_notch(drawn, made.pieces, was.first, now.first)
        and stretch.takes_notch(drawn, made.pieces, was.second, now.second)
    }
}

fn scaled(length: Int, percentage: Percentage) -> Int { (length * percentage + 50).floor_div(100) }

// Where a point of this piece goes on the paper.
fn Stretch.place(self, piece: Piece, point: Point) -> Point {
  if piece.is_same_in_every_size { return point }
  Point { across: scaled(point.across, @width), along: scaled(point.along, @length) }
}

fn Stretch.piece(self, drawn: Piece) -> Piece {
  Piece { ..drawn, corners: drawn.corners.map(it => Corner { ..it, at: @place(drawn, it.at) }) }
}

// Rounding may take a notch off its piece, and then it's brought back to the outline.
fn Stretch.notch(self, drawn: Pattern, pieces: Map<PieceId, Piece>, notch: Notch) -> Notch {
  claim @takes_notch(drawn, pieces, notch, result)

  (original, made) = (drawn.piece(notch.piece), pieces[notch.piece])
  Notch { ..notch, at: made.nearest_point(@place(original, notch.at), leeway: on_the_line) }
}

pub fn stretched(drawn: Pattern, stretch: Stretch) -> Pattern {
  claim is_stretched(result, drawn, stretch) and result.seams.size == drawn.seams.size

  var pieces = copy drawn.pieces
  for id, it in drawn.pieces { pieces[id] = stretch.piece(it) }
  seams = drawn.seams.map(it => Seam {
    ..it,
    first: stretch.notch(drawn, pieces, it.first),
    second: stretch.notch(drawn, pieces, it.second),
  })

  Pattern { ..drawn, pieces, seams }
}

// A piece that can be cut as it's drawn, but not once it has been stretched and rounded.
pub data Spoilt { piece: PieceId, flaw: Flaw }

// The limits on a piece's measurements don't apply here.
pub fn first_spoilt(made: Pattern) -> Spoilt? {
  claim if result is none { made.is_sound() }

  for id, it in made.pieces {
    if geometry.crosses_itself(it.outline()) { return Spoilt { piece: id, flaw: :crossed } }
    if it.lacks_fold_edge() { return Spoilt { piece: id, flaw: :no_fold_edge } }
  }

  if made.has_stray_notch() { panic("stretching left a notch off its piece") }
  none
}
