// Changes to a pattern. Each keeps every notch on its piece, or fails and says why.
import ./cuts { PieceId, cuts_of, on_side }
import ./geometry { Point }
import ./notches { Landing }
import ./pattern { Notch, Pattern }
import ./piece { Flaw, Piece, is_on_paper, on_the_line }

// Past these, a search would keep the page waiting.
pub const max_pieces = 24
pub const max_cuts = 80
pub const max_seams = 60

pub type Refusal =
  | flawed(Flaw)
  | too_many_pieces
  | too_many_cuts
  | too_many_seams
  | stray_notch
  | no_mirror_image
  | already_paired

pub fn Refusal.advice(self) -> Text {
  match self {
    :flawed(flaw) => flaw.advice
    :too_many_pieces => "A costume can have up to {max_pieces} pieces."
    :too_many_cuts => "A costume can have up to {max_cuts} shapes to cut."
    :too_many_seams => "A costume can have up to {max_seams} matched seams."
    :stray_notch => "A paired point has to be on its piece."
    :no_mirror_image => "That piece is cut just as drawn, so it has no mirror image to meet."
    :already_paired => "Those two points are paired already."
  }
}

// Fails unless the pattern is one that can be laid out. It moves nothing.
pub fn check(pattern: Pattern) {
  claim if succeeds { pattern.is_sound() }

  check_pieces(pattern)
  check_sound(pattern)
}

fn check_pieces(pattern: Pattern) {
  if pattern.pieces.size > max_pieces { fail Refusal.too_many_pieces }
  if cuts_of(pattern.pieces).size > max_cuts { fail Refusal.too_many_cuts }
  if pattern.seams.size > max_seams { fail Refusal.too_many_seams }
  for _, piece in pattern.pieces {
    if piece.flaw() is some(flaw) { fail Refusal.flawed(flaw) }
  }
}

// The quick part of the check, which is all that's run again at each save.
pub fn check_sound(pattern: Pattern) {
  claim if succeeds { pattern.is_sound() }

  if pattern.pieces.any((_, it) => it.lacks_fold_edge()) { fail Refusal.flawed(:no_fold_edge) }
  check_on_paper(pattern)
  if pattern.has_stray_notch() { fail Refusal.stray_notch }
}

fn check_on_paper(pattern: Pattern) {
  if not pattern.seams.all(it => is_on_paper(it.first.at) and is_on_paper(it.second.at)) {
    fail Refusal.stray_notch
  }
}

// A pattern that was saved. Earlier versions could leave a notch beside its piece, so that's put
// right, and not refused.
pub fn mended(take pattern: Pattern) -> Pattern {
  claim if succeeds { result.is_sound() }

  check_pieces(pattern)
  check_on_paper(pattern)
  for edit seam in pattern.seams {
    (seam.first.at, seam.second.at) =
      (brought_back(pattern.pieces, seam.first), brought_back(pattern.pieces, seam.second))
  }

  check_sound(pattern)
  pattern
}

fn brought_back(pieces: Map<PieceId, Piece>, notch: Notch) -> Point {
  own = pieces.get(notch.piece) else fail Refusal.stray_notch
  own.nearest_point(notch.at, leeway: on_the_line)
}

// The lowest id that's free.
pub fn next_id(pattern: Pattern) -> PieceId {
  var id = 1
  while pattern.pieces.has(id) { id += 1 }
  id
}

// The new piece has the `next_id`, and is pushed into the top left corner of its paper.
pub fn add_piece(take pattern: Pattern, added: Piece) -> Pattern {
  claim if succeeds { result.is_sound() }

  (id, margin) = (next_id(pattern), added.margin())
  pattern.pieces[id] = added.moved(at => at.minus(margin))
  check(pattern)
  pattern
}

// The piece's seams go with it.
pub fn remove_piece(take pattern: Pattern, id: PieceId) -> Pattern {
  pattern.pieces.retain((other, _) => other != id)
  pattern.seams.retain(seam => seam.first.piece != id and seam.second.piece != id)
  pattern
}

// A pattern in which a piece's outline has changed. `strayed` has the positions of the seams with a
// notch that has strayed.
pub data Reshaped { pattern: Pattern, strayed: List<Size> }

// Every change of outline comes here. The piece is `redrawn`, and then `to` moves it over the
// paper, with its notches.
fn reshaped(
  take pattern: Pattern,
  id: PieceId,
  redrawn: Piece,
  to: fn(Point) -> Point,
) -> Reshaped {
  claim if succeeds { result.pattern.is_sound() }

  before = copy pattern.piece(id)
  pattern.pieces[id] = redrawn.moved(to)
  check_pieces(pattern)

  var strayed = List<Size>()
  for i, edit seam in pattern.seams {
    ends = [seam.first, seam.second].map(it => {
      if it.piece == id { notches.land(it.at, before, redrawn, to) } else { Landing { at: it.at } }
    })

    (seam.first.at, seam.second.at) = (ends[0].at, ends[1].at)
    if ends.any(it => it.has_strayed) { strayed.push(i) }
  }

  check_sound(pattern)
  Reshaped { pattern, strayed }
}

// The piece is pushed back into the top left corner of its paper.
pub fn replace_piece(take pattern: Pattern, id: PieceId, changed: Piece) -> Reshaped {
  margin = changed.margin()
  reshaped(pattern, id, changed, at => at.minus(margin))
}

// Stretches a piece, with its notches, to a new size.
pub fn resize(take pattern: Pattern, id: PieceId, width: Int, length: Int) -> Reshaped {
  drawn = copy pattern.piece(id)
  bounds = drawn.bounds()
  reshaped(pattern, id, drawn, at => Point {
    across: geometry.rounded(F64(at.across * width) / F64(bounds.width())),
    along: geometry.rounded(F64(at.along * length) / F64(bounds.length())),
  })
}

// Swaps a piece's left and right. Each of its seams to another piece swaps sides too, so that the
// same edges are still sewn together.
pub fn flip(take pattern: Pattern, id: PieceId) -> Reshaped {
  for edit seam in pattern.seams {
    if (seam.first.piece == id) != (seam.second.piece == id) {
      seam.joins_opposites = not seam.joins_opposites
    }
  }

  drawn = copy pattern.piece(id)
  margin = drawn.moved(at => on_side(at, :right)).margin()
  reshaped(pattern, id, drawn, at => on_side(at, :right).minus(margin))
}
