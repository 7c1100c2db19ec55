// Changes to a pattern. Each keeps every notch on its piece, or fails and says why.
import ./cuts { PieceId, cuts_of }
import ./geometry { Point }
import ./notches { kept }
import ./pattern { Pattern }
import ./piece { Flaw, Piece, is_on_paper, on_the_line }

// Past these, a search would keep the page waiting.
pub const max_pieces = 24
pub const max_cuts = 80
pub const max_seams = 60

pub type Refusal =
  | flawed(Flaw)
  | too_many_pieces
  | too_many_cuts
  | too_many_seams
  | stray_notch
  | no_mirror_image
  | already_paired

pub fn Refusal.advice(self) -> Text {
  match self {
    :flawed(flaw) => flaw.advice
    :too_many_pieces => "A costume can have up to {max_pieces} pieces."
    :too_many_cuts => "A costume can have up to {max_cuts} shapes to cut."
    :too_many_seams => "A costume can have up to {max_seams} matched seams."
    :stray_notch => "A paired point has to be on its piece."
    :no_mirror_image => "That piece is cut just as drawn, so it has no mirror image to meet."
    :already_paired => "Those two points are paired already."
  }
}

// Fails unless the pattern is one that can be laid out.
pub fn check(pattern: Pattern) {
  claim if succeeds { pattern.is_sound() }

  check_pieces(pattern)
  check_sound(pattern)
}

fn check_pieces(pattern: Pattern) {
  if pattern.pieces.size > max_pieces { fail Refusal.too_many_pieces }
  if cuts_of(pattern.pieces).size > max_cuts { fail Refusal.too_many_cuts }
  if pattern.seams.size > max_seams { fail Refusal.too_many_seams }
  for _, piece in pattern.pieces {
    if piece.flaw() is some(flaw) { fail Refusal.flawed(flaw) }
  }
}

// The quick part of the check, which is all that's run again at each save.
pub fn check_sound(pattern: Pattern) {
  claim if succeeds { pattern.is_sound() }

  if pattern.pieces.any((_, it) => it.lacks_fold_edge()) { fail Refusal.flawed(:no_fold_edge) }
  check_on_paper(pattern)
  if pattern.has_stray_notch() { fail Refusal.stray_notch }
}

fn check_on_paper(pattern: Pattern) {
  if not pattern.seams.all(it => is_on_paper(it.first.at) and is_on_paper(it.second.at)) {
    fail Refusal.stray_notch
  }
}

// A notch may be a hair outside its outline, which a stretch can turn into a long way. So any that
// has left its piece, or the paper, is brought back to the outline.
fn checked(take pattern: Pattern) -> Pattern {
  claim if succeeds { result.is_sound() }

  check_pieces(pattern)
  for id, it in copy pattern.pieces {
    move_notches(edit pattern, id, at => {
      if piece.is_on_paper(at) and it.has_point(at) {
        at
      } else {
        geometry.nearest_on(it.outline(), at)
      }
    })
  }

  check_sound(pattern)
  pattern
}

// A pattern that was saved. Earlier versions could leave a notch beside its piece, so that's put
// right, and not refused.
pub fn reopened(take pattern: Pattern) -> Pattern {
  claim if succeeds { result.is_sound() }

  check_pieces(pattern)
  check_on_paper(pattern)
  for id, it in copy pattern.pieces {
    move_notches(edit pattern, id, at => it.nearest_point(at, leeway: on_the_line))
  }

  check_sound(pattern)
  pattern
}

// The lowest id that's free.
pub fn next_id(pattern: Pattern) -> PieceId {
  var id = 1
  while pattern.pieces.has(id) { id += 1 }
  id
}

// The new piece has the `next_id`.
pub fn add_piece(take pattern: Pattern, take added: Piece) -> Pattern {
  id = next_id(pattern)
  pattern.pieces[id] = added
  checked(squared_up(pattern, id))
}

// The piece's seams go with it.
pub fn remove_piece(take pattern: Pattern, id: PieceId) -> Pattern {
  pattern.pieces.retain((other, _) => other != id)
  pattern.seams.retain(seam => seam.first.piece != id and seam.second.piece != id)
  pattern
}

// A pattern in which a piece's outline has changed. `strayed` has the positions of the seams with a
// notch that couldn't be kept in its place, and went to the nearest on the stitching line.
pub data Reshaped { pattern: Pattern, strayed: List<Size> }

// `lost` has the seams that have strayed already. The check may move a notch too.
fn reshaped(pattern: Pattern, lost: [Size] = []) -> Reshaped {
  sound = checked(pattern)
  var strayed = List<Size>()
  for i, seam in pattern.seams {
    if lost.has(i) or sound.seams[i] != seam { strayed.push(i) }
  }

  Reshaped { pattern: sound, strayed }
}

pub fn replace_piece(take pattern: Pattern, id: PieceId, changed: Piece) -> Reshaped {
  before = copy pattern.piece(id)
  var lost = List<Size>()
  for i, seam in pattern.seams {
    if [seam.first, seam.second].any(
      it => it.piece == id and kept(it.at, before, changed) is none
    ) {
      lost.push(i)
    }
  }

  pattern.pieces[id] = changed
  move_notches(edit pattern, id, at => {
    kept(at, before, changed) else geometry.nearest_on(changed.outline(), at)
  })

  reshaped(squared_up(pattern, id), lost: lost)
}

// Stretches a piece, with its notches, to a new size.
pub fn resize(take pattern: Pattern, id: PieceId, width: Int, length: Int) -> Reshaped {
  bounds = pattern.piece(id).bounds()
  transform(edit pattern, id, at => Point {
    across: geometry.rounded(F64(at.across * width) / F64(bounds.width())),
    along: geometry.rounded(F64(at.along * length) / F64(bounds.length())),
  })

  reshaped(pattern)
}

// Swaps a piece's left and right. Each of its seams to another piece swaps sides too, so that the
// same edges are still sewn together.
pub fn flip(take pattern: Pattern, id: PieceId) -> Reshaped {
  transform(edit pattern, id, at => cuts.on_side(at, :right))
  for edit seam in pattern.seams {
    if (seam.first.piece == id) != (seam.second.piece == id) {
      seam.joins_opposites = not seam.joins_opposites
    }
  }

  reshaped(squared_up(pattern, id))
}

// Pushes a piece into the top left corner of its paper.
fn squared_up(take pattern: Pattern, id: PieceId) -> Pattern {
  margin = pattern.piece(id).margin()
  transform(edit pattern, id, at => at.minus(margin))
  pattern
}

fn transform(edit pattern: Pattern, id: PieceId, to: fn(Point) -> Point) {
  if edit pattern.pieces.get(id) is some(moved) { moved.move_corners(to) }
  move_notches(edit pattern, id, to)
}

fn move_notches(edit pattern: Pattern, id: PieceId, to: fn(Point) -> Point) {
  for edit seam in pattern.seams {
    if seam.first.piece == id { seam.first.at = to(seam.first.at) }
    if seam.second.piece == id { seam.second.at = to(seam.second.at) }
  }
}
