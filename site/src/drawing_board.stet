// The piece that's being worked on, and the changes that can be made to it.
import widgets/toasts
import ./rules/cuts { PieceId }
import ./rules/drafting { Refusal, Reshaped }
import ./rules/pattern { Pattern }
import ./rules/piece { Corner, Piece }
import ./rules/sides
import ./workroom

var chosen: PieceId? = none

// If the chosen piece has gone, the first takes its place.
pub live selected: PieceId? = if @chosen is some(id) and workroom.pattern.pieces.has(id) {
  id
} else {
  workroom.pattern.pieces.keys().first()
}

pub fn select(id: PieceId) { @chosen = id }

// Lays out the changed pattern, and says if a paired point has strayed. If the change is refused,
// it says why and returns false.
pub fn reshape(changed: fn(Pattern) -> Reshaped fails Refusal) -> ignorable Bool {
  made = changed(workroom.pattern) catch refusal {
    toasts.show(refusal.advice(), kind: :warning)
    return false
  }

  workroom.revise(workroom.cloth, made.pattern)
  if not made.strayed.is_empty() { warn_of(made.strayed) }
  true
}

// The same for a change that moves no paired point.
pub fn apply(changed: fn(Pattern) -> Pattern fails Refusal) -> ignorable Bool {
  reshape(it => Reshaped { pattern: changed(it), strayed: [] })
}

// Nothing else on the page shows that a point has moved, so this stays longer than other notices.
fn warn_of(strayed: [Size]) {
  names = strayed.map(
    it => "seam {it + 1}, {sides.seam_name(workroom.drawn, workroom.pattern.seams[it])}"
  )
  toasts.show(
    "A paired point couldn't keep its place, so it has gone to the nearest on the stitching line. Check {names.join("; ")}.",
    kind: :warning,
    duration: 10s,
  )
}

pub fn add(added: Piece) -> ignorable Bool {
  id = drafting.next_id(workroom.pattern)
  is_added = apply(it => drafting.add_piece(it, added))
  if is_added { @chosen = id }
  is_added
}

pub fn add_outline(corners: [Corner]) -> ignorable Bool {
  add(Piece { name: "Piece {drafting.next_id(workroom.pattern)}", corners })
}

pub fn replace(id: PieceId, changed: Piece) -> ignorable Bool {
  reshape(it => drafting.replace_piece(it, id, changed))
}

// A new name moves nothing on the table. A blank one is ignored.
pub fn rename(id: PieceId, name: Str) {
  if name.is_blank() { return }
  var renamed = copy workroom.pattern
  renamed.pieces[id] = Piece { ..renamed.piece(id), name: name.trim() }
  workroom.revise(workroom.cloth, renamed)
}

// Only the sizes that would stretch the piece are laid out again.
pub fn mark(id: PieceId, is_same_in_every_size: Bool) {
  var marked = copy workroom.pattern
  marked.pieces[id].is_same_in_every_size = is_same_in_every_size
  workroom.revise(workroom.cloth, marked)
}

pub fn remove(id: PieceId) {
  name = copy workroom.pattern.piece(id).name
  apply(it => drafting.remove_piece(it, id))
  toasts.show("Deleted {name}, with any seams that it had. Undo brings it back.")
}
