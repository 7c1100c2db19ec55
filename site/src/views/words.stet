// Names and sentences that several views use.
import ../rules/cuts { Cut }
import ../rules/pattern { Pattern }
import ../rules/piece { Piece }

// For example, "Sleeve, left" or "Cuff 2, right".
pub fn cut_name(pattern: Pattern, cut: Cut) -> Text {
  piece = pattern.piece(cut.piece)
  name = copy_name(piece, cut)
  if piece.cutting == :pair { "{name}, {cut.hand.name}" } else { name }
}

// The same for a tag on the cloth, as in "Sleeve L" or "Cuff 2 R".
pub fn tag_name(pattern: Pattern, cut: Cut) -> Text {
  piece = pattern.piece(cut.piece)
  hand = if piece.cutting != :pair { "" } else if cut.hand == :left { " L" } else { " R" }
  "{copy_name(piece, cut)}{hand}"
}

fn copy_name(piece: Piece, cut: Cut) -> Text {
  if piece.copies > 1 { "{piece.name} {cut.number + 1}" } else { piece.name }
}

// What's printed on a paper pattern.
pub fn instruction(piece: Piece) -> Text {
  match piece.cutting {
    :single => "Cut {piece.copies}"
    :pair => "Cut {piece.copies} left, {piece.copies} right"
    :on_fold => "Cut {piece.copies} on the fold"
  }
}
