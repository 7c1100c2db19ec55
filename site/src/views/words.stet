// Names and sentences that several views use.
import ../rules/cuts { Cut }
import ../rules/pattern { Pattern, Seam }
import ../rules/piece { Piece }

// For example, "Sleeve, left" or "Cuff 2, right".
pub fn cut_name(pattern: Pattern, cut: Cut) -> Text {
  piece = pattern.piece(cut.piece)
  name = if piece.copies > 1 { "{piece.name} {cut.number + 1}" } else { piece.name }
  if piece.cutting == :pair { "{name}, {cut.hand.name}" } else { name }
}

pub fn seam_name(pattern: Pattern, seam: Seam) -> Text {
  (first, second) = (pattern.piece(seam.first.piece).name, pattern.piece(seam.second.piece).name)
  if seam.first.piece != seam.second.piece { return "{first} to {second}" }
  if seam.joins_opposites { "{first}, left to right" } else { "{first} to itself" }
}

// What's printed on a paper pattern.
pub fn instruction(piece: Piece) -> Text {
  match piece.cutting {
    :single => "Cut {piece.copies}"
    :pair => "Cut {piece.copies} left, {piece.copies} right"
    :on_fold => "Cut {piece.copies} on the fold"
  }
}
