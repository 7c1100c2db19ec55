// Which sides of its pieces a seam holds, and how the page says so.
import ./cuts { PieceId, Side }
import ./layout { Layout }
import ./matching { Join, is_joined }
import ./pattern { Notch, Seam }

// The verdict on this seam covers this side of the piece.
spec fn is_held(layout: Layout, seam: Seam, id: PieceId, side: Side) -> Bool {
  any join: Join {
    is_joined(layout.placed, seam, join)
      and (if seam.first.piece == id { join.first.side } else { join.second.side }) == side
  }
}

// The notch's piece has two sides, and the seam's verdict covers just this one. A point on the fold
// belongs to both.
spec fn is_held_alone(layout: Layout, seam: Seam, notch: Notch, side: Side) -> Bool {
  cutting = layout.pattern.piece(notch.piece).cutting
  cutting != :single
    and not (cutting == :on_fold and notch.at.across == 0)
    and is_held(layout, seam, notch.piece, side)
    and not is_held(layout, seam, notch.piece, if side == :left { :right } else { :left })
}

spec fn true_name(layout: Layout, seam: Seam, notch: Notch) -> Str {
  name = layout.pattern.piece(notch.piece).name
  if is_held_alone(layout, seam, notch, :left) { return "{name} (left only)" }
  if is_held_alone(layout, seam, notch, :right) { "{name} (right only)" } else { name }
}

pub fn seam_name(layout: Layout, seam: Seam) -> Text {
  claim if seam.first.piece != seam.second.piece {
    result == "{true_name(layout, seam, seam.first)} to {true_name(layout, seam, seam.second)}"
  }

  pattern = layout.pattern
  (first, second) = (pattern.piece(seam.first.piece).name, pattern.piece(seam.second.piece).name)
  if seam.first.piece != seam.second.piece { return "{first} to {second}" }
  if seam.joins_opposites { "{first}, left to right" } else { "{first} to itself" }
}
