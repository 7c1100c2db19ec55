// Which sides of its pieces a seam holds, and how the page says so.
import ./cuts { Cut, PieceId, Side }
import ./layout { Layout }
import ./matching { Half, Join, has_notch, is_joined }
import ./pattern { Notch, Pattern, Seam }

// What a one-sided seam does: it sews the `single` piece to `notch`, on one `side` of another.
pub data Hold { single: PieceId, notch: Notch, side: Side }

// A seam is one-sided if one piece is cut just as drawn and the other has two sides, unless its
// point is on the fold.
pub fn one_sided(pattern: Pattern, seam: Seam) -> Hold? {
  is_first_single = pattern.piece(seam.first.piece).cutting == :single
  (single, notch) = if is_first_single {
    (seam.first, seam.second)
  } else {
    (seam.second, seam.first)
  }

  cutting = pattern.piece(notch.piece).cutting
  if pattern.piece(single.piece).cutting != :single or cutting == :single { return none }
  if cutting == :on_fold and notch.at.across == 0 { return none }

  // A piece that's cut just as drawn is a left.
  Hold { single: single.piece, notch, side: if seam.joins_opposites { :right } else { :left } }
}

pub spec fn opposite(side: Side) -> Side {
  if side == :left { :right } else { :left }
}

// The verdict on this seam covers this side of the piece.
pub spec fn covers_side(layout: Layout, seam: Seam, id: PieceId, side: Side) -> Bool {
  any join: Join {
    is_joined(layout.placed, seam, join)
      and (if seam.first.piece == id { join.first.side } else { join.second.side }) == side
  }
}

// The notch's piece has two sides, and the seam's verdict covers just this one. A point on the fold
// belongs to both.
pub spec fn covers_only(layout: Layout, seam: Seam, notch: Notch, side: Side) -> Bool {
  cutting = layout.pattern.piece(notch.piece).cutting
  cutting != :single
    and not (cutting == :on_fold and notch.at.across == 0)
    and covers_side(layout, seam, notch.piece, side)
    and not covers_side(layout, seam, notch.piece, opposite(side))
}

spec fn true_name(layout: Layout, seam: Seam, notch: Notch) -> Str {
  name = layout.pattern.piece(notch.piece).name
  if covers_only(layout, seam, notch, :left) { return "{name} (left only)" }
  if covers_only(layout, seam, notch, :right) { "{name} (right only)" } else { name }
}

pub fn seam_name(layout: Layout, seam: Seam) -> Text {
  claim if seam.first.piece != seam.second.piece {
    result == "{true_name(layout, seam, seam.first)} to {true_name(layout, seam, seam.second)}"
  }

  first = name_at(layout, seam, seam.first)
  second = name_at(layout, seam, seam.second)
  if seam.first.piece != seam.second.piece { return "{first} to {second}" }
  if seam.joins_opposites { "{first}, left to right" } else { "{first} to itself" }
}

fn name_at(layout: Layout, seam: Seam, notch: Notch) -> Text {
  proved require notch == seam.first or notch == seam.second
  claim if seam.first.piece != seam.second.piece { result == true_name(layout, seam, notch) }

  proof sides_covered(layout, seam, :left)
  proof sides_covered(layout, seam, :right)
  name = layout.pattern.piece(notch.piece).name
  if one_sided(layout.pattern, seam) is some(hold) and hold.notch == notch {
    "{name} ({hold.side.name} only)"
  } else {
    name
  }
}

spec fn has_side(pattern: Pattern, notch: Notch, side: Side) -> Bool {
  pattern.pieces.get(notch.piece) is some(it) and (side == :left or it.cutting != :single)
}

// A layout has just the sides that the pattern calls for.
proof fn sides_cut(layout: Layout, notch: Notch, side: Side) {
  claim has_side(layout.pattern, notch, side)
    == any half: Half { half.side == side and has_notch(layout.placed, half, notch) }

  if has_side(layout.pattern, notch, side) {
    spec is_on_fold = layout.pattern.piece(notch.piece).cutting == :on_fold
    spec cut = Cut {
      piece: notch.piece,
      hand: if is_on_fold { :both } else if side == :left { :left } else { :right },
      number: 0,
    }

    spec position = layout.position_of(cut) else 0
    prove has_notch(layout.placed, Half { position, side }, notch)
  }
}

// A seam holds a side just when the other piece has a side to meet it.
pub proof fn sides_covered(layout: Layout, seam: Seam, side: Side) {
  spec other = if seam.joins_opposites { opposite(side) } else { side }
  spec has_both =
    has_side(layout.pattern, seam.first, side) and has_side(layout.pattern, seam.second, other)
  claim covers_side(layout, seam, seam.first.piece, side) == has_both
  claim seam.first.piece == seam.second.piece
    or covers_side(layout, seam, seam.second.piece, other) == has_both

  sides_cut(layout, seam.first, side)

  // The same goes for the other end, and any two such halves make a join.
  sides_cut(layout, seam.second, other)
  prove every first: Half {
    every second: Half {
      if first.side == side
          and second.side == other
          and has_notch(layout.placed, first, seam.first)
          and has_notch(layout.placed, second, seam.second) {
        is_joined(layout.placed, seam, Join { first, second })
      }
    }
  }
}
