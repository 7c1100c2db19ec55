// A costume's pattern: its pieces, and the points that have to match across their seams.
import ./cuts { PieceId }
import ./geometry { Point }
import ./piece { Piece }

pub const max_allowance = 51

pub type Allowance = Int where 0 <= it <= max_allowance

// A point on a piece, in the measurements of its paper.
pub data Notch { piece: PieceId, at: Point }

// Cross stripes run from selvage to selvage, and so round the body. Long stripes follow the grain.
pub table Stripes | label: Str           | matches_along: Bool | matches_across: Bool {
  both            | "Both ways"          | true                | true
  cross           | "Cross stripes only" | true                | false
  long            | "Long stripes only"  | false               | true
}

// Two points that are sewn together. A seam joins left to left and right to right, unless it
// `joins_opposites`, as one down the centre back does.
pub data Seam {
  first: Notch,
  second: Notch,
  stripes: Stripes = :both,
  joins_opposites: Bool = false,
}

// If two seams can't both match, the earlier one does.
pub data Pattern {
  pieces: Map<PieceId, Piece> = Map(),
  seams: List<Seam> = [],
  allowance: Allowance = 15,
}

pub fn Pattern.piece(self, id: PieceId) -> read Piece {
  @pieces.get(id) else panic("no piece has this id")
}

// Each piece on the fold has an edge there, and each paired point is on its piece.
pub spec fn Pattern.is_sound(self) -> Bool {
  (every _, it in @pieces {
    it.cutting != :on_fold or piece.lies_against_fold(it.outline())
  })
    and every seam in @seams {
      is_on_its_piece(@pieces, seam.first) and is_on_its_piece(@pieces, seam.second)
    }
}

pub spec fn is_on_its_piece(pieces: Map<PieceId, Piece>, notch: Notch) -> Bool {
  pieces.get(notch.piece) is some(it) and piece.is_on_piece(it.outline(), notch.at)
}

pub fn Pattern.has_stray_notch(self) -> Bool {
  claim result or every seam in @seams {
    is_on_its_piece(@pieces, seam.first) and is_on_its_piece(@pieces, seam.second)
  }

  @seams.any(it => not @has_notch(it.first) or not @has_notch(it.second))
}

fn Pattern.has_notch(self, notch: Notch) -> Bool {
  claim if result { is_on_its_piece(@pieces, notch) }

  @pieces.get(notch.piece) is some(it) and it.has_point(notch.at)
}
