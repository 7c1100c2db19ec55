// What has to be cut for one costume, and where a cut's points land on the cloth.
import ./geometry { Point }
import ./piece { Piece }

pub type PieceId = Int

// The left side is the piece as it's drawn, and the right is its mirror image.
pub type Side = left | right

// A cut on the fold opens out to have both sides.
pub type Hand = left | right | both

// One shape to cut out. `number` counts a piece's copies from 0.
pub data Cut { piece: PieceId, hand: Hand, number: Int }

pub table has_side(hand: Hand, side: Side) -> Bool {
  :both  | _      => true
  :left  | :left  => true
  :right | :right => true
  _      | _      => false
}

pub fn Cut.sides(self) -> List<Side> { Side.all.filter(side => has_side(@hand, side)) }

// Whether the pattern calls for this cut.
pub spec fn is_required(pieces: Map<PieceId, Piece>, cut: Cut) -> Bool {
  piece = pieces.get(cut.piece) else return false
  fits_hand = match piece.cutting {
    :single => cut.hand == :left
    :pair => cut.hand == :left or cut.hand == :right
    :on_fold => cut.hand == :both
  }

  fits_hand and 0 <= cut.number < piece.copies
}

pub fn cuts_of(pieces: Map<PieceId, Piece>) -> List<Cut> {
  // Each required cut is listed exactly once, and nothing else is.
  claim every cut: Cut {
    result.count(it => it == cut) == if is_required(pieces, cut) { 1 } else { 0 }
  }

  var cuts = List<Cut>()
  for id, piece in pieces {
    invariant every cut: Cut {
      is_listed = is_required(pieces, cut) and not _rest.has(cut.piece)
      cuts.count(it => it == cut) == if is_listed { 1 } else { 0 }
    }

    spec before = cuts
    for number in 0..piece.copies {
      invariant every cut: Cut {
        is_new = is_required(pieces, cut) and cut.piece == id and cut.number < number
        cuts.count(it => it == cut) == before.count(it => it == cut) + if is_new { 1 } else { 0 }
      }

      hand: Hand = if piece.cutting == :on_fold { :both } else { :left }
      cuts.push(Cut { piece: id, hand, number })
      if piece.cutting == :pair { cuts.push(Cut { piece: id, hand: :right, number }) }
    }
  }

  cuts
}

// Where a cut lies. `at` is the top left corner of its paper, measured along from the cloth's cut
// end and across from the fold. It lies either head first or turned end for end, and there's no way
// to say any other angle, so it's always on the grain.
pub data Spot { at: Point, is_turned: Bool = false }

pub fn on_side(point: Point, side: Side) -> Point {
  if side == :right { Point { across: -point.across, along: point.along } } else { point }
}

pub fn turned_if(point: Point, is_turned: Bool) -> Point {
  if is_turned { Point { across: -point.across, along: -point.along } } else { point }
}

// Where a point of the drawn piece lands on the cloth.
pub fn Spot.locate(self, point: Point, side: Side) -> Point {
  @at.plus(turned_if(on_side(point, side), @is_turned))
}

pub proof fn sides_are_mirror_images(spot: Spot, point: Point) {
  spec left = spot.locate(point, :left)
  spec right = spot.locate(point, :right)
  claim left.along == right.along
  claim left.across - spot.at.across == spot.at.across - right.across
  claim (left.across - spot.at.across).abs() == point.across.abs()
  claim (left.along - spot.at.along).abs() == point.along.abs()
}

// The line on the cloth is the drawn one, point for point, or else its mirror image. Turning it end
// for end reverses it both ways.
pub spec fn is_traced(line: [Point], drawn: [Point], spot: Spot, is_mirrored: Bool) -> Bool {
  line.size == drawn.size and every i, point in drawn {
    line[i].across - spot.at.across
        == (if is_mirrored == spot.is_turned { point.across } else { -point.across })
      and line[i].along - spot.at.along == if spot.is_turned { -point.along } else { point.along }
  }
}

// The stitching lines of a cut at this spot, of which there's one for each of its sides.
pub fn outlines_at(outline: [Point], cut: Cut, spot: Spot) -> List<List<Point>> {
  claim match cut.hand {
    :left => result.size == 1 and is_traced(result[0], outline, spot, false)
    :right => result.size == 1 and is_traced(result[0], outline, spot, true)
    :both => result.size == 2
      and is_traced(result[0], outline, spot, false)
      and is_traced(result[1], outline, spot, true)
  }

  cut.sides().map(side => outline.map(point => spot.locate(point, side)))
}
