// Small pieces and cloths with round numbers, for answers that can be worked out by hand.
import ./geometry { Point }
import ./piece { Corner, Cutting, Piece }

pub fn at(across: Int, along: Int) -> Point { Point { across, along } }

pub fn polygon(points: [(Int, Int)], cutting: Cutting = :single) -> Piece {
  corners = points.map(((across, along)) => Corner { at: at(across, along) })
  Piece { name: "Panel", corners, cutting }
}

pub fn rectangle(width: Int, length: Int, cutting: Cutting = :single) -> Piece {
  polygon([(0, 0), (width, 0), (width, length), (0, length)], cutting: cutting)
}
