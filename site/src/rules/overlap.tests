import ./helpers { laid_at, pattern_of, plaid, polygon, rectangle, spot }
import ./measures { gap_between }
import ./packer
import ./pattern { Allowance }
import ./piece { Piece }

fn overlap_at(pieces: [Piece], spots: [Spot]) -> Bool {
  has_overlap(laid_at(plaid(), pattern_of(pieces, allowance: 10), spots))
}

test "seam allowances may touch, end to end or side by side, but not overlap" {
  panels = [rectangle(100, 200), rectangle(100, 200)]
  for (across, along) in [(3, 720), (3, 280), (123, 500), (-117, 500)] {
    expect not overlap_at(panels, [spot(3, 500), spot(across, along)])
  }

  for (across, along) in [(3, 719), (3, 281), (122, 500), (-116, 500), (3, 500)] {
    expect overlap_at(panels, [spot(3, 500), spot(across, along)])
  }
}

test "a cut that's wholly inside another overlaps it, whichever comes first" {
  (large, small) = (rectangle(400, 400), rectangle(20, 20))
  expect overlap_at([large, small, small], [spot(0, 10), spot(-200, 10), spot(200, 200)])
  expect overlap_at([small, small, large], [spot(200, 200), spot(-200, 10), spot(0, 10)])
}

test "both halves of a cut on the fold count" {
  pieces = [rectangle(200, 200, cutting: :on_fold), rectangle(50, 50)]
  expect overlap_at(pieces, [spot(0, 10), spot(-150, 50)])
}

type Length = Int where 20 <= it <= 200

type Gore {
  top: Length,
  hem: Length,
  length: Length,
  is_curved: Bool,
  at: (i8, u8),
  is_turned: Bool,
}

fn Gore.piece(self) -> Piece {
  var piece = polygon([(0, 0), (@top, 0), (@hem, @length), (0, @length)])
  piece.corners[2].is_curved = @is_curved
  piece
}

test "what it lets through is clear, and it lets through what the packer has settled" (
  gores: [Gore; 3],
  allowance: Allowance,
) {
  pattern = pattern_of(gores.map(it => it.piece()), allowance: allowance)
  spots = gores.map(it => spot(3 * Int(it.at.0), 3 * Int(it.at.1), is_turned: it.is_turned))
  scattered = laid_at(plaid(), pattern, spots)
  settled = packer.settle(scattered)
  expect not has_overlap(settled)
  for layout in [scattered, settled].filter(it => not has_overlap(it)) {
    outlines = layout.placed.flat_map(it => layout.outlines(it))
    for i, outline in outlines {
      expect outlines[..i].all(other => gap_between(outline, other) >= F64(2 * allowance))
    }
  }
}
