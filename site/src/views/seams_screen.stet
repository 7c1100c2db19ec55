// Where points are paired: a click on one piece, and then a click on another.
import ../rules/piece { Piece }
import ../seam_board
import ../workroom
import ./point_picker { PointPicker }
import ./seam_cards { SeamCards }
import ./seam_form { SeamForm }

// The largest piece is drawn this many pixels long. The others are to the same scale, unless that
// would make them too small to point at.
const largest_pixels = 290.0
const smallest_pixels = 80.0

pub view SeamsScreen() {
  live longest = workroom.pattern.pieces.values().map(it => longer_side(it)).max() else 1

  <div class="tools">
    <p role="status">
      if seam_board.started is some(first)
          and workroom.pattern.pieces.get(first.piece) is some(piece) {
        <strong>"Now click the point that {piece.name} meets. "</strong>
        "For a centre seam, click the same point again."
      } else {
        "Click a point on one piece, and then the point that it's sewn to."
      }
    </p>
    <button class="small" disabled={seam_board.started is none} on.click={seam_board.cancel()}>
      "Cancel"
    </button>
  </div>
  <div class="pinboard" on.keydown.escape={seam_board.cancel()}>
    if workroom.pattern.pieces.is_empty() { <p>"Draw some pieces first."</p> }
    for id, piece in workroom.pattern.pieces key id {
      scale = max(largest_pixels / F64(@longest), smallest_pixels / F64(longer_side(piece)))
      <PointPicker id={id} piece={piece} scale={scale}/>
    }
  </div>
  <div class="drafting">
    <SeamCards size={workroom.size_id} layout={workroom.layout} selected={seam_board.selected}/>
    <div class="panel">
      if seam_board.selected is some(index) and workroom.pattern.seams.get(index) is some(seam) {
        <SeamForm key={index} index={index} seam={seam}/>
      } else {
        <Explanation/>
      }
    </div>
  </div>
}

view Explanation() {
  <section>
    <h2>"Paired points"</h2>
    <p>
      "The layout puts both points of a pair on the same part of the repeat, on the left side and on the right. If it can't, the seam is flagged."
    </p>
    <p class="hint">
      "A piece that's cut just as drawn meets only one of a pair at each seam. Pair its other edge too, if the other has to match."
    </p>
    <p class="hint">
      "Choose a swatch to change its seam. From the keyboard, the arrows go round a piece's corners, and Enter picks one."
    </p>
  </section>
}

fn longer_side(piece: Piece) -> Int { max(piece.bounds().width(), piece.bounds().length()) }
