// Where pieces are drawn and altered.
import icons { Icon }
import ../drawing_board
import ../rules/cuts { PieceId }
import ../rules/geometry { Point }
import ../rules/piece { Corner, Piece }
import ../workroom
import ./drawing
import ./piece_form { PieceForm }
import ./piece_shape { PieceShape }
import ./words

pub view PiecesScreen() {
  <div class="tools">
    <p>"Draw each piece upright, to its stitching line. For a pair, draw the left one."</p>
    <button class="small" on.click={add_rectangle()}>
      <Icon name={icons.square}/>"Add a rectangle"
    </button>
  </div>
  <div class="rack" role="group" aria-label="Pieces">
    for id, piece in workroom.pattern.pieces key id { <PieceButton id={id} piece={piece}/> }
  </div>
  if drawing_board.selected is some(id) and workroom.pattern.pieces.get(id) is some(piece) {
    <PieceForm key={id} id={id} piece={piece}/>
  }
}

fn add_rectangle() {
  points = [(0, 0), (300, 0), (300, 400), (0, 400)]
  drawing_board.add_outline(points.map(((across, along)) => Corner { at: Point { across, along } }))
}

view PieceButton(id: PieceId, piece: Piece) {
  <button
    class="plain"
    aria-label={piece.name}
    aria-pressed={drawing_board.selected == id}
    on.click={drawing_board.select(id)}
  >
    <svg viewBox={drawing.frame_round(piece.bounds(), 10).view_box()} aria-hidden="true">
      <PieceShape id={id} outline={piece.outline()}/>
    </svg>
    <span>{piece.name}<small>{words.instruction(piece)}</small></span>
  </button>
}
