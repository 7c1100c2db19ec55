// Where pieces are drawn and altered.
import icons { Icon }
import ../drawing_board
import ../rules/cuts { PieceId }
import ../rules/geometry { Point }
import ../rules/piece { Corner, Piece }
import ../sketchpad
import ../workroom
import ./drawing
import ./outline_editor { OutlineEditor }
import ./piece_shape { PieceShape }
import ./sketch { Sketch }
import ./words

pub view PiecesScreen() {
  <div class="tools">
    <p>"Draw each piece upright, to its stitching line. For a pair, draw the left one."</p>
    <button class="small" disabled={sketchpad.is_open} on.click={add_rectangle()}>
      <Icon name={icons.square}/>"Add a rectangle"
    </button>
    <button class="small primary" disabled={sketchpad.is_open} on.click={sketchpad.open()}>
      <Icon name={icons.pencil}/>"Draw a piece"
    </button>
  </div>
  if sketchpad.is_open {
    <Sketch/>
  } else if drawing_board.selected is some(id) and workroom.pattern.pieces.get(id) is some(piece) {
    <div class="rack" role="group" aria-label="Pieces">
      for other_id, other in workroom.pattern.pieces key other_id {
        <PieceButton id={other_id} piece={other}/>
      }
    </div>
    <OutlineEditor key={id} id={id} piece={piece}/>
  } else {
    <div class="empty">
      <Icon name={icons.pencil_ruler}/>
      <p>"This costume has no pieces. Draw one, or start from a rectangle."</p>
    </div>
  }
}

fn add_rectangle() {
  points = [(0, 0), (300, 0), (300, 400), (0, 400)]
  drawing_board.add_outline(points.map(((across, along)) => Corner { at: Point { across, along } }))
}

view PieceButton(id: PieceId, piece: Piece) {
  <button
    class="plain"
    aria-label={piece.name}
    aria-pressed={drawing_board.selected == id}
    on.click={drawing_board.select(id)}
  >
    <svg viewBox={drawing.frame_round(piece.bounds(), 10).view_box()} aria-hidden="true">
      <PieceShape id={id} outline={piece.outline()}/>
    </svg>
    <span>{piece.name}<small>{words.instruction(piece)}</small></span>
  </button>
}
