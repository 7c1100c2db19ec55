// Alters a piece's outline, a corner at a time.
import ../drawing_board
import ../rules/cuts { PieceId }
import ../rules/geometry { Point }
import ../rules/piece { Piece }
import ./drawing { Frame }
import ./paper { Paper }
import ./piece_form { CornerForm, PieceForm }
import ./piece_shape { PieceShape }

// `from` is the piece that the drag began on, and `draft` is what it would be if it ended now.
// `grip` is where it was pressed, until the pointer has strayed from there.
data Drag { from: Piece, draft: Piece, corner: Size, grip: Point? }

pub view OutlineEditor(id: PieceId, piece: Piece) {
  var chosen: Size? = none
  var drag: Drag? = none

  live frame = frame_for(piece)
  live current_drag: Drag? = if @drag?.from == piece { @drag } else { none }
  live reshaped: Piece = @current_drag?.draft else piece

  // The focus chooses the corner, so that a field is left, and its entry kept, before its form
  // goes.
  fn pick_up(draft: Piece, corner: Size) {
    Window.focus("corner-{corner}")
    @drag = Drag { from: piece, draft, corner, grip: none }
  }

  fn pull(pointer: PointerEvent) {
    held = @current_drag else return
    to = @frame.upright_pointer(pointer)

    // A click mustn't snap its corner to the grid, so the pointer has to stray a little first.
    if held.grip is some(grip) and to.distance_to(grip) < 0.7 * @frame.hundredth() { return }
    @drag = Drag {
      ..held,
      grip: none,
      draft: held.draft.with_corner_at(held.corner, paper.snapped_point(to)),
    }
  }

  fn let_go() {
    if @current_drag is some(held) { drawing_board.replace(id, held.draft) }
    @drag = none
  }

  fn press_key(index: Size, key: KeyEvent) {
    // Tab would choose each of the other corners on its way to the form.
    if key.key == "Enter" or key.key == " " {
      key.prevent_default()
      @chosen = index
      return Window.focus("corner-form")
    }

    (right, down) = drawing.arrow(key) else return
    key.prevent_default()
    step = paper.snapped(if key.shift { 50 } else { 5 })
    to = piece.corners[index].at.plus(Point { across: right * step, along: down * step })
    drawing_board.replace(id, piece.with_corner_at(index, to))
  }

  <div class="drafting">
    <svg
      id="paper"
      class="paper"
      viewBox={@frame.view_box()}
      role="group"
      aria-label="Outline of {piece.name}"
      tabindex="-1"
      on.pointerdown={if edit @drag is some(held) { held.grip = @frame.upright_pointer(event) }}
      on.pointermove={pull(event)}
      on.pointerup={let_go()}
      on.pointercancel={@drag = none}
      on.keydown.escape={@drag = none}
    >
      <Paper frame={@frame}/>
      <PieceShape id={id} outline={@reshaped.outline()}/>
      if piece.cutting == :on_fold { <FoldLine frame={@frame}/> }
      <path class="guide-lines" d={drawing.upright_path(@reshaped.corners.map(it => it.at))}/>
      for index, _ in @reshaped.corners key index {
        <AddHandle
          at={@reshaped.midpoint_after(index)}
          size={@frame.hundredth()}
          on.pointerdown={
            if event.button == 0 and @current_drag is none {
              pick_up(piece.with_corner_after(index), index + 1)
            }
          }
        />
      }
      for index, corner in @reshaped.corners key index {
        <circle
          id="corner-{index}"
          class="corner"
          class.curved={corner.is_curved}
          cx={corner.at.across}
          cy={corner.at.along}
          r={1.1 * @frame.hundredth()}
          role="button"
          tabindex="0"
          aria-label="Corner {index + 1}"
          aria-pressed={@chosen == index}
          on.focus={@chosen = index}
          on.pointerdown={if event.button == 0 and @current_drag is none { pick_up(piece, index) }}
          on.keydown={if index < piece.corners.size { press_key(index, event) }}
        />
      }
    </svg>
    <div class="panel">
      <PieceForm id={id} piece={piece}/>
      if @chosen is some(index) and index < piece.corners.size {
        <CornerForm key={index} id={id} piece={piece} index={index} on.choose={@chosen = value}/>
      } else {
        <p class="hint">
          "Drag a corner to reshape the piece, or a + to add one. Click a corner to curve it, or to type its place."
        </p>
      }
    </div>
  </div>
}

// The paper has room round the piece, to pull a corner into.
fn frame_for(piece: Piece) -> Frame {
  bounds = geometry.Bounds.of(piece.corners.map(it => it.at))
  height = max(bounds.length(), 3 * bounds.width() / 4) * 13 / 10 + 40
  width = 4 * height / 3
  Frame {
    x: bounds.middle().across - width / 2,
    y: bounds.middle().along - height / 2,
    width,
    height,
  }
}

view FoldLine(frame: Frame) {
  unit = frame.hundredth()

  <path class="paper-fold" d="M0,{frame.y}v{frame.height}"/>
  <text
    class="paper-note"
    x={-unit}
    y={F64(frame.y) + 4.0 * unit}
    font-size={2.0 * unit}
    text-anchor="end"
  >
    "fold"
  </text>
}

view AddHandle(at: Point, size: F64, ...g) {
  <g class="add-corner" transform="translate({at.across} {at.along}) scale({size / 10.0})" ...>
    <circle r="9"/>
    <path d="M-4,0h8M0,-4v8"/>
  </g>
}
