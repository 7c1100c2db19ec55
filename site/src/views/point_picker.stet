// A piece with its paired points, on which another point can be picked.
import ../rules/cuts { PieceId }
import ../rules/geometry { Point }
import ../rules/matching
import ../rules/pairing
import ../rules/pattern { Notch }
import ../rules/piece { Piece }
import ../seam_board
import ../workroom
import ./drawing
import ./paper
import ./piece_shape { PieceShape }
import ./seam_marks { Dot }

// A seam's point on one piece.
data Mark { index: Size, at: Point, is_flagged: Bool }

fn marks_on(id: PieceId) -> List<Mark> {
  var marks = List<Mark>()
  for index, seam in workroom.pattern.seams {
    for notch in [seam.first, seam.second].filter(it => it.piece == id) {
      is_flagged = matching.is_flagged(workroom.layout, workroom.layout.pattern.seams[index])
      marks.push(Mark { index, at: notch.at, is_flagged })
    }
  }

  marks
}

// `scale` is in pixels to the millimetre.
pub view PointPicker(id: PieceId, piece: Piece, scale: F64) {
  var aimed: Point? = none

  live frame = drawing.frame_round(piece.bounds(), geometry.rounded(12.0 / scale))
  live marks = marks_on(id)
  live started: Point? = if seam_board.started?.piece == id { seam_board.started?.at } else { none }

  fn aim(pointer: PointerEvent) -> Point {
    var marked = @marks.map(it => it.at)
    if @started is some(point) { marked.push(point) }
    pairing.aim(piece, marked, paper.snapped_point(@frame.upright_pointer(pointer)), 9.0 / scale)
  }

  fn press_key(key: KeyEvent) {
    var corners = List<Point>()
    for corner in piece.corners.map(it => piece.nearest_point(it.at)) {
      if not corners.has(corner) { corners.push(corner) }
    }

    index = corners.find(@aimed else corners[0]) else 0
    if drawing.arrow(key) is some((right, down)) {
      @aimed = corners[(index + right + down).floor_mod(corners.size)]
    } else if key.key == "Enter" or key.key == " " {
      seam_board.pick(Notch { piece: id, at: corners[index] })
    } else {
      return
    }

    key.prevent_default()
  }

  <figure>
    <svg
      viewBox={@frame.view_box()}
      width={F64(@frame.width) * scale}
      role="button"
      tabindex="0"
      aria-label="Pick a point on {piece.name}"
      on.pointermove={@aimed = aim(event)}
      on.pointerleave={@aimed = none}
      on.focus={@aimed = @aimed else piece.nearest_point(piece.corners[0].at)}
      on.blur={@aimed = none}
      on.click={seam_board.pick(Notch { piece: id, at: aim(event) })}
      on.keydown={press_key(event)}
    >
      <PieceShape id={id} outline={piece.outline()}/>
      for i, mark in @marks key i {
        <g class.flagged={mark.is_flagged} class.chosen={seam_board.selected == mark.index}>
          <Dot
            x={mark.at.across}
            y={mark.at.along}
            size={12.0 / scale}
            label={seam_marks.dot_label(mark.index, mark.is_flagged)}
          />
        </g>
      }
      if @started is some(at) {
        <circle class="started" cx={at.across} cy={at.along} r={7.0 / scale}/>
      }
      if @aimed is some(at) {
        <circle class="aimed" cx={at.across} cy={at.along} r={6.0 / scale}/>
      }
    </svg>
    <figcaption>
      <span>{piece.name}</span>
      <small>
        if @aimed is some(at) { "{workroom.units.short_text(at.along)} down" }
      </small>
    </figcaption>
  </figure>
}
