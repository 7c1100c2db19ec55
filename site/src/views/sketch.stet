// Draws a new piece, a click for each corner.
import ../drawing_board
import ../rules/geometry { Point }
import ../rules/piece { Corner }
import ../sketchpad
import ../workroom
import ./drawing { Frame }
import ./paper { Paper }

const sheet = Frame { x: 0, y: 0, width: 1600, height: 1200 }

// A click this near to a corner is a click on it.
const reach = 22.0
const alignment = 13

pub view Sketch() {
  var pointer: Point? = none

  live corners = sketchpad.corners

  // An edge that's nearly upright or level is made exactly so, as a fold has to be.
  fn aim(pointer: PointerEvent) -> Point {
    at = paper.snapped_point(sheet.upright_pointer(pointer))
    ends = [@corners.first(), @corners.last()].filter_map(corner => corner?.at)
    Point {
      across: lined_up(at.across, ends.map(it => it.across)),
      along: lined_up(at.along, ends.map(it => it.along)),
    }
  }

  fn add_corner(click: PointerEvent) {
    at = aim(click)
    if @corners.size >= 3 and @corners[0].at.distance_to(at) < reach { return finish() }

    // A double click makes one corner.
    if @corners.last()?.at != at { sketchpad.add(Corner { at, is_curved: click.shift }) }
  }

  fn finish() {
    if drawing_board.add_outline(@corners) {
      sketchpad.close()
      Window.focus("piece-name")
    }
  }

  <div class="drafting" on.keydown.escape={sketchpad.close()}>
    <svg
      id="paper"
      class="paper sketch"
      viewBox={sheet.view_box()}
      role="group"
      aria-label="Blank paper"
      tabindex="-1"
      autofocus
      on.pointerup={if event.button == 0 { add_corner(event) }}
      on.pointermove={@pointer = aim(event)}
      on.pointerleave={@pointer = none}
      on.keydown.enter={finish()}
    >
      <Paper frame={sheet}/>
      if not @corners.is_empty() {
        <path class="pencil" d={drawing.upright_path(piece.outline_of(@corners))}/>
      }
      if @corners.last() is some(last) and @pointer is some(next) and next != last.at {
        <NextEdge from={last.at} to={next}/>
      }
      for index, corner in @corners key index {
        <circle
          class="corner"
          class.curved={corner.is_curved}
          cx={corner.at.across}
          cy={corner.at.along}
          r={if index == 0 { reach } else { 12.0 }}
        />
      }
    </svg>
    <div class="panel">
      <section aria-label="New piece">
        <h2>"A new piece"</h2>
        <p>"Click each corner in turn, and then the first one again. Hold Shift for a curve."</p>
        <p class="hint">
          "It needn't be exact, since you can type its size afterward. If it goes on the fold, give it an upright edge on the left."
        </p>
        <div class="row">
          <button class="small primary" disabled={@corners.size < 3} on.click={finish()}>
            "Finish"
          </button>
          <button class="small" disabled={@corners.is_empty()} on.click={sketchpad.step_back()}>
            "Back a corner"
          </button>
          <button class="small" on.click={sketchpad.close()}>"Cancel"</button>
        </div>
      </section>
    </div>
  </div>
}

fn lined_up(length: Int, others: [Int]) -> Int {
  others.first_where(other => (other - length).abs() <= alignment) else length
}

view NextEdge(from: Point, to: Point) {
  <path class="guide-lines" d={drawing.upright_path([from, to])}/>
  <text class="paper-note" x={to.across + 30} y={to.along - 20} font-size="34">
    {workroom.units.short_text(geometry.rounded(from.distance_to(to)))}
  </text>
}
