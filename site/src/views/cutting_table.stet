// The cutting table, where cuts are dragged with the pointer or moved with the keys.
import extra/zoomable { Zoomable }
import ../handling
import ../rules/cuts { Cut }
import ../rules/geometry { Point }
import ../workroom
import ./bolt { Bolt, EndLine, Fold, Notes }
import ./cut_shape { CutShape, CutTag }
import ./drawing
import ./seam_cards { SeamCards }
import ./seam_marks { SeamMarks, StripeGuides }
import ./table_tools { TableTools }

pub view CuttingTable() {
  <TableTools/>
  <div class="mat">
    <Zoomable label="Cutting table" fills><Marker/></Zoomable>
    <Notes layout={workroom.layout} repeats={workroom.size.each?.repeats} units={workroom.units}/>
  </div>
  <SeamCards size={workroom.size_id} layout={handling.preview}/>
}

view Marker() {
  // The frame ignores a drag's preview, or the table would change scale under the pointer.
  live frame = bolt.frame_for(workroom.layout)
  live layout = handling.preview

  // A cut hears a press first, but only the drawing as a whole can tell where that was.
  var pressed: Cut? = none

  fn press(pointer: PointerEvent) {
    cut = @pressed.take() else return handling.select(none)
    if pointer.button != 0 { return }
    pointer.stop_propagation()
    handling.pick_up(cut, pointer.id, @frame.table_pointer(pointer))
  }

  <svg
    id="table"
    class.dragging={handling.is_dragging}
    viewBox={@frame.view_box()}
    font-size={1.3 * @frame.hundredth()}
    role="group"
    aria-label="Cutting layout"
    on.pointerdown={press(event)}
    on.pointermove={handling.pull(event.id, @frame.table_pointer(event))}
    on.pointerup={handling.let_go(event.id)}
    on.pointercancel={handling.cancel_drag()}
  >
    <Bolt layout={workroom.layout} frame={@frame} units={workroom.units}/>
    if workroom.size.each is some(each) {
      <EndLine layout={workroom.layout} repeats={each.repeats} frame={@frame}/>
    }
    if handling.selected is some(position) {
      <StripeGuides layout={@layout} selected={position} frame={@frame}/>
    }
    <Fold frame={@frame}/>
    for position, placed in @layout.placed key placed.cut {
      <CutShape
        layout={@layout}
        placed={placed}
        role="button"
        tabindex="0"
        aria-pressed={handling.selected == position}
        on.pointerdown={@pressed = placed.cut}
        on.focus={handling.select(placed.cut)}
        on.keydown={press_key(placed.cut, event)}
      />
    }
    for placed in @layout.placed key placed.cut {
      <CutTag layout={@layout} placed={placed} size={1.2 * @frame.hundredth()}/>
    }
    <SeamMarks layout={@layout} selected={handling.selected} size={@frame.hundredth()}/>
  </svg>
}

fn press_key(cut: Cut, key: KeyEvent) {
  if key.ctrl or key.meta or key.alt { return }
  if key.key == "Escape" {
    if not handling.is_dragging { handling.select(none) }
    return handling.cancel_drag()
  }

  handling.select(cut)
  if drawing.arrow(key) is some((right, down)) {
    handling.nudge(Point { across: -down, along: right }, if key.shift { 100 } else { 10 })
  } else if key.key.lower_ascii() == "t" {
    handling.turn()
  } else if key.key.lower_ascii() == "p" {
    handling.toggle_pin()
  } else {
    return
  }

  // The frame round the table would otherwise pan with the arrows.
  key.prevent_default()
  key.stop_propagation()
}
