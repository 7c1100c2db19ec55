// The cutting table.
import ../workroom
import ./bolt { Bolt, EndLine }
import ./cut_shape { CutShape, CutTag }

pub view CuttingTable() {
  live layout = workroom.layout
  live frame = bolt.frame_for(@layout)

  <div class="mat">
    <svg
      id="table"
      viewBox={@frame.view_box()}
      font-size={1.3 * @frame.hundredth()}
      role="group"
      aria-label="Cutting layout"
    >
      <Bolt layout={@layout} frame={@frame} units={workroom.units}/>
      if workroom.order is some(order) {
        <EndLine layout={@layout} repeats={order.repeats} frame={@frame} units={workroom.units}/>
      }
      for placed in @layout.placed key placed.cut { <CutShape layout={@layout} placed={placed}/> }
      for placed in @layout.placed key placed.cut {
        <CutTag layout={@layout} placed={placed} size={1.2 * @frame.hundredth()}/>
      }
    </svg>
  </div>
}
