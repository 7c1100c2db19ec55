// One size's layout, as it's drawn on the order sheet.
import ../rules/layout { Layout }
import ../workroom
import ./bolt
import ./cut_shape { CutShape, CutTag }
import ./seam_marks { SeamMarks }

pub view Diagram(layout: Layout, repeats: Int) {
  frame = bolt.frame_for(layout)

  <div class="diagram">
    <svg
      viewBox={frame.view_box()}
      font-size={1.3 * frame.hundredth()}
      role="img"
      aria-label="Cutting layout"
    >
      <bolt.Bolt layout={layout} frame={frame} units={workroom.units}/>
      <bolt.EndLine layout={layout} repeats={repeats} frame={frame}/>
      <bolt.Fold frame={frame}/>
      for placed in layout.placed key placed.cut { <CutShape layout={layout} placed={placed}/> }
      for placed in layout.placed key placed.cut {
        <CutTag layout={layout} placed={placed} size={1.2 * frame.hundredth()}/>
      }
      <SeamMarks layout={layout} selected={none} size={frame.hundredth()}/>
    </svg>
    <bolt.Notes layout={layout} repeats={repeats} units={workroom.units}/>
  </div>
}
