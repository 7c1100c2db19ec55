// The plaid, as fills for any drawing on the page.
import ../rules/tartan { Tartan }
import ../workroom

// "url(#plaid-on-table)" has the grain running to the right, and "url(#plaid-upright)" has it
// running down. Both have the middle of a main stripe on each axis.
pub view PlaidFills() {
  live along = F64(workroom.cloth.true_along())
  live across = F64(workroom.cloth.true_across())
  live tartan = workroom.current.tartan

  <svg class="fills" aria-hidden="true">
    <pattern id="plaid-on-table" patternUnits="userSpaceOnUse" width={@along} height={@across}>
      <Weave tartan={@tartan} width={@along} height={@across}/>
    </pattern>
    <pattern id="plaid-upright" patternUnits="userSpaceOnUse" width={@across} height={@along}>
      <Weave tartan={@tartan} width={@across} height={@along}/>
    </pattern>
  </svg>
}

// One repeat. In a twill, half the threads that show run each way, so the colours mix evenly.
pub view Weave(tartan: Tartan, width: F64, height: F64) {
  <g shape-rendering="crispEdges">
    for i, band in tartan.bands() key i {
      <rect
        y={band.start * height}
        width={width}
        height={band.width * height}
        fill={band.yarn.color}
      />
    }
    <g opacity="0.5">
      for i, band in tartan.bands() key i {
        <rect
          x={band.start * width}
          width={band.width * width}
          height={height}
          fill={band.yarn.color}
        />
      }
    </g>
  </g>
}
