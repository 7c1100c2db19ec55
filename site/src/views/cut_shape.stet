// One cut as it lies on the table.
import ../rules/layout { Layout, Placed }
import ./drawing { table_x, table_y }
import ./words

pub view CutShape(layout: Layout, placed: Placed, ...g) {
  path = drawing.table_path(layout.outlines(placed))

  <g
    class="cut"
    class.overhanging={layout.overhangs(placed)}
    aria-label={words.cut_name(layout.pattern, placed.cut)}
    ...
  >
    <path class="allowance" d={path} stroke-width={2 * layout.pattern.allowance}/>
    <path class="stitching" d={path} fill="url(#plaid-on-table)"/>
  </g>
}

// A paper tag with the cut's name, and an arrow along the grain toward its hem. `size` is the
// height of its letters.
pub view CutTag(layout: Layout, placed: Placed, size: F64) {
  bounds = layout.bounds(placed)
  name = words.tag_name(layout.pattern, placed.cut)
  label = if placed.spot.is_turned { "← {name}" } else { "{name} →" }

  // The tag shrinks to fit a small cut.
  letters = 0.54 * F64(label.char_count()) + 1.0
  scale = min(size, F64(bounds.length()) / letters) / 10.0

  <g
    class="tag"
    style.translate="{table_x(bounds.middle())}px {table_y(bounds.middle())}px"
    style.scale="{scale}"
  >
    <rect x={-5.0 * letters} y="-8" width={10.0 * letters} height="16" rx="2"/>
    <text>{label}</text>
    if placed.is_pinned {
      <g class="pin">
        <path d="M-3,-6l6,-9"/>
        <circle cx="3" cy="-15" r="4"/>
      </g>
    }
  </g>
}
