// One cut as it lies on the table.
import ../rules/geometry { Point }
import ../rules/layout { Layout, Placed }
import ../rules/silhouette { Silhouette }
import ./drawing { table_x, table_y }
import ./words

pub view CutShape(layout: Layout, placed: Placed, ...g) {
  path = drawing.table_path(layout.outlines(placed))

  <g
    class="cut"
    class.overhanging={layout.overhangs(placed)}
    aria-label={words.cut_name(layout.pattern, placed.cut)}
    ...
  >
    <path class="allowance" d={path} stroke-width={2 * layout.pattern.allowance}/>
    <path class="stitching" d={path} fill="url(#plaid-on-table)"/>
  </g>
}

// A paper tag with the cut's name, and an arrow along the grain toward its hem. `size` is the
// height of its letters.
pub view CutTag(layout: Layout, placed: Placed, size: F64) {
  bounds = layout.bounds(placed)
  at = tag_place(layout, placed)
  name = words.tag_name(layout.pattern, placed.cut)
  label = if placed.spot.is_turned { "← {name}" } else { "{name} →" }

  // The tag shrinks to fit a small cut.
  letters = 0.54 * F64(label.char_count()) + 1.0
  scale = min(size, F64(bounds.length()) / letters) / 10.0

  <g class="tag" style.translate="{table_x(at)}px {table_y(at)}px" style.scale="{scale}">
    <rect x={-5.0 * letters} y="-8" width={10.0 * letters} height="16" rx="2"/>
    <text>{label}</text>
    if placed.is_pinned {
      <g class="pin">
        <path d="M-3,-6l6,-9"/>
        <circle cx="3" cy="-15" r="4"/>
      </g>
    }
  </g>
}

// A tag goes in the middle of its cut, unless that's in a hollow, where another cut may lie. Then
// it slides along the grain, to the longest stretch of its own.
fn tag_place(layout: Layout, placed: Placed) -> Point {
  middle = layout.bounds(placed).middle()
  if layout.outlines(placed).any(it => geometry.encloses(it, middle)) { return middle }
  lanes = Silhouette(layout.edges(placed), 0).lanes
  lane = lanes.first_where(it => middle.across < it.high) else return middle
  longest = lane.spans.max_by(it => it.length()) else return middle
  Point { ..middle, along: (longest.from + longest.to) / 2 }
}
