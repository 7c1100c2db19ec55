// What the table shows of the seams: their points, and the stripes that hold the selected cut.
import ../rules/exact { Exact }
import ../rules/geometry { Point }
import ../rules/layout { Layout }
import ../rules/matching { Join }
import ../rules/pattern { Seam }
import ../rules/stops { Room, Stops }
import ./drawing { Frame, table_x, table_y }

// On a long layout the dots stop growing at this size, or they'd hide the cuts.
const largest_dot = 42.0

// A numbered dot on each paired point, and a thread from the selected cut's to their partners.
pub view SeamMarks(layout: Layout, selected: Size?, size: F64) {
  for index, seam in layout.pattern.seams key index {
    joins = matching.joins(layout.placed, seam)
    is_flagged = matching.is_flagged(layout, seam)
    <g class="seam-marks" class.flagged={is_flagged}>
      for i, join in joins.filter(it => touches(it, selected)) key i {
        (from, to) = ends(layout, seam, join)
        <path class="thread" d="M{table_x(from)},{table_y(from)}L{table_x(to)},{table_y(to)}"/>
      }
      for i, point in points_of(layout, seam, joins) key i {
        <Dot
          x={table_x(point)}
          y={table_y(point)}
          size={min(size, largest_dot)}
          label={dot_label(index, is_flagged)}
        />
      }
    </g>
  }
}

// A flag doesn't rely on colour alone.
pub fn dot_label(index: Size, is_flagged: Bool) -> Text {
  if is_flagged { "{index + 1}!" } else { "{index + 1}" }
}

pub view Dot(x: Int, y: Int, size: F64, label: Str) {
  <g class="dot" style.translate="{x}px {y}px" style.scale="{size / 10.0}">
    <circle r={5 + 2 * label.size}/>
    <text>{label}</text>
  </g>
}

fn touches(join: Join, cut: Size?) -> Bool {
  join.first.position == cut or join.second.position == cut
}

fn ends(layout: Layout, seam: Seam, join: Join) -> (Point, Point) {
  (
    layout.placed[join.first.position].spot.locate(seam.first.at, join.first.side),
    layout.placed[join.second.position].spot.locate(seam.second.at, join.second.side),
  )
}

fn points_of(layout: Layout, seam: Seam, joins: [Join]) -> List<Point> {
  var points = List<Point>()
  for join in joins {
    (from, to) = ends(layout, seam, join)
    for point in [from, to] {
      if not points.has(point) { points.push(point) }
    }
  }

  points
}

// Lines along every stripe that's the same as the one under the selected cut's first paired point.
pub view StripeGuides(layout: Layout, selected: Size, frame: Frame) {
  (cloth, half) = (layout.cloth, layout.cloth.half_width())
  end = frame.x + frame.width

  if first_ends(layout, selected, seam => seam.stripes.matches_along) is some((from, to)) {
    room = Room { low: 0, high: end }
    lines = stripes(from.along, to.along, cloth.true_along(), room).map(x => "M{x},{-half}V{half}")
    <path class="guide cross" d={lines.join("")}/>
  }
  if first_ends(layout, selected, seam => seam.stripes.matches_across) is some((from, to)) {
    room = Room.around(0, reach: half)
    lines = stripes(from.across, to.across, cloth.true_across(), room).map(y => "M0,{-y}H{end}")
    <path class="guide long" d={lines.join("")}/>
  }
}

fn first_ends(layout: Layout, cut: Size, is_wanted: fn(Seam) -> Bool) -> (Point, Point)? {
  for seam in layout.pattern.seams {
    if not is_wanted(seam) { continue }
    join = matching.joins(layout.placed, seam).first_where(it => touches(it, cut)) else continue
    return ends(layout, seam, join)
  }

  none
}

// A partner that's turned the other way is on the stripe's twin, so both ends get their lines.
fn stripes(first: Int, second: Int, repeat: Exact, room: Room) -> List<Int> {
  stops = Stops { through: Exact(first), step: repeat }
  if stops.has(second) { return stops.within(room) }
  stops.within(room) + Stops { through: Exact(second), step: repeat }.within(room)
}
