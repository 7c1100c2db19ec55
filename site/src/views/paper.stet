// Squared drafting paper.
import ../rules/geometry { Point }
import ../rules/units { Units }
import ../workroom
import ./drawing { Frame }

// Sizes in millimetres: of the squares, and of the finer steps that a pointer snaps to.
fn square_size(units: Units) -> F64 {
  if units == :metric { 50.0 } else { 50.8 }
}

fn snap_size(units: Units) -> F64 {
  square_size(units) / if units == :metric { 10.0 } else { 8.0 }
}

pub fn snapped(length: Int) -> Int {
  step = snap_size(workroom.units)
  geometry.rounded((F64(length) / step).round() * step)
}

pub fn snapped_point(point: Point) -> Point {
  Point { across: snapped(point.across), along: snapped(point.along) }
}

// The squares run on past the frame, to fill an SVG of any shape.
pub view Paper(frame: Frame) {
  size = square_size(workroom.units)
  unit = frame.hundredth()

  <pattern id="squares" patternUnits="userSpaceOnUse" width={size} height={size}>
    <path class="square" d="M0,{size}V0H{size}" stroke-width={unit / 4.0}/>
  </pattern>
  <rect
    x={frame.x - frame.width}
    y={frame.y - frame.height}
    width={3 * frame.width}
    height={3 * frame.height}
    fill="url(#squares)"
  />
  <text
    class="paper-note"
    x={F64(frame.x) + 2.0 * unit}
    y={F64(frame.y + frame.height) - 2.0 * unit}
    font-size={2.0 * unit}
  >
    "Grain ↓ · squares of {workroom.units.short_text(geometry.rounded(size))}"
  </text>
}
