// Turns outlines into what SVG needs. A drawing's units are millimetres.
import ../rules/geometry { Bounds, Point }

// A piece is drawn upright, with the grain running down the screen.
pub fn upright_path(outline: [Point]) -> Text {
  corners = outline.map(point => "{point.across},{point.along}")
  "M{corners.join(" ")}Z"
}

// On the table the grain runs to the right. That's a quarter turn, and not a reflection, so a left
// piece still looks like one.
pub fn table_x(point: Point) -> Int { point.along }
pub fn table_y(point: Point) -> Int { -point.across }

pub fn table_path(outlines: [List<Point>]) -> Text {
  paths = outlines.map(outline => {
    upright_path(outline.map(point => Point { across: table_x(point), along: table_y(point) }))
  })

  paths.join("")
}

// The rectangle that an SVG shows.
pub data Frame { x: Int, y: Int, width: Int, height: Int }

pub fn Frame.view_box(self) -> Text { "{@x} {@y} {@width} {@height}" }

// Text and handles are sized in these, so that they look the same at any scale.
pub fn Frame.hundredth(self) -> F64 { F64(@width) / 100.0 }

// Where a pointer is in the drawing, given an event that its SVG heard. An SVG of another shape
// shows the frame as large as will fit, in its middle.
pub fn Frame.upright_pointer(self, event: PointerEvent) -> Point {
  scale = max(F64(@width) / max(event.width, 1.0), F64(@height) / max(event.height, 1.0))
  Point {
    across: @x + geometry.rounded(F64(@width) / 2.0 + (event.x - event.width / 2.0) * scale),
    along: @y + geometry.rounded(F64(@height) / 2.0 + (event.y - event.height / 2.0) * scale),
  }
}

pub fn Frame.table_pointer(self, event: PointerEvent) -> Point {
  seen = @upright_pointer(event)
  Point { across: -seen.along, along: seen.across }
}

pub fn frame_round(bounds: Bounds, margin: Int) -> Frame {
  Frame {
    x: bounds.low.across - margin,
    y: bounds.low.along - margin,
    width: bounds.width() + 2 * margin,
    height: bounds.length() + 2 * margin,
  }
}

// The way that an arrow key points on the screen, to the right and down.
pub fn arrow(key: KeyEvent) -> (Int, Int)? {
  match key.key {
    "ArrowLeft" => (-1, 0)
    "ArrowRight" => (1, 0)
    "ArrowUp" => (0, -1)
    "ArrowDown" => (0, 1)
    else => none
  }
}
