// The few shapes that the whole picture is made from.
import browser
import math { tau }
import ../track { Point, Spot }

pub const ink = "#22303a"
pub const shadow = "rgb(20 45 40 / 0.24)"

// `unit` is the size of one of the map's units, in the page's pixels.
pub data Brush { pen: CanvasRenderingContext2D, unit: F64 }

// Paints with the origin at `point`, and with x running toward `heading`.
pub fn Brush.at(self, point: Point, heading: F64, paint: fn()) {
  @pen.save()
  @pen.translate(point.x, point.y)
  @pen.rotate(heading)
  paint()
  @pen.restore()
}

// Paints with x running along the road, and y toward the middle of the map.
pub fn Brush.at_spot(self, spot: Spot, paint: fn()) { @at(spot.point(), spot.heading(), paint) }

pub fn Brush.oval(self, color: Str, x: F64, y: F64, half_width: F64, half_height: F64) {
  @pen.begin_path()
  @pen.ellipse(x, y, half_width, half_height, 0, 0, tau)
  @fill(color)
}

pub fn Brush.disc(self, color: Str, x: F64, y: F64, radius: F64) {
  @oval(color, x, y, radius, radius)
}

// A rectangle whose center is at x and y.
pub fn Brush.box(self, color: Str, x: F64, y: F64, width: F64, height: F64, corner: F64 = 0.0) {
  @pen.begin_path()
  @pen.round_rect(x - width / 2.0, y - height / 2.0, width, height, corner)
  @fill(color)
}

pub fn Brush.polygon(self, color: Str, corners: [(F64, F64)]) {
  @pen.begin_path()
  for (x, y) in corners { @pen.line_to(x, y) }
  @pen.close_path()
  @fill(color)
}

pub fn Brush.line(self, color: Str, width: F64, from: (F64, F64), to: (F64, F64)) {
  @pen.begin_path()
  @pen.move_to(from.0, from.1)
  @pen.line_to(to.0, to.1)
  @pen.line_cap = :round
  @outline(color, width)
}

// A line through the spots that `spot_at` gives for each distance from `from` to `to`.
pub fn Brush.trail(self, color: Str, width: F64, from: F64, to: F64, spot_at: fn(F64) -> Spot) {
  steps = ((to - from) / 6.0).to_int_clamped(1, 1000)
  @pen.begin_path()
  for step in 0..=steps {
    point = spot_at(from + (to - from) * F64(step) / F64(steps)).point()
    @pen.line_to(point.x, point.y)
  }

  @pen.line_cap = :butt
  @outline(color, width)
}

// Paints with the origin at `point`, `growth` times as large, and upright even if the map is
// turned.
pub fn Brush.upright(self, point: Point, growth: F64, paint: fn()) {
  map = @pen.get_transform()
  @at(point, -map.b.atan2(map.a), () => {
    @pen.scale(growth, growth)
    paint()
  })
}

// A number whose middle is at x, and level with the origin.
pub fn Brush.numeral(self, color: Str, number: Int, x: F64, size: F64) {
  @pen.font = "bold {size}px system-ui, sans-serif"
  @pen.text_align = :center
  @pen.fill_style = color
  @pen.fill_text("{number}", x, 0.36 * size)
}

// Draws round the shape that was painted last.
pub fn Brush.outline(self, color: Str, width: F64) {
  @pen.stroke_style = color
  @pen.line_width = width
  @pen.stroke()
}

fn Brush.fill(self, color: Str) {
  @pen.fill_style = color
  @pen.fill()
}
