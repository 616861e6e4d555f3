// Fits the map to a canvas of any shape. The parts that never move are painted once, on a second
// canvas, and copied from there for each frame.
import browser
import math { pi }
import ../circuit { Circuit }
import ./brush { Brush }
import ./ground
import ./town

pub type Screen { canvas: HTMLCanvasElement, backdrop: HTMLCanvasElement }

pub fn Screen.new(canvas: HTMLCanvasElement) -> Screen {
  Screen { canvas, backdrop: document.create_element("canvas") }
}

// Gives a brush that paints on the map, over a fresh copy of the backdrop.
pub fn Screen.begin_frame(self, circuit: Circuit) -> Brush? {
  @follow_size()
  if @canvas.width == 0 or @canvas.height == 0 { return none }

  // board.css decides the map's size and its turn, since it places the bridges' buttons to match.
  style = window.get_computed_style(@canvas)
  unit = style.get_property_value("--unit").strip_suffix("px")?.to_float()
    else panic("board.css gives --unit as a length")
  scale = unit * F64(@canvas.width) / F64(@canvas.client_width)
  is_turned = style.get_property_value("--turned") == "yes"
  brush = try brush_for(@canvas, unit, scale, is_turned)

  // Whatever wipes a canvas resets its pen too, be it a new size or the browser restarting its
  // graphics. So the backdrop is good for just as long as its pen is set the way that this one is.
  if placing(try @backdrop.get_context("2d")) != placing(brush.pen) {
    paint_backdrop(try brush_for(@backdrop, unit, scale, is_turned), circuit)
  }

  brush.pen.save()
  brush.pen.reset_transform()
  brush.pen.draw_image(@backdrop, 0, 0)
  brush.pen.restore()
  brush
}

fn Screen.follow_size(self) {
  sharpness = min(window.device_pixel_ratio, 2.5)
  width = (F64(@canvas.client_width) * sharpness).to_int_clamped(0, 8192)
  height = (F64(@canvas.client_height) * sharpness).to_int_clamped(0, 8192)
  if width == @backdrop.width and height == @backdrop.height { return }
  for canvas in [@canvas, @backdrop] {
    canvas.width = width
    canvas.height = height
  }
}

// The scale, the turn and the origin that a pen is set to.
fn placing(pen: CanvasRenderingContext2D) -> (F64, F64, F64, F64) {
  map = pen.get_transform()
  (map.a, map.b, map.e, map.f)
}

fn brush_for(canvas: HTMLCanvasElement, unit: F64, scale: F64, is_turned: Bool) -> Brush? {
  pen = try canvas.get_context("2d")
  (width, height) = (F64(canvas.width), F64(canvas.height))
  pen.set_transform(scale, 0, 0, scale, width / 2.0, height / 2.0)
  if is_turned { pen.rotate(pi / 2.0) }
  pen.line_join = :round
  Brush { pen, unit }
}

fn paint_backdrop(brush: Brush, circuit: Circuit) {
  brush.box(ground.grass, 0.0, 0.0, 20000.0, 20000.0)
  town.paint_fields(brush)
  ground.paint(brush, circuit)
  town.paint_buildings(brush, circuit)
}
