// The riders, seen from above. Each club has a shape as well as a color.
import ../approach { road_width }
import ../riders { Club }
import ../scene { Cyclist, Marker, Ribbon }
import ../track { Point, Spot }
import ./brush { Brush, ink, shadow }

pub table jersey(club: Club) -> Str {
  :tulips   => "#e03a4e"
  :herons   => "#2a5fd6"
  :canaries => "#ffc61a"
}

const skin = "#e9b48c"

// `seconds` makes the pennants flutter.
pub fn paint(brush: Brush, cyclist: Cyclist, seconds: F64) {
  point = cyclist.spot.point()
  heading = cyclist.spot.heading() + cyclist.turn
  brush.at(Point { x: point.x + 2.5, y: point.y + 3.5 }, heading, () => {
    brush.oval(shadow, -1.0, 0.0, 17.0, 11.0)
  })

  brush.at(point, heading, () => {
    paint_bicycle(brush, (cyclist.distance / 11.0).sin())
    paint_body(brush, cyclist.rider.club)
    if cyclist.rider.is_impatient { paint_pennant(brush, seconds + F64(cyclist.rider.id)) }
  })
}

fn paint_bicycle(brush: Brush, pedal: F64) {
  brush.line(ink, 3.6, (-19.0, 0.0), (19.5, 0.0))
  brush.line(ink, 2.4, (13.0, -9.0), (13.0, 9.0))
  for side in [-1.0, 1.0] {
    brush.line(ink, 5.0, (-11.0, 5.0 * side), (-4.0 + 6.0 * pedal * side, 10.5 * side))
    brush.line(skin, 3.6, (3.0, 9.5 * side), (12.5, 8.0 * side))
  }
}

fn paint_body(brush: Brush, club: Club) {
  brush.box(jersey(club), -4.0, 0.0, 24.0, 24.0, corner: 10.0)
  brush.outline(ink, 1.3)
  brush.oval(jersey(club), 8.5, 0.0, 6.2, 5.2)
  brush.outline(ink, 1.3)
  paint_emblem(brush, club, -6.0)
}

fn paint_emblem(brush: Brush, club: Club, x: F64) {
  match club {
    :tulips => brush.polygon("#fff", [(x + 6.5, 0.0), (x - 4.5, -6.0), (x - 4.5, 6.0)])
    :herons => brush.disc("#fff", x, 0.0, 4.8)
    :canaries => brush.box(ink, x, 0.0, 8.0, 8.0)
  }
}

fn paint_pennant(brush: Brush, seconds: F64) {
  flutter = 2.5 * (seconds * 7.0).sin()
  brush.line(ink, 1.8, (0.0, 11.0), (6.0, 31.0))
  brush.polygon("#ff7a1a", [(6.0, 31.0), (1.0, 14.0), (-19.0, 25.0 + flutter)])
  brush.outline(ink, 1.3)
}

pub fn paint_ribbon(brush: Brush, ribbon: Ribbon) {
  color = "{jersey(ribbon.club)}66"
  brush.trail(color, road_width, ribbon.from - 21.0, ribbon.to + 21.0, along => Spot { along })
}

pub fn paint_marker(brush: Brush, marker: Marker) {
  brush.at_spot(marker.spot, () => {
    brush.disc("{jersey(marker.club)}b0", 0.0, 0.0, 11.0)
    brush.outline("#fff", 2.0)
    paint_emblem(brush, marker.club, 0.0)
  })
}
