// The drawbridges, the side paths' high footbridges, and the barges that pass under both.
import browser
import ../approach { half_canal, road_width, side_path_out }
import ../figures { disc_radius, tag_height, tag_width, type_size }
import ../scene { Boat, Crossing }
import ../track { Spot, ease }
import ./brush { Brush, ink, shadow }

const timber = "#b98551"
const white_paint = "#fbfaf4"
const tide_purple = "#7b2fbe"

pub fn paint(brush: Brush, crossing: Crossing, seconds: F64) {
  if crossing.boat is some(boat) { paint_boat(brush, crossing.along, boat, seconds) }
  brush.at_spot(Spot { along: crossing.along, out: side_path_out }, () => paint_footbridge(brush))
  brush.at_spot(Spot { along: crossing.along }, () => {
    for bank in [-1.0, 1.0] { paint_leaf(brush, bank, crossing.lift) }
    paint_barrier(brush, crossing.lift)
  })
}

fn paint_footbridge(brush: Brush) {
  length = 2.0 * half_canal + 14.0
  brush.box(shadow, 0.0, 9.0, 2.0 * half_canal, 24.0)
  brush.box("#c9a574", 0.0, 0.0, length, 24.0, corner: 3.0)
  brush.box("#e0c497", 0.0, 0.0, length / 2.0, 24.0)
  for y in [-12.0, 12.0] {
    brush.line("#3f6b52", 3.0, (-length / 2.0, y), (length / 2.0, y))
  }
}

// Half of the deck, hinged on one bank. From above, it looks shorter as it rises.
fn paint_leaf(brush: Brush, bank: F64, lift: F64) {
  hinge = bank * (half_canal + 4.0)
  tip = hinge * (1.0 - (lift * 1.3).cos())
  (near, far) = (road_width / 2.0, road_width / 2.0 + 6.0 * lift)
  brush.box(shadow, (hinge + tip) / 2.0, 5.0 + 12.0 * lift, (hinge - tip).abs(), road_width)
  brush.polygon(timber, [(hinge, -near), (tip, -far), (tip, far), (hinge, near)])
  brush.outline("#6f4a28", 1.2)
  for plank in 1..5 {
    x = hinge + (tip - hinge) * F64(plank) / 5.0
    brush.line("#9a6b3d", 1.0, (x, -near), (x, near))
  }

  for side in [-1.0, 1.0] {
    brush.line(white_paint, 4.0, (hinge, near * side), (tip, far * side))
    brush.box(white_paint, hinge + 2.0 * bank, (near + 3.0) * side, 9.0, 9.0, corner: 2.0)
    brush.outline(ink, 1.2)
  }
}

// The striped boom swings across the road as the deck begins to rise.
fn paint_barrier(brush: Brush, lift: F64) {
  (x, post) = (-half_canal - 16.0, road_width / 2.0 + 5.0)
  reach = (road_width + 8.0) * ease(lift, 0.0, 0.5)
  for stripe in 0..6 {
    color = if stripe % 2 == 0 { "#d92b2b" } else { "#fff" }
    brush.box(color, x, post - reach * (F64(stripe) + 0.5) / 6.0, 5.5, reach / 6.0)
  }

  brush.disc(if lift > 0.0 { "#ff4a3d" } else { "#52d273" }, x, post, 5.0)
  brush.outline(ink, 2.0)
}

// The two figures differ in shape, color and place, so that neither is taken for the other.
pub fn paint_figures(brush: Brush, crossing: Crossing, seconds: F64) {
  boat = crossing.boat else return
  growth = figures.growth(brush.unit)
  if boat.moves_away > 0 {
    place = figures.disc_place(afloat(crossing.along, boat, seconds), growth)
    brush.upright(place, growth, () => paint_disc(brush, boat.moves_away))
  }

  if boat.wait > 0 {
    place = figures.tag_place(crossing.along, growth)
    brush.upright(place, growth, () => paint_tag(brush, boat.wait))
  }
}

fn paint_disc(brush: Brush, moves_away: Int) {
  brush.disc("#fff", 0.0, 0.0, disc_radius)
  brush.outline(ink, 2.0)
  brush.numeral(ink, moves_away, 0.0, type_size)
}

// An hourglass, and then the number of moves.
fn paint_tag(brush: Brush, wait: Int) {
  brush.box(tide_purple, 0.0, 0.0, tag_width, tag_height, corner: 5.0)
  brush.outline("#fff", 2.0)
  brush.polygon("#ffe9a8", [(-18.0, -9.0), (-4.0, -9.0), (-18.0, 9.0), (-4.0, 9.0)])
  brush.numeral("#fff", wait, 9.0, type_size)
}

// A barge drifts a little on the water.
fn afloat(along: F64, boat: Boat, seconds: F64) -> Spot {
  Spot { along, out: boat.out + 1.5 * (seconds * 1.3 + along).sin() }
}

fn paint_boat(brush: Brush, along: F64, boat: Boat, seconds: F64) {
  spot = afloat(along, boat, seconds)
  brush.pen.global_alpha = 1.0 - ease(boat.out, scene.horizon - 120.0, scene.horizon)
  brush.at(spot.point(), spot.heading() + boat.turn, () => {
    for side in [-1.0, 1.0] {
      foam = "rgb(255 255 255 / {0.55 * boat.wake})"
      brush.line(foam, 3.0, (16.0 * side, -30.0), (25.0 * side, 40.0))
      brush.line(foam, 5.0, (5.0 * side, 48.0), (13.0 * side, 48.0 + 60.0 * boat.wake))
    }

    if boat.is_tide { paint_tide_hull(brush) } else { paint_hull(brush) }
  })

  brush.pen.global_alpha = 1.0
}

// The bow points up, which is away from the basin.
fn paint_hull(brush: Brush) {
  brush.box(shadow, 2.0, 3.0, 42.0, 102.0, corner: 20.0)
  brush.box("#26323b", 0.0, 0.0, 40.0, 100.0, corner: 19.0)
  brush.box("#a9744a", 0.0, 0.0, 32.0, 92.0, corner: 16.0)
  brush.polygon(white_paint, [(0.0, -50.0), (-8.0, -39.0), (8.0, -39.0)])
  brush.box("#2f6d55", 0.0, -6.0, 25.0, 52.0, corner: 3.0)
  for hatch in -1..=1 {
    y = -6.0 + 13.0 * F64(hatch)
    brush.line("#22523f", 1.5, (-12.0, y), (12.0, y))
  }

  brush.box(white_paint, 0.0, 31.0, 24.0, 16.0, corner: 3.0)
  brush.disc(ink, 5.0, 31.0, 3.0)
}

// A tide barge differs in shape as well as color. It has a sharp bow, a square stern and a sail.
fn paint_tide_hull(brush: Brush) {
  hull = [
    (0.0, -50.0), (14.0, -32.0), (20.0, -12.0), (20.0, 50.0), (-20.0, 50.0), (-20.0, -12.0),
    (-14.0, -32.0),
  ]
  brush.polygon(shadow, hull.map(((x, y)) => (x + 2.0, y + 3.0)))
  brush.polygon(tide_purple, hull)
  brush.outline(white_paint, 3.0)
  brush.polygon(white_paint, [(0.0, -26.0), (27.0, 34.0), (0.0, 28.0)])
  brush.outline(ink, 1.5)
  brush.line(ink, 3.0, (0.0, -26.0), (0.0, 38.0))
}
