// The scenery: tulip fields outside the circuit, houses round the basin, and a windmill. It's kept
// paler than the riders, so that they stand out.
import math { pi, tau }
import random { Rng }
import ../approach { Approach, half_canal }
import ../circuit { Circuit }
import ../track { Point, Spot }
import ./brush { Brush, shadow }
import ./ground

const blooms: List<Text> = ["#eaa6b8", "#f3e3a1", "#c3a6dc", "#f4b98a", "#f5f0e6", "#86b568"]

const roofs: List<(Text, Text)> = [
  ("#cf8362", "#b66c4f"),
  ("#7d8791", "#66707b"),
  ("#dba070", "#c2875a"),
  ("#ad6f5f", "#955a4d"),
]

// These go under the canals and the road.
pub fn paint_fields(brush: Brush) {
  var rng = random.new(7)
  brush.at(Point { x: 0.0, y: 0.0 }, -0.2, () => {
    for row in -8..=8 {
      for column in -8..=8 {
        paint_field(brush, 230.0 * F64(column) + 70.0 * F64(row % 2), 150.0 * F64(row), edit rng)
      }
    }
  })

  // A belt of lawn keeps the flowers away from the lanes.
  for (color, margin) in [("#7fa765", 104.0), (ground.grass, 98.0)] {
    reach = track.radius + margin
    brush.box(color, 0.0, 0.0, 2.0 * (track.half_straight + reach), 2.0 * reach, corner: reach)
  }
}

fn paint_field(brush: Brush, x: F64, y: F64, edit rng: Rng) {
  brush.box("#8bb56b", x, y, 218.0, 138.0, corner: 6.0)
  for bed in 0..2 {
    color = blooms[rng.below(blooms.size)]
    for row in 0..4 {
      brush.box(color, x, y + 16.0 * F64(4 * bed + row) - 56.0, 202.0, 9.0, corner: 4.0)
    }
  }
}

pub fn paint_buildings(brush: Brush, circuit: Circuit) {
  var rng = random.new(11)
  paint_houses(brush, circuit, edit rng)
  for _ in 0..150 {
    out = if rng.chance(0.5) { -100.0 - 14.0 * rng.float() } else { 100.0 + 12.0 * rng.float() }
    point = Spot { along: track.lap * rng.float(), out }.point()
    if is_on_land(point, circuit, 42.0) { paint_tree(brush, point, 12.0 + 8.0 * rng.float()) }
  }

  brush.box("#d9cdb0", 0.0, 0.0, 190.0, 84.0, corner: 42.0)
  brush.box(ground.grass, 0.0, 0.0, 178.0, 72.0, corner: 36.0)
  for x in [-60.0, 62.0] { paint_tree(brush, Point { x, y: x / 9.0 }, 16.0) }
}

// Whether there's at least `room` between the point and every canal.
fn is_on_land(point: Point, circuit: Circuit, room: F64) -> Bool {
  for at in 0..circuit.bridges.size {
    canal = Spot { along: Approach(circuit, at).bridge, out: point.out() }.point()
    if point.distance_to(canal) < half_canal + room { return false }
  }

  true
}

// The houses stand side by side along the quay, with their gables to the water.
fn paint_houses(brush: Brush, circuit: Circuit, edit rng: Rng) {
  // The row begins and ends at a canal, where a gap doesn't show.
  var door = Spot { along: Approach(circuit, 0).bridge, out: -205.0 }
  var last_door = door.point()
  end = door.along + track.lap
  while door.along < end {
    door.along += 1.0
    if door.point().distance_to(last_door) < 29.0 { continue }
    last_door = door.point()
    if not is_on_land(last_door, circuit, 26.0) { continue }
    (sunny, shady) = roofs[rng.below(roofs.size)]
    depth = 44.0 + 20.0 * rng.float()
    brush.at_spot(door, () => {
      brush.box(shadow, 0.0, -depth / 2.0, 33.0, depth + 7.0, corner: 3.0)
      brush.box(sunny, -6.5, -depth / 2.0, 13.5, depth)
      brush.box(shady, 6.5, -depth / 2.0, 13.5, depth)
      brush.box("#f7f2e4", 0.0, 0.0, 27.0, 4.0)
      brush.box("#5c4a42", 6.0, -depth * 0.7, 5.0, 7.0)
    })
  }
}

fn paint_tree(brush: Brush, point: Point, size: F64) {
  brush.disc(shadow, point.x + 4.0, point.y + 5.0, size)
  brush.disc("#5c9459", point.x, point.y, size)
  brush.disc("#72a966", point.x - size * 0.2, point.y - size * 0.22, size * 0.65)
}

pub fn paint_windmill(brush: Brush, seconds: F64) {
  brush.disc(shadow, 5.0, 6.0, 26.0)
  brush.disc("#7a5c47", 0.0, 0.0, 25.0)
  brush.disc("#98765a", 0.0, 0.0, 17.0)
  for sail in 0..4 {
    brush.at(Point { x: 0.0, y: 0.0 }, 0.5 * seconds + F64(sail) * pi / 2.0, () => {
      brush.box("#fbf6e9", 41.0, 8.0, 48.0, 16.0)
      brush.outline("#7a5c47", 1.2)
      for x in [29.0, 41.0, 53.0] { brush.line("#c4b394", 1.2, (x, 1.0), (x, 15.0)) }
      brush.line("#4b382b", 3.5, (0.0, 0.0), (67.0, 0.0))
    })
  }

  brush.disc("#4b382b", 0.0, 0.0, 6.0)
}

// A duck and her ducklings swim round the island.
pub fn paint_ducks(brush: Brush, seconds: F64) {
  for duck in 0..4 {
    angle = seconds * tau / 70.0 - 0.15 * F64(duck)
    point = Point { x: 128.0 * angle.cos(), y: 62.0 * angle.sin() }
    (color, size) = if duck == 0 { ("#fff", 6.5) } else { ("#f6e7a8", 4.0) }
    brush.at(point, (62.0 * angle.cos()).atan2(-128.0 * angle.sin()), () => {
      brush.oval("rgb(255 255 255 / 0.18)", -size, 0.0, size * 2.2, size * 1.2)
      brush.disc("#f08c2e", size * 1.5, 0.0, size * 0.3)
      brush.oval(color, 0.0, 0.0, size, size * 0.7)
      brush.disc(color, size * 0.9, 0.0, size * 0.48)
    })
  }
}
