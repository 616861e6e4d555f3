// Where a barge's figures stand, and how large they are. They stop shrinking with a small map, so
// that they can still be read. They all keep to the town in the middle, where nobody rides.
import ./scene { barge_stop }
import ./track { Point, Spot }

// These are in the map's units, before any growth.
pub const type_size = 25.0
pub const disc_radius = 17.0
pub const tag_width = 46.0
pub const tag_height = 30.0

const least_type_pixels = 13.0

// How many times its usual size a figure is, when one of the map's units is `unit` pixels.
pub fn growth(unit: F64) -> F64 { max(1.0, least_type_pixels / (type_size * unit)) }

// The disc that says when a barge arrives rides on it, and moves astern rather than hide it.
pub fn disc_place(boat: Spot, growth: F64) -> Point {
  Spot { ..boat, out: boat.out - 28.0 * (growth - 1.0) }.point()
}

// The tag that says how long it waits stands beside the place where it will. As it grows it
// draws back from the side path.
pub fn tag_place(bridge: F64, growth: F64) -> Point {
  berth = Spot { along: bridge, out: barge_stop - 8.0 * (growth - 1.0) }
  aside = 36.0 + growth * tag_width / 2.0
  (middle, heading) = (berth.point(), berth.heading())
  Point { x: middle.x + aside * heading.cos(), y: middle.y + aside * heading.sin() }
}
