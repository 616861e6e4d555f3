// The shape of the circuit: two straights and two half circles, ridden clockwise. The origin is in
// the middle, and y runs down the screen.
import math { pi }

pub const half_straight = 200.0
pub const radius = 335.0
pub const lap = 4.0 * half_straight + 2.0 * pi * radius

pub data Point { x: F64, y: F64 }

pub fn Point.distance_to(self, other: Point) -> F64 {
  (dx, dy) = (other.x - @x, other.y - @y)
  (dx * dx + dy * dy).sqrt()
}

pub fn Point.angle_to(self, other: Point) -> F64 { (other.y - @y).atan2(other.x - @x) }

// `along` is measured on the road from the middle of the top straight, and `out` is measured from
// the road, away from the middle of the map.
pub data Spot { along: F64, out: F64 = 0.0 }

pub fn Spot.point(self) -> Point {
  along = @along + half_straight - lap * ((@along + half_straight) / lap).floor()
  if along < lap / 2.0 { return on_first_half(along, radius + @out) }
  opposite = on_first_half(along - lap / 2.0, radius + @out)
  Point { x: -opposite.x, y: -opposite.y }
}

// The top straight, from its left end, and then the right-hand bend.
fn on_first_half(along: F64, reach: F64) -> Point {
  if along < 2.0 * half_straight { return Point { x: along - half_straight, y: -reach } }
  angle = (along - 2.0 * half_straight) / radius
  Point { x: half_straight + reach * angle.sin(), y: -reach * angle.cos() }
}

// The direction of the road as it passes this spot.
pub fn Spot.heading(self) -> F64 {
  Spot { along: @along - 0.5 }.point().angle_to(Spot { along: @along + 0.5 }.point())
}

// How far a point is outside the road. It's negative for one that's inside.
pub fn Point.out(self) -> F64 {
  @distance_to(Point { x: @x.clamp(-half_straight, half_straight), y: 0.0 }) - radius
}

// Rises smoothly from 0 to 1 as `x` goes from `from` to `to`.
pub fn ease(x: F64, from: F64, to: F64) -> F64 {
  part = ((x - from) / (to - from)).clamp(0.0, 1.0)
  part * part * (3.0 - 2.0 * part)
}
