// A burst of petals in the clubs' colors, for a win.
import math { tau }
import random
import ../riders { Club }
import ../track { Point, ease }
import ./brush { Brush }
import ./cyclists { jersey }

const lifetime = 3.5

// The same seed gives the same petals in every frame, so nothing has to be remembered.
pub fn paint(brush: Brush, seconds: F64) {
  if seconds > lifetime { return }
  var rng = random.new(3)
  spread = 1.0 - (-2.2 * seconds).exp()
  size = 1.0 - ease(seconds, lifetime - 1.2, lifetime)
  for petal in 0..180 {
    (angle, reach, spin) = (tau * rng.float(), 150.0 + 520.0 * rng.float(), 8.0 * rng.float() - 4.0)
    point = Point {
      x: reach * spread * angle.cos(),
      y: reach * spread * angle.sin() + 22.0 * seconds,
    }

    width = 1.5 + 4.0 * (angle + 2.0 * spin * seconds).cos().abs()
    color = jersey(Club.all[petal % Club.all.size])
    brush.at(
      point,
      angle + spin * seconds,
      () => brush.oval(color, 0.0, 0.0, 9.0 * size, width * size),
    )
  }
}
