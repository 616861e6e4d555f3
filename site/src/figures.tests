import ./approach { Approach }
import ./bridge { Barge }
import ./circuit { Circuit }
import ./layout { Leg, set_out }

// At 320x568 the map's 1130 units have 240 pixels. No window that's promised makes them smaller.
const smallest_unit = 240.0 / 1130.0

// A box that's upright on the screen, grown all round by `rounding`. A disc is a box of no size.
data Outline { middle: Point, half_width: F64 = 0.0, half_height: F64 = 0.0, rounding: F64 }

fn Outline.gap_to(self, other: Outline) -> F64 {
  x = max(0.0, (@middle.x - other.middle.x).abs() - @half_width - other.half_width)
  y = max(0.0, (@middle.y - other.middle.y).abs() - @half_height - other.half_height)
  (x * x + y * y).sqrt() - @rounding - other.rounding
}

// Each has a rim that reaches one unit further, and a tag's corners have a radius of 5.
fn outlines(circuit: Circuit, unit: F64, is_turned: Bool) -> List<Outline> {
  size = growth(unit)
  (long, short) = (size * (tag_width / 2.0 - 5.0), size * (tag_height / 2.0 - 5.0))
  (half_width, half_height) = if is_turned { (short, long) } else { (long, short) }
  var found = List<Outline>()
  for crossing in scene.at_rest(circuit).crossings {
    boat = crossing.boat else continue
    if boat.moves_away > 0 {
      middle = disc_place(Spot { along: crossing.along, out: boat.out }, size)
      found.push(Outline { middle, rounding: size * (disc_radius + 1.0) })
    }

    middle = tag_place(crossing.along, size)
    found.push(Outline { middle, half_width, half_height, rounding: size * 6.0 })
  }

  found
}

// The ground that a rider could be on, pennant and all. The decks are on the nearest lane.
fn ways(circuit: Circuit) -> List<Outline> {
  var found = List<Outline>()
  for at in 0..circuit.bridges.size {
    approach = Approach(circuit, at)
    for step in 0..=60 {
      along = approach.rejoin() - approach.span * F64(step) / 60.0
      found.push(Outline { middle: Spot { along }.point(), rounding: 44.0 })
      found.push(Outline { middle: approach.on_route(:side_path, along).point(), rounding: 32.0 })
    }
  }

  found
}

expect [smallest_unit, 0.3, 0.5, 0.7, 2.0].all(unit => type_size * growth(unit) * unit >= 11.0)
expect growth(0.7) == 1.0

// The worst that a map can have is a tide barge at every bridge. None is more than 6 moves away.
test "no figure covers another, or anywhere that a rider can be" {
  (bridge_count, is_turned) = (each(3..=5), each(false, true))
  for away in 0..=6 {
    barge: Barge = if away == 0 { :tide_waiting(1) } else { :tide_coming(away, 1) }
    circuit = set_out(List.filled(bridge_count, Leg { lanes: (3, 4), barge }))
    for unit in [smallest_unit, 0.25, 0.3, 0.4, 0.5, 1.0] {
      all = outlines(circuit, unit, is_turned)
      for at, figure in all {
        expect (all[..at] + ways(circuit)).all(other => figure.gap_to(other) > 0.0)
      }
    }
  }
}
