import ./bridge { Barge }
import ./circuit { Circuit }
import ./goal
import ./helpers { is_tide }
import ./layout { set_out }

expect tour.map(level => level.par) == [3, 5, 5, 5, 6, 6, 7, 8]
expect tour.all(level => level.legs.any(leg => is_tide(leg.barge)))

test "the last five levels bring five bridges, two up at once, and both kinds of barge" {
  circuits = tour[3..].map(level => level.legs)
  expect circuits.any(legs => legs.size == 5)
  expect circuits.any(legs => legs.count(leg => leg.is_up) == 2)
  expect circuits.any(legs => legs.any(leg => leg.barge is :coming(_) | :waiting))
}

fn made_ordinary(barge: Barge) -> Barge {
  match barge {
    :tide_coming(moves, _) => :coming(moves)
    :tide_waiting(_) => :waiting
    else => barge
  }
}

// Whether some game of this many moves or fewer wins the `patient` circuit, and loses the `real`
// one.
fn has_trap(real: Circuit, patient: Circuit, moves_left: Int) -> Bool {
  if goal.is_won(patient) { return goal.is_lost(real) }
  moves_left > 0
    and real.moves().any(move => has_trap(real.after(move), patient.after(move), moves_left - 1))
}

test "on every level, some game that would make par if barges waited is lost" {
  set_time_limit(120s)
  level = tour[each(0..8)]
  patient = level.legs.map(leg => Leg { ..leg, barge: made_ordinary(leg.barge) })
  expect has_trap(set_out(level.legs), set_out(patient), level.par)
}
