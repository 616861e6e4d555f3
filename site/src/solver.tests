import ./bridge { Barge }
import ./helpers { both_tours, can_win, picked_move }
import ./layout { set_out }
import ./tour_levels

test "each level can be won in its par, and no sooner" {
  set_time_limit(120s)
  for level in both_tours {
    var circuit = set_out(level.legs)
    expect not can_win(circuit, level.par - 1)
    moves = shortest_win(circuit, level.par) else panic("{level.title} can't be won")
    for move in moves { circuit = circuit.after(move) }
    expect moves.size == level.par and goal.is_won(circuit)
  }
}

test "the search finds a win just when there is one" (level: u8, detour: [u8; 2]) {
  var circuit = set_out(tour_levels.tour[Int(level) % 7].legs)
  for pick in detour { circuit = circuit.after(picked_move(circuit, pick)) }

  expect (shortest_win(circuit, 4) is not none) == can_win(circuit, 4)
}

test "the search finds the shortest game that isn't lost" (barges: [Barge; 2], two_up: Bool) {
  var legs = copy tour_levels.tour[2].legs
  (legs[0].barge, legs[2].barge) = (barges[0], barges[1])
  legs[1].is_up = two_up
  start = set_out(legs)
  expect shortest_win(start, 4)?.size == [0, 1, 2, 3, 4].first_where(it => can_win(start, it))
}
