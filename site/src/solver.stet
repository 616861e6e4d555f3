// Finds the shortest way to win, which gives a scramble its par and the player a hint.
import ./circuit { Circuit, Move }
import ./goal
import ./riders

data Attempt { circuit: Circuit, moves: List<Move> }

// Returns none if there's no win in `max_moves` or fewer. The search is breadth first.
pub fn shortest_win(start: Circuit, max_moves: Int) -> List<Move>? {
  if goal.is_won(start) { return [] }
  var seen = Set<Text>()
  var frontier: List<Attempt> = [Attempt { circuit: start, moves: [] }]
  for depth in 0..max_moves {
    var next = List<Attempt>()
    for attempt in frontier {
      for move in attempt.circuit.moves() {
        circuit = attempt.circuit.after(move)
        if goal.is_won(circuit) { return attempt.moves + [move] }
        if depth + 1 == max_moves { continue }
        key = signature(circuit)
        if seen.has(key) { continue }
        seen.add(key)
        next.push(Attempt { circuit, moves: attempt.moves + [move] })
      }
    }

    frontier = next
  }

  none
}

// Clubmates of the same temper can change places without changing the puzzle, so ids are left out.
fn signature(circuit: Circuit) -> Text {
  var text = ""
  for at, bridge in circuit.bridges {
    text.add(riders.to_letters(circuit.stretches[at]))
    text.add(if bridge.is_up { "^" } else { "_" })
    for queue in bridge.lanes.queues { text.add("{riders.to_letters(queue)},") }
    text.add(match bridge.barge {
      :coming(moves) => "{moves};"
      :waiting => "0;"
      :absent | :passed => ";"
    })
  }

  text
}
