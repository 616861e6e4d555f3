// Finds the shortest way to win, which gives a scramble its par and the player a hint.
import ./circuit { Circuit, Move }
import ./goal { can_win_in, played, wins }

part proofs/solver

data Attempt { circuit: Circuit, moves: List<Move> }

// The search is breadth first, and goes no further with a game that's lost.
pub fn shortest_win(start: Circuit, max_moves: Int) -> List<Move>? {
  require max_moves >= 0

  // The moves win and no fewer would, and there are none only if `max_moves` aren't enough.
  claim if result is some(moves) { wins(start, moves) and moves.size <= max_moves }
  claim if result is some(moves) { not can_win_in(start, moves.size - 1) }
  claim if result is none { not can_win_in(start, max_moves) }
  claim never panics
  claim terminates

  if goal.is_won(start) { return [] }
  if goal.is_lost(start) {
    proof goal.lost_for_good(start, max_moves)
    return none
  }

  var seen = Set.of([start])
  var frontier: List<Attempt> = [Attempt { circuit: start, moves: [] }]
  for depth in 0..max_moves {
    invariant not can_win_in(start, depth) and are_reached(frontier, start, depth)

    // Every position so far is lost, or has been seen and has been explored or is about to be.
    invariant depth == max_moves or has_all_within(seen, start, depth)
    invariant depth == max_moves or are_explored(seen, frontier, seen, false)

    spec known = seen
    is_last = depth + 1 == max_moves
    var next = List<Attempt>()
    for at, attempt in frontier {
      invariant are_reached(next, start, depth + 1) and has_grown_by(known, next, seen)
      invariant are_explored(known, frontier[at..], seen, is_last)

      moves = attempt.circuit.moves()
      for tried, move in moves {
        invariant are_reached(next, start, depth + 1) and has_grown_by(known, next, seen)
        invariant are_explored(known, frontier[at..], seen, is_last)
        invariant every it in moves[..tried] { is_tried(attempt.circuit, it, seen, is_last) }

        circuit = attempt.circuit.after(move)
        prove played(start, attempt.moves + [move]) == some(circuit)
        if goal.is_won(circuit) { return attempt.moves + [move] }
        if is_last or goal.is_lost(circuit) or not seen.add(circuit) { continue }
        next.push(Attempt { circuit, moves: attempt.moves + [move] })
      }
    }

    proof one_move_further(start, depth, known, seen, is_last)
    frontier = next
  }

  none
}
