// Why the search misses no win, though it skips the positions that it has seen.
part of solver

// Each attempt is a game of `count` moves from `start`, which is still to be won.
spec fn are_reached(attempts: [Attempt], start: Circuit, count: Int) -> Bool {
  every it in attempts {
    it.moves.size == count
      and played(start, it.moves) == some(it.circuit)
      and not goal.is_over(it.circuit)
  }
}

// Every game of `count` moves or fewer is lost, or ends at a position that has been seen.
spec fn has_all_within(seen: Set<Circuit>, start: Circuit, count: Int) -> Bool {
  every moves: List<Move> {
    if moves.size <= count and played(start, moves) is some(end) {
      goal.is_lost(end) or seen.has(end)
    }
  }
}

// Nothing has been forgotten, and whatever is new is waiting in `next`.
spec fn has_grown_by(known: Set<Circuit>, next: [Attempt], seen: Set<Circuit>) -> Bool {
  (every position in known { seen.has(position) })
    and every position in seen { known.has(position) or is_among(next, position) }
}

// Every move has been tried from each of `positions`, apart from those that are `pending`.
spec fn are_explored(
  positions: Set<Circuit>,
  pending: [Attempt],
  seen: Set<Circuit>,
  is_last: Bool,
) -> Bool {
  every position in positions {
    is_among(pending, position) or every move: Move {
      if position.allows(move) { is_tried(position, move, seen, is_last) }
    }
  }
}

// The move doesn't win. Where it leads is only remembered if the search is going further.
spec fn is_tried(position: Circuit, move: Move, seen: Set<Circuit>, is_last: Bool) -> Bool {
  played(position, [move]) is some(next)
    and not goal.is_won(next)
    and (is_last or goal.is_lost(next) or seen.has(next))
}

spec fn is_among(attempts: [Attempt], position: Circuit) -> Bool {
  any it in attempts { it.circuit == position }
}

// A game that's one move longer is a shorter game, and then a move that has been tried.
proof fn one_move_further(
  start: Circuit,
  depth: Int,
  known: Set<Circuit>,
  seen: Set<Circuit>,
  is_last: Bool,
) {
  require depth >= 0 and has_all_within(known, start, depth) and not can_win_in(start, depth)
  require (every position in known { seen.has(position) })
    and are_explored(known, [], seen, is_last)
  claim not can_win_in(start, depth + 1)
  claim is_last or has_all_within(seen, start, depth + 1)
}
