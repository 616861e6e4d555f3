// What becomes of a tide barge over a whole game, in the words of the rule.
part of bridge

// `is_up` says, for each move in turn, whether the barge's bridge is up in it.
spec fn after_moves(barge: Barge, is_up: [Bool]) -> Barge {
  last = is_up.last() else return barge
  after_moves(barge, is_up[..is_up.size - 1]).after_move(last)
}

// The barge sets out `away` moves from its bridge, and will wait for `wait`.
pub proof fn keeps_its_tide(barge: Barge, away: Int, wait: Wait, is_up: [Bool]) {
  require match barge {
    :tide_coming(moves, its_wait) => away == moves and wait == its_wait
    :tide_waiting(its_wait) => away == 0 and wait == its_wait
    else => false
  }

  spec was_let_through = any turn, up in is_up { up and away <= turn < away + wait }
  spec end = after_moves(barge, is_up)
  claim (end == :passed) == was_let_through
  claim (end == :turned_back) == (is_up.size >= away + wait and not was_let_through)

  // Until then, its figures say how things stand.
  claim match end {
    :tide_coming(moves, its_wait) => moves == away - is_up.size and its_wait == wait
    :tide_waiting(left) => is_up.size >= away and left == away + wait - is_up.size
    else => end == :passed or end == :turned_back
  }

  if not is_up.is_empty() { keeps_its_tide(barge, away, wait, is_up[..is_up.size - 1]) }
}
