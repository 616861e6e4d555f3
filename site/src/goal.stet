// What the keeper is working toward: every club riding together, and every barge through.
import ./circuit { Circuit, Move }
import ./riders { Club, Rider }

pub fn is_won(circuit: Circuit) -> Bool {
  claim result
    == ((every club: Club { rides_together(circuit, club) })
      and every bridge in circuit.bridges { bridge.barge == :absent or bridge.barge == :passed })

  circuit.bridges.all(bridge => bridge.barge.is_clear())
    and Club.all.all(club => is_together(circuit, club))
}

pub fn is_lost(circuit: Circuit) -> Bool {
  claim result == any bridge in circuit.bridges { bridge.barge == :turned_back }
  claim not (result and is_won(circuit))

  circuit.bridges.any(bridge => bridge.barge == :turned_back)
}

pub fn is_over(circuit: Circuit) -> Bool { is_lost(circuit) or is_won(circuit) }

// Where `moves` lead from `start`. It's none if one of them isn't allowed, or comes after the end.
pub spec fn played(start: Circuit, moves: [Move]) -> Circuit? {
  last = moves.last() else return start
  before = try played(start, moves[..moves.size - 1])
  if before.allows(last) and not is_over(before) { before.after(last) } else { none }
}

pub spec fn wins(start: Circuit, moves: [Move]) -> Bool {
  played(start, moves) is some(end) and is_won(end)
}

// Whether any game at all wins from `start` in `count` moves or fewer.
pub spec fn can_win_in(start: Circuit, count: Int) -> Bool {
  any moves: List<Move> { moves.size <= count and wins(start, moves) }
}

// Any game that can be played can be played part of the way.
pub proof fn played_in_part(start: Circuit, moves: [Move], count: Int) {
  require played(start, moves) is not none and 0 <= count <= moves.size
  claim played(start, moves[..count]) is not none

  if count < moves.size { played_in_part(start, moves[..moves.size - 1], count) }
}

// A lost game is never won, however it goes on.
pub proof fn lost_for_good(circuit: Circuit, count: Int) {
  require is_lost(circuit)
  claim not can_win_in(circuit, count)

  prove every moves: List<Move> { not wins(circuit, moves) } by {
    if not moves.is_empty() and played(circuit, moves) is not none {
      played_in_part(circuit, moves, 1)
    }
  }
}

// So the first move of a win doesn't lose.
pub proof fn begins_safely(start: Circuit, moves: [Move]) {
  require wins(start, moves) and not moves.is_empty()
  claim played(start, [moves[0]]) is some(next) and not is_lost(next)

  if moves.size > 1 { played_in_part(start, moves, 2) }
}

// None of the club is waiting, and any two of them share a stretch with no stranger in between.
spec fn rides_together(circuit: Circuit, club: Club) -> Bool {
  nobody_waits = every bridge in circuit.bridges {
    every queue in bridge.lanes.queues {
      every rider in queue { rider.club != club }
    }
  }

  share_a_stretch = every i, one in circuit.stretches {
    every j, other in circuit.stretches {
      i == j
        or (every rider in one { rider.club != club })
        or (every rider in other { rider.club != club })
    }
  }

  nobody_waits
    and share_a_stretch
    and every stretch in circuit.stretches { has_no_stranger_between(stretch, club) }
}

spec fn has_no_stranger_between(stretch: [Rider], club: Club) -> Bool {
  every back in 0..stretch.size {
    every middle in 0..back {
      every front in 0..middle {
        stretch[front].club != club or stretch[back].club != club or stretch[middle].club == club
      }
    }
  }
}

pub fn is_together(circuit: Circuit, club: Club) -> Bool {
  claim result == rides_together(circuit, club)

  for bridge in circuit.bridges {
    if bridge.lanes.queues.any(queue => has_member(queue, club)) { return false }
  }

  first = circuit.stretches.find_where(stretch => has_member(stretch, club))
  last = circuit.stretches.find_last_where(stretch => has_member(stretch, club))
  first == last and circuit.stretches.all(stretch => is_unbroken(stretch, club))
}

fn has_member(riders: [Rider], club: Club) -> Bool { riders.any(rider => rider.club == club) }

fn is_unbroken(stretch: [Rider], club: Club) -> Bool {
  claim result == has_no_stranger_between(stretch, club)

  front = stretch.find_where(rider => rider.club == club) else return true
  back = stretch.find_last_where(rider => rider.club == club) else return true
  stretch[front..back + 1].all(rider => rider.club == club)
}

// A run of clubmates, from position `front` of a stretch to position `back`.
pub data Bunch { club: Club, front: Int, back: Int }

pub fn bunches(stretch: [Rider]) -> List<Bunch> {
  var found = List<Bunch>()
  for at, rider in stretch {
    if at > 0 and stretch[at - 1].club == rider.club {
      found[found.size - 1].back = at
    } else {
      found.push(Bunch { club: rider.club, front: at, back: at })
    }
  }

  found
}

// How a club is doing, in a few words.
pub fn standing(circuit: Circuit, club: Club) -> Text {
  if is_together(circuit, club) { return "together" }
  waiting = circuit.bridges.sum(it => it.lanes.leaving_order().count(rider => rider.club == club))
  if waiting > 0 { return "{waiting} waiting" }
  groups = circuit.stretches.sum(stretch => bunches(stretch).count(bunch => bunch.club == club))
  "in {groups} groups"
}
