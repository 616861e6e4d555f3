// The whole circuit, and the move that takes it from one position to the next.
import json { Json }
import ./bridge { Bridge, Passage }
import ./riders { Rider }

pub data Move { raise: Int, lower: Int }
Move is Json

// Stretch i leads up to bridge i, and the last bridge leads back to the first stretch. A stretch
// lists its leader first. Once a circuit has been set out, only `after` makes another from it.
pub type Circuit { pub readonly bridges: List<Bridge>, pub readonly stretches: List<List<Rider>> }
  claim @bridges.size == @stretches.size and @bridges.size >= 2
  // Nobody is left waiting at a bridge that's down.
  claim every bridge in @bridges { bridge.is_up or bridge.lanes.is_empty() }

pub fn Circuit.new(take bridges: List<Bridge>, take stretches: List<List<Rider>>) -> Circuit {
  require bridges.size == stretches.size and bridges.size >= 2
  require bridges.all(bridge => bridge.lanes.is_empty())
  claim result.bridges == old bridges and result.stretches == old stretches

  Circuit { bridges, stretches }
}

// How many times `rider` is to be found, whether riding or waiting.
spec fn count_among(bridges: [Bridge], stretches: [List<Rider>], rider: Rider) -> Int {
  stretches.sum(stretch => stretch.count_of(rider))
    + bridges.sum(bridge => bridge.lanes.count_of(rider))
}

pub spec fn Circuit.count_of(self, rider: Rider) -> Int { count_among(@bridges, @stretches, rider) }

pub fn Circuit.allows(self, move: Move) -> Bool {
  // Any bridge that's down can be raised, and any that's up can be lowered.
  claim result
    == ((any at, bridge in @bridges { at == move.raise and not bridge.is_up })
      and any at, bridge in @bridges { at == move.lower and bridge.is_up })

  0 <= move.raise < @bridges.size
    and not @bridges[move.raise].is_up
    and 0 <= move.lower < @bridges.size
    and @bridges[move.lower].is_up
}

pub fn Circuit.moves(self) -> List<Move> {
  claim every move in result { @allows(move) }
  claim every move: Move {
    if @allows(move) { result.has(move) }
  }

  var moves = List<Move>()
  for raise in 0..@bridges.size {
    for lower in 0..@bridges.size {
      invariant every done: Move {
        if @allows(done) and (done.raise < raise or (done.raise == raise and done.lower < lower)) {
          moves.has(done)
        }
      }

      move = Move { raise, lower }
      if @allows(move) { moves.push(move) }
    }
  }

  moves
}

pub fn Circuit.barges_passed(self) -> Int { @bridges.count(bridge => bridge.barge == :passed) }

// The bridges whose barges have turned back.
pub fn Circuit.missed_bridges(self) -> List<Int> {
  claim every at: Int {
    result.has(at) == (0 <= at < @bridges.size and @bridges[at].barge == :turned_back)
  }

  List.filled_by(@bridges.size, at => at).filter(at => @bridges[at].barge == :turned_back)
}

// What `move` would bring about at one bridge.
pub fn Circuit.passage(self, at: Int, move: Move) -> Passage {
  require 0 <= at < @bridges.size

  // The bridge meets the whole of its own stretch, leader first.
  claim result == @bridges[at].meet(@stretches[at], result.bridge.is_up)

  is_up = at == move.raise or (@bridges[at].is_up and at != move.lower)
  @bridges[at].meet(@stretches[at], is_up)
}

pub fn Circuit.after(self, move: Move) -> Circuit {
  require @allows(move)

  // One bridge goes up, another comes down, and the rest stay as they were.
  claim result.bridges.size == @bridges.size
  claim result.bridges[move.raise].is_up and not result.bridges[move.lower].is_up
  claim every at, bridge in @bridges {
    at == move.raise or at == move.lower or result.bridges[at].is_up == bridge.is_up
  }

  // Everybody rides one stretch. Each bridge meets the whole of its own, leader first, and the next
  // then holds just those who got past, in the order that they went.
  claim every at, bridge in @bridges {
    met = bridge.meet(@stretches[at], result.bridges[at].is_up)
    next = if at + 1 == @bridges.size { 0 } else { at + 1 }
    result.bridges[at] == met.bridge and result.stretches[next] == met.over_deck + met.by_side_path
  }

  // A barge goes by its bridge as the move leaves it, so one that comes down isn't up for it.
  claim every at, bridge in @bridges {
    result.bridges[at].barge == bridge.barge.after_move(result.bridges[at].is_up)
  }

  // The animation is drawn from `passage`, which tells the same story.
  claim every at in 0..@bridges.size {
    result.bridges[at] == @passage(at, move).bridge
      and result.stretches[if at + 1 == @bridges.size { 0 } else { at + 1 }]
        == @passage(at, move).onward()
  }

  // No rider is ever lost or duplicated.
  claim every rider: Rider { result.count_of(rider) == @count_of(rider) }

  var bridges = List<Bridge>(), stretches = List<List<Rider>>()
  for at in 0..@bridges.size {
    invariant every rider: Rider {
      count_among(bridges, stretches, rider) == count_among(@bridges[..at], @stretches[..at], rider)
    }

    passage = @passage(at, move)
    stretches.push(passage.onward())
    bridges.push(passage.bridge)
  }

  Circuit { bridges, stretches: last_first(stretches) }
}

// Those who passed the last bridge have come round to the first stretch.
fn last_first(onward: [List<Rider>]) -> List<List<Rider>> {
  require not onward.is_empty()
  claim every rider: Rider {
    result.sum(stretch => stretch.count_of(rider)) == onward.sum(stretch => stretch.count_of(rider))
  }

  onward[onward.size - 1..] + onward[..onward.size - 1]
}
