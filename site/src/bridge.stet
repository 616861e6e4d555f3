// One drawbridge, and what becomes of the riders and the barge that reach it during a move.
import ./lanes { Lanes, lined_up }
import ./riders { Rider }

part proofs/tides

pub type MovesAway = Int where 1 <= it

// How many more moves a tide barge will wait at its bridge.
pub type Wait = Int where 1 <= it <= 3

// A barge that's `coming(2)` is under way for two more moves, and can pass on the third. A tide
// barge arrives in the same way, but turns back when its wait is over.
pub type Barge =
  | absent
  | coming(moves: MovesAway)
  | waiting
  | tide_coming(moves: MovesAway, wait: Wait)
  | tide_waiting(wait: Wait)
  | passed
  | turned_back

pub fn Barge.is_clear(self) -> Bool { self is :absent | :passed }

pub fn Barge.after_move(self, is_bridge_up: Bool) -> Barge {
  // A barge never passes a bridge that's down, and never misses one that's up.
  spec has_arrived = self is :waiting | :tide_waiting(_)
  claim (result == :passed) == (self == :passed or (has_arrived and is_bridge_up))
  claim (result == :absent) == (self == :absent)

  // It comes one move nearer each time, and then waits for as long as it has to.
  claim if self is :coming(moves) {
    if result is :coming(left) { left == moves - 1 } else { moves == 1 and result == :waiting }
  }

  claim if self == :waiting and not is_bridge_up { result == :waiting }

  // A tide barge's wait only starts to run once it has arrived, and then runs out a move at a time.
  claim if self is :tide_coming(moves, wait) {
    if result is :tide_coming(left, same) {
      left == moves - 1 and same == wait
    } else {
      moves == 1 and result == :tide_waiting(wait)
    }
  }

  claim if self is :tide_waiting(wait) and wait > 1 and not is_bridge_up {
    result is :tide_waiting(left) and left == wait - 1
  }

  claim (result == :turned_back)
    == (self == :turned_back or (self == :tide_waiting(1) and not is_bridge_up))

  match self {
    :coming(moves) => if moves > 1 { :coming(moves - 1) } else { :waiting }
    :tide_coming(moves, wait) => {
      if moves > 1 { :tide_coming(moves - 1, wait) } else { :tide_waiting(wait) }
    }
    :waiting | :tide_waiting(_) if is_bridge_up => :passed
    :tide_waiting(wait) => if wait > 1 { :tide_waiting(wait - 1) } else { :turned_back }
    else => self
  }
}

pub data Bridge { lanes: Lanes, is_up: Bool = false, barge: Barge = :absent }

// What happened at a bridge during one move. Those who got past are listed in the order they went.
pub data Passage { bridge: Bridge, over_deck: List<Rider> = [], by_side_path: List<Rider> = [] }

pub fn Passage.onward(self) -> List<Rider> { @over_deck + @by_side_path }

// Those who would rather wait than go round, leader first.
spec fn patient(arrivals: [Rider]) -> [Rider] { arrivals.filter(rider => not rider.is_impatient) }

// Those who go round a raised bridge, leader first: anyone who's impatient, and anyone who has
// enough patient riders ahead of them to take all the free places.
spec fn going_round(arrivals: [Rider], free_places: Int) -> [Rider] {
  last = arrivals.last() else return []
  ahead = arrivals[..arrivals.size - 1]
  goes_round = last.is_impatient or patient(ahead).size >= free_places
  going_round(ahead, free_places) + if goes_round { [last] } else { [] }
}

// Sets the bridge up or down, and then lets `arrivals` ride up to it, with their leader first.
pub fn Bridge.meet(self, arrivals: [Rider], is_up: Bool) -> Passage {
  spec after = result.bridge.lanes
  claim result.bridge.is_up == is_up and result.bridge.barge == @barge.after_move(is_up)
  claim after.queues.size == @lanes.queues.size and after.length == @lanes.length

  // Nobody is lost or duplicated.
  claim every rider: Rider {
    after.count_of(rider) + result.onward().count_of(rider)
      == @lanes.count_of(rider) + arrivals.count_of(rider)
  }

  // Nobody crosses a raised bridge, and those who were already waiting keep their places.
  claim if is_up {
    result.over_deck.is_empty()
      and every lane, queue in @lanes.queues { after.queues[lane].starts_with(queue) }
  }

  // Impatient riders all take the side path. Others only do so when the lanes are full.
  claim if is_up {
    every rider in arrivals { not rider.is_impatient or result.by_side_path.has(rider) }
  }

  claim every rider in result.by_side_path { rider.is_impatient or after.free_places() == 0 }

  // It's first come, first served. The free places go to the patient riders who are furthest ahead,
  // and each takes the shortest lane in their turn. The rest go round, in the order that they came.
  spec served = min(patient(arrivals).size, @lanes.free_places())
  claim if is_up {
    after.queues == lined_up(@lanes.queues, patient(arrivals)[..served])
  }

  claim if is_up {
    result.by_side_path == going_round(arrivals, @lanes.free_places())
  }

  // So nobody loses a place to someone who was behind them.
  claim if is_up { patient(result.by_side_path) == patient(arrivals)[served..] }

  // A lowered bridge takes everyone: first the lanes, one after another, and then the arrivals.
  claim if not is_up {
    result.over_deck == @lanes.queues.flat_map(queue => queue) + arrivals
      and result.by_side_path.is_empty()
      and after.is_empty()
  }

  var lanes = @lanes, over_deck = List<Rider>(), by_side_path = List<Rider>()
  if is_up {
    for at, rider in arrivals {
      spec so_far = patient(arrivals[..at])
      spec placed = min(so_far.size, @lanes.free_places())

      // The claims about order already hold of those who have arrived so far.
      invariant lanes.free_places() == @lanes.free_places() - placed
        and lanes.queues == lined_up(@lanes.queues, so_far[..placed])
        and by_side_path == going_round(arrivals[..at], @lanes.free_places())

      if rider.is_impatient or not lanes.has_room() {
        by_side_path.push(rider)
      } else {
        lanes.join(rider)
      }
    }
  } else {
    over_deck = lanes.release() + arrivals
  }

  bridge = Bridge { lanes, is_up, barge: @barge.after_move(is_up) }
  Passage { bridge, over_deck, by_side_path }
}
