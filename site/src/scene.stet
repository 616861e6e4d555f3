// Where everything that can move is at one instant. This is all that the painters are told.
import math { pi }
import ./approach { Approach }
import ./bridge { Barge }
import ./circuit { Circuit }
import ./goal
import ./riders { Club, Rider }
import ./track { Spot }

// `turn` is the angle between the rider and the road, and `distance` drives the pedals.
pub data Cyclist { rider: Rider, spot: Spot, turn: F64 = 0.0, distance: F64 = 0.0 }

// `wake` goes from 0 for a barge that's still to 1 for one at full speed. `turn` is the
// angle between its bow and its bridge. `wait` is 0 unless it's counting down to turning back.
pub data Boat {
  out: F64,
  is_tide: Bool = false,
  moves_away: Int = 0,
  wait: Int = 0,
  wake: F64 = 0.0,
  turn: F64 = 0.0,
}

// A bridge and its barge. `lift` goes from 0 for a flat deck to 1 for one that's fully raised.
pub data Crossing { along: F64, lift: F64, boat: Boat? }

// A band of color on the road, under a club that's riding together.
pub data Ribbon { club: Club, from: F64, to: F64 }

// Marks where a rider would go, if a bridge were raised.
pub data Marker { club: Club, spot: Spot }

pub data Scene {
  cyclists: List<Cyclist>,
  crossings: List<Crossing>,
  ribbons: List<Ribbon> = [],
  markers: List<Marker> = [],
}

pub fn at_rest(circuit: Circuit) -> Scene {
  var cyclists = List<Cyclist>(), crossings = List<Crossing>()
  for at, bridge in circuit.bridges {
    approach = Approach(circuit, at)
    lift = if bridge.is_up { 1.0 } else { 0.0 }
    crossings.push(Crossing { along: approach.bridge, lift, boat: moored(bridge.barge) })

    for lane, queue in bridge.lanes.queues {
      for place, rider in queue {
        cyclists.push(Cyclist { rider, spot: approach.place_in_lane(lane, place) })
      }
    }

    group = circuit.stretches[at]
    for position, rider in group {
      cyclists.push(Cyclist { rider, spot: approach.place_on_road(position, group.size) })
    }
  }

  Scene { cyclists, crossings, ribbons: ribbons(circuit) }
}

fn ribbons(circuit: Circuit) -> List<Ribbon> {
  var found = List<Ribbon>()
  for at, group in circuit.stretches {
    approach = Approach(circuit, at)
    for bunch in goal.bunches(group) {
      if not goal.is_together(circuit, bunch.club) { continue }
      from = approach.place_on_road(bunch.back, group.size).along
      to = approach.place_on_road(bunch.front, group.size).along
      found.push(Ribbon { club: bunch.club, from, to })
    }
  }

  found
}

// There are none for a bridge that's already up.
pub fn preview(circuit: Circuit, at: Int) -> List<Marker> {
  var found = List<Marker>()
  if circuit.bridges[at].is_up { return found }
  approach = Approach(circuit, at)
  closure = circuit.bridges[at].meet(circuit.stretches[at], true)
  for lane, queue in closure.bridge.lanes.queues {
    for place, rider in queue {
      found.push(Marker { club: rider.club, spot: approach.place_in_lane(lane, place) })
    }
  }

  front = approach.rejoin() - 50.0
  gap = min(30.0, (front - approach.fork() - 30.0) / F64(max(closure.by_side_path.size, 1)))
  for position, rider in closure.by_side_path {
    spot = approach.on_route(:side_path, front - gap * F64(position))
    found.push(Marker { club: rider.club, spot })
  }

  found
}

// A barge waits a little inside the footbridge, and is out of sight by the horizon.
pub const barge_stop = -140.0
pub const horizon = 380.0

// There's just room for a barge to turn here, between the canal's mouth and the island.
const turning_place = -262.0

fn moored(barge: Barge) -> Boat? {
  match barge {
    :waiting => Boat { out: barge_stop }
    :coming(moves) => under_way(moves)
    :tide_waiting(wait) => Boat { out: barge_stop, is_tide: true, wait }
    :tide_coming(moves, wait) => Boat { ..under_way(moves), is_tide: true, wait }
    :turned_back => Boat { out: turning_place, is_tide: true, turn: pi }
    :absent | :passed => none
  }
}

fn under_way(moves_away: Int) -> Boat {
  Boat { out: barge_stop - 30.0 - 10.0 * F64(moves_away), moves_away }
}
