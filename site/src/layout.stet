// A short way to write down how a circuit starts.
import ./bridge { Barge, Bridge }
import ./circuit { Circuit }
import ./lanes { LaneCount, LaneLength, Lanes }
import ./riders { Rider }

// A bridge, and the riders who are heading for it, written as `riders.from_letters` reads them.
// `lanes` says how many lanes there are, and how many riders each holds.
pub data Leg {
  riders: Text = "",
  lanes: (LaneCount, LaneLength),
  is_up: Bool = false,
  barge: Barge = :absent,
}

// Riders are numbered from 0, in the order that they're written.
pub fn set_out(legs: [Leg]) -> Circuit {
  // Each leg becomes one bridge, with all of its riders heading for it.
  claim result.bridges.size == legs.size
  claim every at, leg in legs {
    bridge = result.bridges[at]
    (bridge.lanes.queues.size, bridge.lanes.length) == leg.lanes
      and (bridge.is_up, bridge.barge) == (leg.is_up, leg.barge)
      and result.stretches[at].size == leg.riders.size
  }

  // Nobody starts out twice.
  claim every rider: Rider { result.count_of(rider) <= 1 }

  var bridges = List<Bridge>(), stretches = List<List<Rider>>(), next_id = 0
  for leg in legs {
    invariant every rider: Rider {
      stretches.sum(stretch => stretch.count_of(rider)) <= Int(rider.id < next_id)
    }

    (count, length) = leg.lanes
    bridges.push(Bridge { lanes: Lanes(count, length), is_up: leg.is_up, barge: leg.barge })
    stretches.push(riders.from_letters(leg.riders, first_id: next_id))
    next_id += leg.riders.size
  }

  Circuit(bridges, stretches)
}
