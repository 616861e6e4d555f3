// A short way to write down how a circuit starts.
import ./bridge { Barge, Bridge }
import ./circuit { Circuit }
import ./lanes { LaneCount, LaneLength, Lanes }
import ./riders { Rider }

// A bridge, and the riders who are heading for it, written as `riders.from_letters` reads them.
// `lanes` says how many lanes there are, and how many riders each holds.
pub data Leg {
  riders: Text = "",
  lanes: (LaneCount, LaneLength),
  is_up: Bool = false,
  barge: Barge = :absent,
}

// Riders are numbered from 0, in the order that they're written.
pub fn set_out(legs: [Leg]) -> Circuit {
  var bridges = List<Bridge>(), stretches = List<List<Rider>>(), next_id = 0
  for leg in legs {
    (count, length) = leg.lanes
    bridges.push(Bridge { lanes: Lanes(count, length), is_up: leg.is_up, barge: leg.barge })
    stretches.push(riders.from_letters(leg.riders, first_id: next_id))
    next_id += leg.riders.size
  }

  Circuit(bridges, stretches)
}
