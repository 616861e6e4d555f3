import ./helpers { picked_move }
import ./lanes
import ./layout { Leg, set_out }
import ./riders { to_letters }

fn sample() -> Circuit {
  set_out([
    Leg { riders: "THcTH", lanes: (2, 2) },
    Leg { lanes: (3, 1), is_up: true },
    Leg { riders: "C", lanes: (1, 2) },
  ])
}

fn riding(circuit: Circuit) -> List<Text> { circuit.stretches.map(it => to_letters(it)) }

test "riders wait out a closure, and those behind catch up with them" {
  closed = sample().after(Move { raise: 0, lower: 1 })
  expect riding(closed) == ["C", "c", ""]
  expect riding(closed.after(Move { raise: 2, lower: 0 })) == ["", "TTHHC", "c"]
}

test "a move raises a bridge that's down, and lowers one that's up" {
  expect sample().moves() == [Move { raise: 0, lower: 1 }, Move { raise: 2, lower: 1 }]
  expect not sample().allows(Move { raise: 1, lower: 1 })
  expect not sample().allows(Move { raise: 3, lower: 1 })
}

// A second account of the rules, which has no lanes. It keeps one queue in order of arrival, and
// works out the lanes from the fact that they fill in turn.
data PlainBridge {
  riding: List<Rider>,
  queue: List<Rider> = [],
  lanes: Int,
  room: Int,
  is_up: Bool,
}

fn play_plainly(edit bridges: List<PlainBridge>, move: Move) {
  bridges[move.raise].is_up = true
  bridges[move.lower].is_up = false
  var onward = List.filled(bridges.size, List<Rider>())
  for at in 0..bridges.size {
    edit bridge = bridges[at]
    edit next = onward[(at + 1) % onward.size]
    if not bridge.is_up {
      for lane in 0..bridge.lanes {
        for turn, rider in bridge.queue {
          if turn % bridge.lanes == lane { next.push(rider) }
        }
      }

      bridge.queue.clear()
    }

    for rider in bridge.riding {
      waits = bridge.is_up and not rider.is_impatient and bridge.queue.size < bridge.room
      if waits { bridge.queue.push(rider) } else { next.push(rider) }
    }
  }

  for at, arrivals in onward { bridges[at].riding = arrivals }
}

type Shape { count: lanes.LaneCount, length: lanes.LaneLength }

test "any game goes as the plain account says" (shapes: [Shape; 4], two_up: Bool, picks: [u8]) {
  legs = List.filled_by(4, at => Leg {
    riders: ["THcTH", "", "CtHC", "HTC"][at],
    lanes: (shapes[at].count, shapes[at].length),
    is_up: at == 1 or (two_up and at == 2),
  })

  var circuit = set_out(legs)
  var plain = List.filled_by(4, at => PlainBridge {
    riding: circuit.stretches[at],
    lanes: shapes[at].count,
    room: shapes[at].count * shapes[at].length,
    is_up: legs[at].is_up,
  })

  for pick in picks {
    move = picked_move(circuit, pick)
    circuit = circuit.after(move)
    play_plainly(edit plain, move)
    expect circuit.stretches == plain.map(bridge => bridge.riding)
  }
}
