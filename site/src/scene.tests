import ./choice { Choice }
import ./circuit { Move }
import ./helpers { picked_move }
import ./layout
import ./tour_levels

test "riders are drawn in their lanes, with the first to arrive at the front" {
  start = layout.set_out(tour_levels.tour[0].legs)
  scene = at_rest(start.after(Move { raise: 0, lower: 1 }))
  expect scene.cyclists.map(it => (it.rider.id, it.spot.along, it.spot.out)) == [
    (0, 16.0, 0.0), (3, -28.0, 0.0),
    (1, 16.0, 29.0), (4, -28.0, 29.0),
    (2, 16.0, 58.0), (5, -28.0, 58.0),
  ]
  expect scene.crossings.map(it => it.lift) == [1.0, 0.0, 0.0]
  expect scene.crossings.map(it => it.boat is not none) == [false, false, true]
}

test "only a whole club gets a ribbon" {
  circuit = layout.set_out([
    layout.Leg { riders: "HHTTH", lanes: (2, 2) },
    layout.Leg { riders: "CTC", lanes: (2, 2), is_up: true },
  ])

  expect at_rest(circuit).ribbons.is_empty()
  ribbons = at_rest(layout.set_out(tour_levels.tour[2].legs)).ribbons
  expect ribbons.map(it => (it.club, (it.to - it.from).round())) == [(:herons, 44.0)]
}

test "a barge shows how many moves away it is" {
  crossings = at_rest(layout.set_out(tour_levels.tour[11].legs)).crossings
  expect crossings.filter_map(it => it.boat?.moves_away) == [6, 3, 4, 0]
}

test "a preview lines up those who'd go round on the side path, leader first" {
  circuit = layout.set_out([
    layout.Leg { riders: "TcH", lanes: (1, 1) },
    layout.Leg { riders: "T", lanes: (1, 1), is_up: true },
  ])

  markers = preview(circuit, 0)
  expect markers.map(it => (it.club, it.spot.along))
    == [(:tulips, 16.0), (:canaries, 176.0), (:herons, 146.0)]
  expect markers.map(it => it.spot.out < 0.0) == [false, true, true]
  expect preview(circuit, 1).is_empty()
}

test "a preview marks the very places that riders then take" (choice: Choice, picks: [u8; 8]) {
  var circuit = layout.set_out(choice.level().legs)
  for pick in picks {
    move = picked_move(circuit, pick)
    markers = preview(circuit, move.raise)
    circuit = circuit.after(move)

    waiting = circuit.bridges[move.raise].lanes.leaving_order()
    stopped = at_rest(circuit).cyclists.filter(it => waiting.has(it.rider))
    expect markers[..waiting.size]
      == stopped.map(it => Marker { club: it.rider.club, spot: it.spot })

    went_round = circuit.stretches[(move.raise + 1) % circuit.stretches.size]
    expect markers[waiting.size..].map(it => it.club) == went_round.map(it => it.club)
  }
}
