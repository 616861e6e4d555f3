import ./circuit { Move }
import ./layout
import ./levels

test "riders are drawn in their lanes, with the first to arrive at the front" {
  start = layout.set_out(levels.tour[0].legs)
  scene = at_rest(start.after(Move { raise: 0, lower: 1 }))
  expect scene.cyclists.map(it => (it.rider.id, it.spot.along, it.spot.out)) == [
    (0, 16.0, 0.0), (3, -28.0, 0.0),
    (1, 16.0, 29.0), (4, -28.0, 29.0),
    (2, 16.0, 58.0), (5, -28.0, 58.0),
  ]
  expect scene.crossings.map(it => it.lift) == [1.0, 0.0, 0.0]
  expect scene.crossings.map(it => it.boat is not none) == [false, false, true]
}

test "only a whole club gets a ribbon" {
  circuit = layout.set_out([
    layout.Leg { riders: "HHTTH", lanes: (2, 2) },
    layout.Leg { riders: "CTC", lanes: (2, 2), is_up: true },
  ])

  expect at_rest(circuit).ribbons.is_empty()
  ribbons = at_rest(layout.set_out(levels.tour[2].legs)).ribbons
  expect ribbons.map(it => (it.club, (it.to - it.from).round())) == [(:herons, 44.0)]
}
