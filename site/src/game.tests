import ./tour_levels

const winning_moves: List<Move> = [Move { raise: 0, lower: 1 }, Move { raise: 2, lower: 0 }]

test "a game that's won takes no more moves" {
  var game = Game(tour_levels.tour[0], moves: winning_moves)
  expect game.is_won() and not game.play(Move { raise: 1, lower: 2 })
  expect game.moves == winning_moves
}

test "a list of moves is followed up to the first that's not allowed" {
  game = Game(tour_levels.tour[0], moves: [
    winning_moves[0],
    Move { raise: 9, lower: 0 },
    winning_moves[1],
  ])
  expect game.moves == [winning_moves[0]]
}

test "rewinding gives the earlier position" {
  game = Game(tour_levels.tour[0], moves: winning_moves)
  expect game.rewound(1) == Game(tour_levels.tour[0], moves: winning_moves[..1])
  expect game.rewound(0) == Game(tour_levels.tour[0])
}

test "of two raised bridges, the one that went up first is the next to come down" {
  var game = Game(tour_levels.tour[8])
  expect game.longest_up() == 2
  expect game.play(Move { raise: 0, lower: 2 }) and game.longest_up() == 3
  expect game.play(Move { raise: 1, lower: 3 }) and game.longest_up() == 0
  expect game.play(Move { raise: 3, lower: 0 }) and game.longest_up() == 1
}

expect [4, 5, 6, 7].map(moves => stars(moves, 4)) == [3, 2, 2, 1]

test "a tide barge misses a bridge that comes down, and the lost game takes no more moves" {
  legs = [
    layout.Leg { riders: "THT", lanes: (2, 2), is_up: true, barge: :tide_waiting(1) },
    layout.Leg { lanes: (2, 2) },
  ]

  var game = Game(Level { title: "", advice: "", par: 1, legs })
  expect game.play(Move { raise: 1, lower: 0 }) and game.is_lost() and not game.is_won()
  expect game.circuit.stretches.map(it => it.size) == [0, 3]
  expect not game.play(Move { raise: 0, lower: 1 }) and game.moves.size == 1
  expect game.rewound(0).circuit.bridges[0].barge == :tide_waiting(1)
}
