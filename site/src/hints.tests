import ./levels

test "doing what the hints say wins, from wherever the player has got to" (
  level: levels.TourIndex,
  detour: [u8; 3],
) {
  set_time_limit(120s)
  var game = Game(levels.tour[level])
  for pick in detour {
    moves = game.circuit.moves()
    _ = game.play(moves[Int(pick) % moves.size])
  }

  var promised: Int? = none
  if hint_for(game) is some(:undo(count)) {
    game = game.rewound(game.moves.size - count)
    promised = game.level.par
  }

  while hint_for(game) is some(hint) {
    :play(move, moves_left) = hint else panic("a hint led the player astray")
    promised = promised else (game.moves.size + moves_left)
    expect promised == game.moves.size + moves_left and game.play(move)
  }

  expect game.is_won()
}
