import ./choice { Choice }
import ./helpers { can_win, picked_game }
import ./tour_levels

test "doing what the hints say wins, from wherever the player has got to" (
  level: tour_levels.TourIndex,
  detour: [u8; 3],
) {
  set_time_limit(120s)
  var game = picked_game(tour_levels.tour[level], detour)
  var promised: Int? = none
  if hint_for(game) is some(:undo(count)) {
    game = game.rewound(game.moves.size - count)
    promised = game.level.par
  }

  while hint_for(game) is some(hint) {
    :play(move, moves_left) = hint else panic("a hint led the player astray")
    promised = promised else (game.moves.size + moves_left)
    expect promised == game.moves.size + moves_left and game.play(move)
  }

  expect game.is_won()
}

test "a hint shows the way to any win within five moves, even past par" (detour: [u8; 3]) {
  game = picked_game(tour_levels.tour[2], detour)
  expect (hint_for(game) is some(:undo(_))) == not can_win(game.circuit, 5)
}

// Market Day has two choices a move, so this tries every game of up to seven moves.
test "a hint undoes the bad moves, and none of the good ones" {
  level = tour_levels.tour[7]
  var games: List<Game> = [Game(level)], kept = Set<Int>()
  while games.pop() is some(game) {
    if game.is_won() { continue }
    if not can_win(game.circuit, 5) {
      var good = game.moves.size
      while not can_win(game.rewound(good).circuit, level.par - good) { good -= 1 }
      expect hint_for(game) == :undo(game.moves.size - good)
      kept.add(good)
    }

    if game.moves.size == 7 { continue }
    for move in game.circuit.moves() { games.push(Game(level, moves: game.moves + [move])) }
  }

  expect kept.keys().sorted() == [0, 1, 2, 3, 4]
}

test "following hints never loses, and gets a player out of a game that's lost" (
  choice: Choice,
  detour: [u8; 5],
  length: u8,
) {
  set_time_limit(120s)
  var game = picked_game(choice.level(), detour[..Int(length) % 6])
  if hint_for(game) is some(:undo(count)) { game = game.rewound(game.moves.size - count) }
  while hint_for(game) is some(hint) {
    :play(move, _) = hint else panic("a hint led the player astray")
    expect game.play(move) and not game.is_lost()
  }

  expect game.is_won()
}
