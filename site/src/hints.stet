// Advice for a player who's stuck.
import ./circuit { Move }
import ./game { Game }
import ./solver

// A hint looks at least this many moves ahead, and as many as the level's par if that's more.
const foresight = 5

// `moves_left` includes the move that's suggested.
pub type Hint = play(move: Move, moves_left: Int) | undo(moves: Int)

// There's none for a game that's already won.
pub fn hint_for(game: Game) -> Hint? {
  if solver.shortest_win(game.circuit, max(game.level.par, foresight)) is some(moves) {
    return :play(try moves.first(), moves.size)
  }

  :undo(game.moves.size - moves_on_par(game))
}

// How many moves the player made before they lost the chance to win in par.
fn moves_on_par(game: Game) -> Int {
  for count in reverse 1..min(game.moves.size, game.level.par) {
    earlier = game.rewound(count).circuit
    if solver.shortest_win(earlier, game.level.par - count) is not none { return count }
  }

  0
}
