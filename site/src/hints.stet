// Advice for a player who's stuck.
import ./circuit { Move }
import ./game { Game }
import ./goal { can_win_in, played, wins }
import ./layout
import ./solver

// A hint looks at least this many moves ahead, and as many as the level's par if that's more.
const foresight = 5

// `moves_left` includes the move that's suggested.
pub type Hint = play(move: Move, moves_left: Int) | undo(moves: Int)

// Whether the game could still have been won in par, after its first `count` moves.
spec fn was_on_par(game: Game, count: Int) -> Bool {
  played(layout.set_out(game.level.legs), game.moves[..count]) is some(position)
    and can_win_in(position, game.level.par - count)
}

pub fn hint_for(game: Game) -> Hint? {
  claim (result is none) == game.is_won()

  // A move that's suggested begins a win of the length that's promised, and no win is shorter.
  claim if result is some(:play(move, moves_left)) {
    (any moves: List<Move> {
      moves.first() == move and moves.size == moves_left and wins(game.circuit, moves)
    }) and not can_win_in(game.circuit, moves_left - 1)
  }

  // Following a hint never loses, and on a game that's lost it always says to undo.
  claim if result is some(:play(move, _)) {
    played(game.circuit, [move]) is some(next) and not goal.is_lost(next)
  }

  claim if game.is_lost() and not game.moves.is_empty() {
    result is some(:undo(count)) and count >= 1
  }

  // The player is only sent back if there's no quick win, and then never loses a good move.
  claim if result is some(:undo(count)) {
    kept = game.moves.size - count
    not can_win_in(game.circuit, max(game.level.par, 5))
      and 0 <= kept <= game.moves.size
      and (was_on_par(game, kept) or not game.level.has_true_par())
      and every later in kept + 1..=game.moves.size { not was_on_par(game, later) }
  }

  if solver.shortest_win(game.circuit, max(game.level.par, foresight)) is some(moves) {
    proof if not moves.is_empty() { goal.begins_safely(game.circuit, moves) }
    return :play(try moves.first(), moves.size)
  }

  :undo(game.moves.size - moves_on_par(game))
}

// How many moves the player made before they lost the chance to win in par.
fn moves_on_par(game: Game) -> Int {
  claim result == 0 or (0 < result < game.moves.size and was_on_par(game, result))
  claim every later in result + 1..game.moves.size { not was_on_par(game, later) }

  // A game that went on past par hadn't been won by then.
  prove every later in 0..game.moves.size {
    later < game.level.par or not was_on_par(game, later)
  } by {
    goal.played_in_part(layout.set_out(game.level.legs), game.moves, later + 1)
  }

  for count in reverse 1..min(game.moves.size, game.level.par) {
    earlier = game.rewound(count).circuit
    if solver.shortest_win(earlier, game.level.par - count) is not none { return count }
  }

  0
}
