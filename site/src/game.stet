// One attempt at a level: the moves so far, and where they have led.
import ./circuit { Circuit, Move }
import ./goal
import ./layout
import ./level { Level }
import ./riders { Rider }

pub type Game {
  pub readonly level: Level,
  pub readonly moves: List<Move>,
  pub readonly circuit: Circuit,
}
  // The position is always the one that the moves lead to, so the score can't part from the map.
  claim layout.set_out(@level.legs) returns _
  claim goal.played(layout.set_out(@level.legs), @moves) == some(@circuit)
  // However the game has gone, everyone who set out is there just once, and nobody else is.
  claim every rider: Rider {
    @circuit.count_of(rider) == layout.set_out(@level.legs).count_of(rider) <= 1
  }

// Starts `level` and plays `moves`, as far as the rules allow them.
pub fn Game.new(take level: Level, moves: [Move] = []) -> Game {
  claim result.level == old level and moves.starts_with(result.moves)
  claim if moves.get(result.moves.size) is some(refused) {
    result.is_won() or result.is_lost() or not result.circuit.allows(refused)
  }

  // A game that was really played comes back whole, as it has to after a reload.
  claim if goal.played(layout.set_out(result.level.legs), moves) is not none {
    result.moves == moves
  }

  circuit = layout.set_out(level.legs)
  var game = Game { level, moves: [], circuit }
  for at, move in moves {
    invariant game.level == old level and game.moves == moves[..at]

    proof if goal.played(layout.set_out(game.level.legs), moves) is not none {
      goal.played_in_part(layout.set_out(game.level.legs), moves, at + 1)
    }

    if not game.play(move) { break }
  }

  game
}

// Only a game's moves are saved, and nothing else of it is lost by that.
pub proof fn comes_back_from_its_moves(game: Game) {
  claim if Game(game.level, moves: game.moves) returns again { again == game }
}

pub fn Game.is_won(self) -> Bool { goal.is_won(@circuit) }

pub fn Game.is_lost(self) -> Bool { goal.is_lost(@circuit) }

pub fn Game.is_over(self) -> Bool { goal.is_over(@circuit) }

// Returns false if the move isn't allowed, or the game is over.
pub fn Game.play(edit self, move: Move) -> Bool {
  claim result == (old @circuit.allows(move) and not old @is_won() and not old @is_lost())
  claim if result {
    @moves == old @moves + [move] and @circuit == old @circuit.after(move)
  }

  claim @level == old @level and (result or identical(self, old self))

  // Nor can any move crash the rules, or hang them.
  claim never panics
  claim terminates

  if @is_over() or not @circuit.allows(move) { return false }
  @circuit = @circuit.after(move)
  @moves.push(move)
  true
}

// The same game as it stood after its first `count` moves.
pub fn Game.rewound(self, count: Int) -> Game {
  require 0 <= count <= @moves.size
  claim result.level == @level and result.moves == @moves[..count]

  proof goal.played_in_part(layout.set_out(@level.legs), @moves, count)
  Game(@level, moves: @moves[..count])
}

// The bridge that has been up the longest, which comes down next unless the player says otherwise.
pub fn Game.longest_up(self) -> Int {
  raised = @circuit.moves().map(move => move.lower)
  raised.min_by(at => @moves.find_last_where(move => move.raise == at) else -1)
    else panic("a level always has one bridge up and one down")
}

// Three stars for par, two for up to two moves more, and one for any other win.
pub fn stars(moves: Int, par: Int) -> Int {
  if moves <= par { 3 } else if moves <= par + 2 { 2 } else { 1 }
}
