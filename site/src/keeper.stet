// The game in progress, and what the player can do to it.
import ./circuit { Move }
import ./game { Game }
import ./levels
import ./playback
import ./ride { Ride }

pub var game = Game(levels.tour[0])

// The raised bridge that the player has picked to come down next, if they have.
var picked_to_lower: Int? = none

pub live next_to_lower = @picked_to_lower else @game.longest_up()

// Pressing a lowered bridge makes a move. Pressing a raised one picks it to come down next.
pub fn press(at: Int) {
  if @game.circuit.bridges[at].is_up {
    @picked_to_lower = at
    return
  }

  before = @game.circuit
  move = Move { raise: at, lower: @next_to_lower }
  if not @game.play(move) { return }
  @picked_to_lower = none
  playback.forward(Ride(before, move))
}

pub fn undo() {
  move = @game.moves.last() else return
  show(@game.rewound(@game.moves.size - 1))
  playback.backward(Ride(@game.circuit, move))
}

pub fn restart() { show(@game.rewound(0)) }

fn show(take other: Game) {
  @game = other
  @picked_to_lower = none
  playback.stop()
}
