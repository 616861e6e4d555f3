// The game in progress, and what the player can do to it.
import ./circuit { Move }
import ./game { Game }
import ./levels

pub var game = Game(levels.tour[0])

// The raised bridge that the player has picked to come down next, if they have.
var picked_to_lower: Int? = none

pub live next_to_lower = @picked_to_lower else @game.longest_up()

// Pressing a lowered bridge makes a move. Pressing a raised one picks it to come down next.
pub fn press(at: Int) {
  if @game.circuit.bridges[at].is_up {
    @picked_to_lower = at
  } else if @game.play(Move { raise: at, lower: @next_to_lower }) {
    @picked_to_lower = none
  }
}

pub fn undo() { show(@game.rewound(max(@game.moves.size - 1, 0))) }

pub fn restart() { show(@game.rewound(0)) }

fn show(take other: Game) {
  @game = other
  @picked_to_lower = none
}
