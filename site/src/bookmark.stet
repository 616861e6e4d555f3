// Which level the player was last on, and how far they have got in each. Only the moves are kept.
// They're played again through the rules, so no saved text can put the circuit in a position that
// it couldn't reach.
import json { Json }
import ./choice { Choice }
import ./circuit { Move }

pub data SavedGame { choice: Choice, moves: List<Move> }
pub SavedGame is Json

// `moves` are those of the last level, and `set_aside` has the other games, newest first.
pub type Bookmark {
  pub readonly choice: Choice = :tour(0),
  moves: List<Move> = [],
  set_aside: List<SavedGame> = [],
}

pub Bookmark is Json

pub fn Bookmark.new() -> Bookmark { Bookmark {} }

pub fn Bookmark.moves_in(self, choice: Choice) -> List<Move> {
  if choice == @choice { return @moves }
  @set_aside.first_where(game => game.choice == choice)?.moves else []
}

// Every game that has been begun, apart from the one in `choice`.
pub fn Bookmark.games_besides(self, choice: Choice) -> List<SavedGame> {
  var games = @set_aside.filter(game => game.choice != choice and game.choice != @choice)
  if choice != @choice and not @moves.is_empty() {
    games.insert(0, SavedGame { choice: @choice, moves: @moves })
  }

  games
}

pub fn Bookmark.keep(edit self, choice: Choice, moves: [Move]) {
  claim @choice == choice and @moves_in(choice) == moves

  // Playing one level never costs the player a move in another.
  claim every other: Choice { other == choice or @moves_in(other) == old @moves_in(other) }

  @set_aside = @games_besides(choice)
  @choice = choice
  @moves = moves
}
