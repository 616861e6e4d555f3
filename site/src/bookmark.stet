// Which level the player was last on, and how far they have got. Only the moves are kept. They're
// played again through the rules, so no saved text can put the circuit in a position that it
// couldn't reach.
import json { Json }
import ./choice { Choice }
import ./circuit { Move }

pub type Bookmark { pub readonly choice: Choice = :tour(0), moves: List<Move> = [] }
pub Bookmark is Json

pub fn Bookmark.new() -> Bookmark { Bookmark {} }

pub fn Bookmark.moves_in(self, choice: Choice) -> List<Move> {
  if choice == @choice { @moves } else { [] }
}

pub fn Bookmark.keep(edit self, choice: Choice, moves: [Move]) {
  claim @choice == choice and @moves_in(choice) == moves

  // Playing one level never costs the player a move in another.
  claim every other: Choice { other == choice or @moves_in(other) == old @moves_in(other) }

  @choice = choice
  @moves = moves
}
