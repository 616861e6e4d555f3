// Which level the player was last on, and how far they have got in each. Only the moves are kept.
// They're played again through the rules, so no saved text can put the circuit in a position that
// it couldn't reach.
import json { Json }
import ./choice { Choice }
import ./circuit { Move }
import ./game { Game }

pub data SavedGame { choice: Choice, moves: List<Move> }
pub SavedGame is Json

// `moves` are those of the last level, and `set_aside` has the other games, newest first.
// `thrown_away` has the game that each level's last Restart gave up, while it can come back.
pub type Bookmark {
  pub readonly choice: Choice = :tour(0),
  moves: List<Move> = [],
  set_aside: List<SavedGame> = [],
  thrown_away: List<SavedGame> = [],
}

pub Bookmark is Json

pub fn Bookmark.new() -> Bookmark { Bookmark {} }

pub fn Bookmark.moves_in(self, choice: Choice) -> List<Move> {
  if choice == @choice { return @moves }
  @set_aside.first_where(game => game.choice == choice)?.moves else []
}

// Every game that has been begun, apart from the one in `choice`.
pub fn Bookmark.games_besides(self, choice: Choice) -> List<SavedGame> {
  var games = @set_aside.filter(game => game.choice != choice and game.choice != @choice)
  if choice != @choice and not @moves.is_empty() {
    games.insert(0, SavedGame { choice: @choice, moves: @moves })
  }

  games
}

// The moves that the level's last Restart threw away. There are none if it can't be taken back.
pub fn Bookmark.thrown_away_in(self, choice: Choice) -> List<Move> {
  @thrown_away.first_where(game => game.choice == choice)?.moves else []
}

// Playing one level never costs the player a move in another, nor a Restart to take back there.
spec fn Bookmark.differs_only_in(self, choice: Choice, before: Bookmark) -> Bool {
  every other: Choice {
    other == choice
      or (@moves_in(other) == before.moves_in(other)
        and @thrown_away_in(other) == before.thrown_away_in(other))
  }
}

pub fn Bookmark.keep(edit self, choice: Choice, game: Game) {
  claim @choice == choice and @moves_in(choice) == game.moves
  claim @differs_only_in(choice, old self)

  // Of all that a player can do on the board, only a win forgets a Restart.
  claim if game.is_won() {
    @thrown_away_in(choice).is_empty()
  } else {
    @thrown_away_in(choice) == old @thrown_away_in(choice)
  }

  @set_moves(choice, game.moves)
  if game.is_won() { @set_thrown_away(choice, []) }
}

// `game` is the one that's given up.
pub fn Bookmark.restart(edit self, choice: Choice, game: Game) {
  claim @differs_only_in(choice, old self)
  claim if game.moves.is_empty() {
    identical(self, old self)
  } else {
    @moves_in(choice).is_empty()
      and if game.is_won() {
        @thrown_away_in(choice).is_empty()
      } else {
        @thrown_away_in(choice) == game.moves
      }
  }

  if game.moves.is_empty() { return }
  @set_moves(choice, [])
  @set_thrown_away(choice, if game.is_won() { [] } else { game.moves })
}

pub fn Bookmark.can_take_back_restart(self, choice: Choice) -> Bool {
  @moves_in(choice).is_empty() and not @thrown_away_in(choice).is_empty()
}

pub fn Bookmark.take_back_restart(edit self, choice: Choice) {
  claim @differs_only_in(choice, old self)

  // It never replaces a move that's on the board, and it works only once.
  claim if old @moves_in(choice).is_empty() and not old @thrown_away_in(choice).is_empty() {
    @moves_in(choice) == old @thrown_away_in(choice) and @thrown_away_in(choice).is_empty()
  } else {
    identical(self, old self)
  }

  if not @can_take_back_restart(choice) { return }
  moves = @thrown_away_in(choice)
  @set_moves(choice, moves)
  @set_thrown_away(choice, [])
}

fn Bookmark.set_moves(edit self, choice: Choice, moves: [Move]) {
  @set_aside = @games_besides(choice)
  @choice = choice
  @moves = moves
}

fn Bookmark.set_thrown_away(edit self, choice: Choice, moves: [Move]) {
  @thrown_away = @thrown_away.filter(game => game.choice != choice)
  if not moves.is_empty() { @thrown_away.insert(0, SavedGame { choice, moves }) }
}
