// Which level the player was last on, and how far they have got in each. Only the moves are kept.
// They're played again through the rules, so no saved text can put the circuit in a position that
// it couldn't reach.
import json { Json }
import ./choice { Choice }
import ./circuit { Move }
import ./game { Game }

// `is_lost` is only a label for Levels, which would otherwise have to deal every scramble it lists.
pub data SavedGame { choice: Choice, moves: List<Move> = [], is_lost: Bool = false }
pub SavedGame is Json

fn SavedGame.of(choice: Choice, game: Game) -> SavedGame {
  SavedGame { choice, moves: game.moves, is_lost: game.is_lost() }
}

// It has no moves if there's none for that level.
fn game_among(games: [SavedGame], choice: Choice) -> SavedGame {
  games.first_where(game => game.choice == choice) else SavedGame { choice }
}

// `moves` and `is_lost` are the last level's, and `set_aside` has the other games, newest first.
// `thrown_away` has the game that each level's last Restart gave up, while it can come back.
pub type Bookmark {
  pub readonly choice: Choice = :tour(0),
  moves: List<Move> = [],
  is_lost: Bool = false,
  set_aside: List<SavedGame> = [],
  thrown_away: List<SavedGame> = [],
}

pub Bookmark is Json

pub fn Bookmark.new() -> Bookmark { Bookmark {} }

fn Bookmark.game_in(self, choice: Choice) -> SavedGame {
  if choice == @choice {
    return SavedGame { choice, moves: @moves, is_lost: @is_lost }
  }

  game_among(@set_aside, choice)
}

pub fn Bookmark.moves_in(self, choice: Choice) -> List<Move> { @game_in(choice).moves }

// Whether the level's game is marked as lost, and whether the one that was thrown away is. A game
// with no moves is never listed, so it has no mark.
spec fn Bookmark.marks_in(self, choice: Choice) -> (Bool, Bool) {
  (kept, thrown) = (@game_in(choice), game_among(@thrown_away, choice))
  (kept.is_lost and not kept.moves.is_empty(), thrown.is_lost and not thrown.moves.is_empty())
}

// Every game that has been begun, apart from the one in `choice`.
pub fn Bookmark.games_besides(self, choice: Choice) -> List<SavedGame> {
  var games = @set_aside.filter(game => game.choice != choice and game.choice != @choice)
  if choice != @choice and not @moves.is_empty() { games.insert(0, @game_in(@choice)) }

  games
}

// The moves that the level's last Restart threw away. There are none if it can't be taken back.
pub fn Bookmark.thrown_away_in(self, choice: Choice) -> List<Move> {
  game_among(@thrown_away, choice).moves
}

// Playing one level never costs the player a move in another, nor a Restart to take back there.
spec fn Bookmark.differs_only_in(self, choice: Choice, before: Bookmark) -> Bool {
  every other: Choice {
    other == choice
      or (@moves_in(other) == before.moves_in(other)
        and @thrown_away_in(other) == before.thrown_away_in(other)
        and @marks_in(other) == before.marks_in(other))
  }
}

pub fn Bookmark.keep(edit self, choice: Choice, game: Game) {
  claim @choice == choice and @moves_in(choice) == game.moves
  claim @marks_in(choice).0 == (game.is_lost() and not game.moves.is_empty())
  claim @differs_only_in(choice, old self)

  // Of all that a player can do on the board, only a win forgets a Restart.
  claim if game.is_won() {
    @thrown_away_in(choice).is_empty()
  } else {
    @thrown_away_in(choice) == old @thrown_away_in(choice)
      and @marks_in(choice).1 == old @marks_in(choice).1
  }

  @set_game(SavedGame.of(choice, game))
  if game.is_won() { @set_thrown_away(SavedGame { choice }) }
}

// `game` is the one that's given up.
pub fn Bookmark.restart(edit self, choice: Choice, game: Game) {
  claim @differs_only_in(choice, old self)
  claim if game.moves.is_empty() {
    identical(self, old self)
  } else {
    @moves_in(choice).is_empty()
      and @marks_in(choice) == (false, game.is_lost())
      and if game.is_won() {
        @thrown_away_in(choice).is_empty()
      } else {
        @thrown_away_in(choice) == game.moves
      }
  }

  if game.moves.is_empty() { return }
  @set_game(SavedGame { choice })
  @set_thrown_away(if game.is_won() { SavedGame { choice } } else { SavedGame.of(choice, game) })
}

pub fn Bookmark.can_take_back_restart(self, choice: Choice) -> Bool {
  @moves_in(choice).is_empty() and not @thrown_away_in(choice).is_empty()
}

pub fn Bookmark.take_back_restart(edit self, choice: Choice) {
  claim @differs_only_in(choice, old self)

  // It never replaces a move that's on the board, and it works only once.
  claim if old @moves_in(choice).is_empty() and not old @thrown_away_in(choice).is_empty() {
    @moves_in(choice) == old @thrown_away_in(choice)
      and @thrown_away_in(choice).is_empty()
      and @marks_in(choice).0 == old @marks_in(choice).1
  } else {
    identical(self, old self)
  }

  if not @can_take_back_restart(choice) { return }
  @set_game(game_among(@thrown_away, choice))
  @set_thrown_away(SavedGame { choice })
}

// Takes in the game from a link. Returns true if an unfinished game of the player's had to make
// way, which is then kept as a Restart keeps it.
pub fn Bookmark.receive(edit self, choice: Choice, shared: Game) -> Bool {
  spec before = Game(shared.level, moves: old @moves_in(choice))
  claim @choice == choice and @differs_only_in(choice, old self)
  claim if shared.moves.is_empty() and not before.is_won() {
    @moves_in(choice) == before.moves
  } else {
    @moves_in(choice) == shared.moves
  }

  // No link costs the player an unfinished game. Its moves are still on the board, or Undo can take
  // them back. An earlier Restart is forgotten only to make room for that.
  claim if not shared.is_won() {
    if result {
      @thrown_away_in(choice) == before.moves and not @moves_in(choice).starts_with(before.moves)
    } else {
      @thrown_away_in(choice) == old @thrown_away_in(choice)
        and (before.is_won() or @moves_in(choice).starts_with(before.moves))
    }
  }

  own = Game(shared.level, moves: @moves_in(choice))
  if own.is_won() or shared.moves.starts_with(own.moves) {
    @keep(choice, shared)
    return false
  }

  // A link that has no moves just opens the level.
  if shared.moves.is_empty() {
    @keep(choice, own)
    return false
  }

  @restart(choice, own)
  @keep(choice, shared)
  true
}

fn Bookmark.set_game(edit self, game: SavedGame) {
  @set_aside = @games_besides(game.choice)
  @choice = game.choice
  @moves = game.moves
  @is_lost = game.is_lost
}

fn Bookmark.set_thrown_away(edit self, game: SavedGame) {
  @thrown_away = @thrown_away.filter(other => other.choice != game.choice)
  if not game.moves.is_empty() { @thrown_away.insert(0, game) }
}
