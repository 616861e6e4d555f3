// How far the player has got on one level. Only the moves are saved. They're played again through
// the rules, so no saved text can put the circuit in a position that it couldn't reach.
import json { Json }
import ./circuit { Move }
import ./game { Game }
import ./level { Level }

// The marks are only for Levels, which would otherwise have to deal every scramble it might list.
pub data SavedGame { moves: List<Move> = [], is_lost: Bool = false, is_won: Bool = false }
pub SavedGame is Json

fn SavedGame.of(game: Game) -> SavedGame {
  SavedGame { moves: game.moves, is_lost: game.is_lost(), is_won: game.is_won() }
}

// `game` is the one on the board. `kept` is the one that the last Restart or link took off it, for
// Undo to bring back. It has no moves if there's none.
pub data Progress { game: SavedGame = SavedGame {}, kept: SavedGame = SavedGame {} }

pub Progress is Json {
  is_saved = true
  kept as "thrown_away"
}

// The game on the board, played again from its moves.
pub fn Progress.game_on(self, take level: Level) -> Game { Game(level, moves: @game.moves) }

pub fn Progress.set_game(edit self, game: Game) {
  claim @game.moves == game.moves
  claim @game.is_lost == game.is_lost() and @game.is_won == game.is_won()

  // Of all that a player can do on the board, only a win forgets the kept game.
  claim if game.is_won() { @kept.moves.is_empty() } else { @kept == old @kept }

  @game = SavedGame.of(game)
  if game.is_won() { @kept = SavedGame {} }
}

// `game` is the one that's given up.
pub fn Progress.restart(edit self, game: Game) {
  claim if game.moves.is_empty() {
    identical(self, old self)
  } else {
    @game == SavedGame {}
      and if game.is_won() { @kept == SavedGame {} } else { @kept == SavedGame.of(game) }
  }

  if game.moves.is_empty() { return }
  @game = SavedGame {}
  @kept = if game.is_won() { SavedGame {} } else { SavedGame.of(game) }
}

// A level opens with the player's unfinished game. One that's won starts again.
pub fn Progress.open(edit self, level: Level) {
  spec before = Game(level, moves: old @game.moves)
  claim @game == SavedGame.of(if before.is_won() { Game(level) } else { before })
  claim @kept == old @kept

  game = @game_on(level)
  @game = SavedGame.of(if game.is_won() { Game(level) } else { game })
}

// It goes by what's saved, since another tab may have played on.
pub fn Progress.forget_win(edit self, level: Level) {
  claim if Game(level, moves: old @game.moves).is_won() {
    @game == SavedGame {} and @kept == old @kept
  } else {
    identical(self, old self)
  }

  if @game_on(level).is_won() { @game = SavedGame {} }
}

pub fn Progress.can_take_back_restart(self) -> Bool {
  @game.moves.is_empty() and not @kept.moves.is_empty()
}

pub fn Progress.take_back_restart(edit self) {
  // It never replaces a move that's on the board, and it works only once.
  claim if old @game.moves.is_empty() and not old @kept.moves.is_empty() {
    @game == old @kept and @kept.moves.is_empty()
  } else {
    identical(self, old self)
  }

  if @can_take_back_restart() { @game = replace(edit @kept, SavedGame {}) }
}

// The player's unfinished game, if a link's would take its place without carrying it further.
pub fn Progress.game_replaced_by(self, shared: Game) -> Game? {
  spec own = Game(shared.level, moves: @game.moves)
  claim (result is none)
    == (shared.moves.is_empty() or own.is_won() or shared.moves.starts_with(own.moves))
  claim result is none or result == some(own)

  game = @game_on(shared.level)
  is_safe = shared.moves.is_empty() or game.is_won() or shared.moves.starts_with(game.moves)
  if is_safe { none } else { game }
}

// After `replaced`, the player's game is kept as a Restart keeps it.
pub type Receipt = opened | replaced | must_ask

// Takes in the game from a link. `agreed` is what the player was shown, if they have said yes.
pub fn Progress.receive(edit self, shared: Game, agreed: Progress?) -> Receipt {
  spec before = Game(shared.level, moves: old @game.moves)
  spec is_agreed = agreed == some(old self)

  // Unasked, a link leaves every move of an unfinished game on the board, and the kept game as it
  // was.
  claim if not shared.is_won() and not (is_agreed and result == :replaced) {
    (before.is_won() or @game.moves.starts_with(before.moves)) and @kept == old @kept
  }

  claim (result == :opened) == (old @game_replaced_by(shared) is none)
  claim if result == :must_ask {
    not is_agreed and identical(self, old self)
  } else if shared.moves.is_empty() and not before.is_won() {
    @game == SavedGame.of(before)
  } else {
    @game == SavedGame.of(shared)
  }

  claim if result == :replaced and not shared.is_won() { @kept == SavedGame.of(before) }

  if @game_replaced_by(shared) is some(own) {
    if agreed != self { return :must_ask }
    @restart(own)
    @set_game(shared)
    return :replaced
  }

  if shared.moves.is_empty() { @open(shared.level) } else { @set_game(shared) }
  :opened
}
