// Earlier builds saved every level's game in one value. It's still read, and is never written.
import json { Json }
import ./choice { Choice }
import ./circuit { Move }
import ./progress { Progress, SavedGame }
import ./records { Records }

data BookmarkedGame { choice: Choice, moves: List<Move> = [], is_lost: Bool = false }
BookmarkedGame is Json

// It has no moves if there's none for that level.
fn game_among(games: [BookmarkedGame], choice: Choice) -> SavedGame {
  game = games.first_where(it => it.choice == choice) else return SavedGame {}
  SavedGame { moves: game.moves, is_lost: game.is_lost }
}

// `moves` and `is_lost` are the last level's, and `set_aside` has the other games, newest first.
// `thrown_away` has the game that each level's last Restart gave up, while it can come back.
pub type Bookmark {
  pub readonly choice: Choice = :tour(0),
  moves: List<Move> = [],
  is_lost: Bool = false,
  set_aside: List<BookmarkedGame> = [],
  thrown_away: List<BookmarkedGame> = [],
}

pub Bookmark is Json

pub fn Bookmark.new() -> Bookmark { Bookmark {} }

pub fn Bookmark.progress_in(self, choice: Choice) -> Progress {
  game = if choice == @choice {
    SavedGame { moves: @moves, is_lost: @is_lost }
  } else {
    game_among(@set_aside, choice)
  }

  Progress { game, kept: game_among(@thrown_away, choice) }
}

// It marks no wins, so the game is played again. But a scramble takes a while to deal, and one that
// has no score can't have been won.
pub fn Bookmark.is_won_in(self, choice: Choice, records: Records) -> Bool {
  may_be_won = choice is :tour(_) | :tide_tour(_) or records.best.has(choice.title())
  may_be_won and @progress_in(choice).game_on(choice.level()).is_won()
}

// The levels that it may have a game in, newest first.
pub fn Bookmark.choices(self) -> List<Choice> { [@choice] + @set_aside.map(game => game.choice) }
