// What a link to a game holds, after its #. In tour/12/3/BAABCA that's the level, the number of
// moves, and the bridges that each move raised and lowered. The number shows if it was cut short.
import time
import ./choice { Choice }
import ./circuit { Move }
import ./game { Game }
import ./goal { played, wins }
import ./layout { set_out }
import ./lookup { first_daily }

pub data Link { choice: Choice, moves: List<Move> = [] }

// A won game gives no moves away.
pub fn Link.to(choice: Choice, game: Game) -> Link {
  claim result.choice == choice
  claim if game.is_won() { result.moves.is_empty() } else { result.moves == game.moves }

  if game.is_won() { Link { choice } } else { Link { choice, moves: game.moves } }
}

// The latest daily that anyone can have been dealt. The first midnight is 14 hours ahead of UTC.
pub fn last_daily_at(now: Moment) -> time.Date { time.date(now + 14h) }

// The game that the link opens, if it's a game at all.
pub fn Link.game(self, last_daily: time.Date) -> Game? {
  claim if result is some(game) {
    game.level == @choice.level() and game.moves == @moves and not game.is_won()
  }

  claim (result is not none)
    == (is_dealt(@choice, last_daily)
      and played(set_out(@choice.level().legs), @moves) is not none
      and not wins(set_out(@choice.level().legs), @moves))

  if not is_dealt(@choice, last_daily) { return none }
  game = Game(@choice.level(), moves: @moves)
  if game.moves.size < @moves.size or game.is_won() { none } else { game }
}

fn is_dealt(choice: Choice, last_daily: time.Date) -> Bool {
  match choice {
    :tour(_) | :tide_tour(_) => true
    :daily(date) => first_daily <= date <= last_daily
    :scramble(number) | :tide_scramble(number) => number >= 1
  }
}

pub fn Link.fragment(self) -> Text {
  (kind, which) = @choice.name()
  start = "{kind}/{which}/{@moves.size}"
  if @moves.is_empty() { start } else { "{start}/{letters_of(@moves)}" }
}

pub fn Link.parse(fragment: Str) -> Link? {
  (kind, some(after_kind)) = fragment.cut('/') else return none
  (which, some(after_level)) = after_kind.cut('/') else return none
  (count, letters) = after_level.cut('/')
  moves = try moves_from(letters else "")
  if count.parse_digits(10) != moves.size { return none }
  Link { choice: try Choice.named(kind, which), moves }
}

// A link reads back as it was written.
pub proof fn reads_back(link: Link) {
  claim if link.fragment() returns fragment { Link.parse(fragment) == some(link) }

  if link.fragment() returns fragment {
    (kind, which) = link.choice.name()
    (count, letters) = ("{link.moves.size}", letters_of(link.moves))
    tail = if link.moves.is_empty() { count.bytes } else { count.bytes + ['/'] + letters.bytes }
    prove fragment.bytes == kind.bytes + ['/'] + (which.bytes + ['/'] + tail)
    proof number_reads_back(link.moves.size, 0)
  }
}

// From one player to the other: an unfinished game, lost or not, opens as the very same game.
pub proof fn arrives_whole(choice: Choice, game: Game, last_daily: time.Date) {
  require choice.level() returns _ and game.level == choice.level()
  require is_dealt(choice, last_daily) and not game.is_won()
  claim if Link.to(choice, game).fragment() returns fragment {
    Link.parse(fragment) is some(link)
      and link.choice == choice
      and if link.game(last_daily) returns opened { opened == some(game) }
  }

  reads_back(Link.to(choice, game))
}

spec fn spells(letters: [u8], moves: [Move]) -> Bool {
  letters.size == 2 * moves.size and every at, move in moves {
    letters[2 * at] == Int('A') + move.raise and letters[2 * at + 1] == Int('A') + move.lower
  }
}

fn letters_of(moves: [Move]) -> Text {
  claim spells(result, moves)

  var letters = ""
  for move in moves {
    letters.push(u8(Int('A') + move.raise))
    letters.push(u8(Int('A') + move.lower))
  }

  letters
}

// Whether a letter is one of the level's bridges is left to the rules.
fn moves_from(letters: [u8]) -> List<Move>? {
  if letters.size % 2 != 0 { return none }
  List.filled_by(letters.size / 2, at => {
    Move { raise: Int(letters[2 * at]) - Int('A'), lower: Int(letters[2 * at + 1]) - Int('A') }
  })
}
