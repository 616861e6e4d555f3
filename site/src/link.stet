// What a link to a game holds, after its #. In tour/12/3/BAABCA that's the level, the number of
// moves, and the bridges that each move raised and lowered. The number shows if it was cut short.
import time
import ./choice { Choice }
import ./circuit { Move }
import ./game { Game }
import ./levels { TourIndex }
import ./lookup { first_daily }
import ./tide_levels { TideIndex }

pub data Link { choice: Choice, moves: List<Move> = [] }

// What a player has to be told about a link that they've opened.
pub type Notice = not_a_game | own_game_kept

// A won game gives no moves away.
pub fn Link.to(choice: Choice, game: Game) -> Link {
  claim result.choice == choice
  claim if game.is_won() { result.moves.is_empty() } else { result.moves == game.moves }

  if game.is_won() { Link { choice } } else { Link { choice, moves: game.moves } }
}

// The latest daily that anyone can have been dealt. The first midnight is 14 hours ahead of UTC.
pub fn last_daily_at(now: Moment) -> time.Date { time.date(now + 14h) }

// The game that the link opens, if it's a game at all.
pub fn Link.game(self, last_daily: time.Date) -> Game? {
  if not is_dealt(@choice, last_daily) { return none }
  game = Game(@choice.level(), moves: @moves)
  if game.moves.size < @moves.size or game.is_won() { none } else { game }
}

fn is_dealt(choice: Choice, last_daily: time.Date) -> Bool {
  match choice {
    :tour(_) | :tide_tour(_) => true
    :daily(date) => first_daily <= date <= last_daily
    :scramble(number) | :tide_scramble(number) => number >= 1
  }
}

pub fn Link.fragment(self) -> Text {
  level = name_of(@choice)
  if @moves.is_empty() { "{level}/0" } else { "{level}/{@moves.size}/{letters_of(@moves)}" }
}

pub fn Link.parse(fragment: Str) -> Link? {
  (kind, some(after_kind)) = fragment.cut('/') else return none
  (which, some(after_level)) = after_kind.cut('/') else return none
  (count, letters) = after_level.cut('/')
  moves = try moves_from(letters else "")
  if count.parse_digits(10) != moves.size { return none }
  Link { choice: try choice_named(kind, which), moves }
}

// A tour's levels are numbered from 1, as they are on the page.
fn name_of(choice: Choice) -> Text {
  match choice {
    :tour(index) => "tour/{index + 1}"
    :daily(date) => "daily/{date}"
    :scramble(number) => "scramble/{number}"
    :tide_tour(index) => "tide-tour/{index + 1}"
    :tide_scramble(number) => "tide-scramble/{number}"
  }
}

fn choice_named(kind: Str, which: Str) -> Choice? {
  if kind == "daily" { return :daily(try time.Date.parse(which)) }
  number = try which.parse_digits(10)
  match kind {
    "tour" => :tour(try TourIndex.of(number - 1))
    "scramble" => :scramble(try u16.of(number))
    "tide-tour" => :tide_tour(try TideIndex.of(number - 1))
    "tide-scramble" => :tide_scramble(try u16.of(number))
    else => none
  }
}

fn letters_of(moves: [Move]) -> Text {
  var letters = ""
  for move in moves {
    letters.push(u8(Int('A') + move.raise))
    letters.push(u8(Int('A') + move.lower))
  }

  letters
}

// Whether a letter is one of the level's bridges is left to the rules.
fn moves_from(letters: [u8]) -> List<Move>? {
  if letters.size % 2 != 0 { return none }
  List.filled_by(letters.size / 2, at => {
    Move { raise: Int(letters[2 * at]) - Int('A'), lower: Int(letters[2 * at + 1]) - Int('A') }
  })
}
