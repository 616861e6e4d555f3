// How the page names things.
import ./bridge { Bridge }
import ./choice { Choice }
import ./game { Game }
import ./hints { Hint }
import ./lookup { Refusal, first_daily }
import ./tide_levels
import ./tour_levels

pub fn bridge_letter(at: Int) -> Str { "ABCDE"[at..at + 1] }

pub fn about_level(choice: Choice, best: Int?) -> Text {
  var parts = List<Text>()
  if choice is :tour(index) { parts.push("{index + 1} of {tour_levels.tour.size}") }
  if choice is :tide_tour(index) { parts.push("{index + 1} of {tide_levels.tour.size}") }
  if best is some(moves) { parts.push("best {moves}") }
  parts.join(" · ")
}

pub fn about_bridge(bridge: Bridge, is_coming_down: Bool) -> Text {
  lanes = "{bridge.lanes.queues.size.with_noun("lane", "lanes")} of {bridge.lanes.length}"
  state: Text = if is_coming_down {
    "Up, comes down next, {lanes}"
  } else if bridge.is_up {
    "Stays up, {lanes}"
  } else {
    lanes
  }

  match bridge.barge {
    :coming(moves) => "{state} · barge {moves.with_noun("move", "moves")} away"
    :waiting => "{state} · barge waiting"
    :tide_coming(moves, wait) => {
      "{state} · tide barge {moves.with_noun("move", "moves")} away, "
        + "will wait {wait.with_noun("move", "moves")}"
    }
    :tide_waiting(1) => "{state} · tide barge, last chance"
    :tide_waiting(wait) => "{state} · tide barge leaves in {wait} moves"
    :turned_back => "{state} · tide barge turned back"
    :absent | :passed => state
  }
}

// `missed` has the bridges whose barges turned back.
pub fn about_loss(missed: [Int]) -> Text {
  letters = missed.map(at => bridge_letter(at))
  last = letters.last() else panic("a lost game has missed a barge")
  if letters.size == 1 { return "The barge at {last} turned back." }
  "The barges at {letters[..letters.size - 1].join(", ")} and {last} turned back."
}

expect about_loss([0, 2, 4]) == "The barges at A, C and E turned back."

pub fn about_refusal(refusal: Refusal) -> Text {
  accepted =
    "Type a number from 1 to 65535, or a date from {first_daily} up to today, as YYYY-MM-DD. "
      + "For a tide scramble, put T directly before its number, as in T7."
  match refusal {
    :not_accepted => accepted
    :not_out_yet => "That daily isn't out yet. {accepted}"
  }
}

// The line that goes before a link to the game.
pub fn invitation(game: Game) -> Text {
  (title, par) = (game.level.title, game.level.par)
  moves = game.moves.size.with_noun("move", "moves")
  if game.is_won() {
    "{title}: won in {moves} (par {par}). Can you match it?"
  } else if game.moves.is_empty() {
    "{title}: par {par}. Can you make it?"
  } else {
    "{title}: {moves} in. Can you finish it?"
  }
}

pub fn about_hint(hint: Hint, is_lost: Bool) -> Text {
  match hint {
    :play(move, moves_left) => {
      "Raise {bridge_letter(move.raise)} as {bridge_letter(move.lower)} comes down. "
        + "You can win in {moves_left.with_noun("more move", "more moves")}."
    }
    :undo(moves) => {
      reason = if is_lost { "This game is lost." } else { "There's no quick way from here." }
      "{reason} Undo {moves.with_noun("move", "moves")} to get back on par."
    }
  }
}
