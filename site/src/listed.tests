// On every kind of level, a game is one to go back to until the move that wins it, and no longer.
import json
import test_tabs { BrowserTab, css, open_tab }
import time
import ./choice { Choice }
import ./circuit { Move }
import ./helpers { go_to_level, listed, open_game, open_level, press_keys }
import ./layout
import ./link { Link }
import ./solver
import ./words { bridge_letter }

with test_tabs

const choices: List<Choice> = [
  :tour(11),
  :tide_tour(1),
  :daily(time.Date.parse("2027-01-01") else panic("that's a date")),
  :scramble(7),
  :tide_scramble(7),
]

fn winning_moves(choice: Choice) -> List<Move> {
  level = choice.level()
  solver.shortest_win(layout.set_out(level.legs), level.par) else panic("par can be made")
}

test "a game that's played in another tab is listed exactly while it's unfinished" {
  set_time_limit(120s)
  choice = choices[each(0..choices.size)]
  moves = winning_moves(choice)
  (all_but_one, last) = (moves[..moves.size - 1], moves[moves.size - 1])
  unfinished = ["{choice.title()} · {all_but_one.size} moves"]

  watcher = open_level(2)
  player = open_tab("/#{Link { choice, moves: all_but_one }.fragment()}")
  player.set_frame_rate(4)
  expect listed(watcher) == unfinished
  press_keys(player, "{bridge_letter(last.lower)}{bridge_letter(last.raise)}")
  expect listed(watcher) == []
  press_keys(player, "U")
  expect listed(watcher) == unfinished
}

test "a game in an earlier build's bookmark is listed exactly if it's unfinished" {
  set_time_limit(120s)
  tab = open_level(2)
  for choice in choices {
    moves = winning_moves(choice)
    tab.store(:local, "bridge-up.records", "\{\"best\": \{\"{choice.title()}\": {moves.size}}}")
    for count in [moves.size - 1, moves.size] {
      game = "\{\"choice\": {json.encode(choice)}, \"moves\": {json.encode(moves[..count].list())}}"
      for bookmark in [copy game, "\{\"set_aside\": [{game}]}"] {
        tab.store(:local, "bridge-up.bookmark", bookmark)
        expect listed(tab).join("")
          == if count < moves.size { "{choice.title()} · {count} moves" } else { "" }
      }
    }
  }
}
