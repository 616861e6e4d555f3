// The games to go back to, in Levels. A game is one of them until the move that wins it.
import json
import test_tabs { BrowserTab, css, open_tab }
import time
import ./choice { Choice }
import ./circuit { Move }
import ./helpers {
  choose, go_to_level, listed, open_game, open_level, play, press_keys, raised, score, two_tides,
}
import ./layout
import ./link { Link }
import ./solver
import ./words { bridge_letter }

with test_tabs

test "there's a way back to a scramble that was left unfinished" {
  tab = open_game()
  choose(tab, "New scramble")
  play(tab, if raised(tab) == "A" { "B" } else { "A" })
  (title, before) = (tab.texts(css(".brief h2"))[0], tab.screen())
  go_to_level(tab, 2)
  tab.reload()
  choose(tab, "{title} · 1 move")
  expect tab.screen() == before
}

test "the games to go back to are those that were begun and not won, newest first" {
  tab = open_game()
  for (number, letters) in [(2, "DB"), (3, ""), (1, "AC"), (12, "B"), (8, "C")] {
    go_to_level(tab, number)
    play(tab, letters)
  }

  expect listed(tab) == ["Grand Tour · 1 move", "Three Abreast · 2 moves"]
}

test "to open a game makes it the newest, and damage to that order loses no game" {
  tab = open_game()
  for (number, keys) in [(12, "B"), (2, "D"), (8, "C"), (12, ""), (1, "")] {
    go_to_level(tab, number)
    press_keys(tab, keys)
  }

  games: List<Text> = ["Grand Tour · 1 move", "Market Day · 1 move", "Three Abreast · 1 move"]
  expect listed(tab) == games
  tab.store(:local, "bridge-up.recent", "?")
  tab.reload()
  expect listed(tab).sorted() == games
}

test "a game that was won in a tab that has closed isn't one to go back to" {
  first = open_level(12)
  press_keys(first, "C")
  second = open_tab("/#tour/1/1/AB")
  expect listed(first) == ["First Closure · 1 move"]
  press_keys(second, "C")
  second.close()
  expect listed(first) == []
  first.click("Levels")
  expect first.count(css(".tile:first-child .earned")) == 3
}

test "a game that another tab has won isn't listed, and that tab keeps its card" {
  (first, second) = (open_game(), open_level(2))
  play(first, "AC")
  press_keys(second, "D")
  expect listed(second) == [] and first.is_visible("All together now!")
}

test "a game is marked as lost for just as long as it is" {
  tab = open_level(two_tides)
  for (keys, label) in [
    ("BDBRB", "Two Tides · 1 move"),
    ("UU", "Two Tides · 3 moves · lost"),
    ("U", "Two Tides · 2 moves"),
  ] {
    press_keys(tab, keys)
    go_to_level(tab, 1)
    expect listed(tab) == [label]
    choose(tab, label)
  }
}

test "a lost game that a link replaced comes back with its mark" {
  tab = open_level(two_tides)
  press_keys(tab, "BDB")
  tab.visit("/#tide-tour/2/1/CA")
  tab.click("Open the link")
  go_to_level(tab, 1)
  expect listed(tab) == ["Two Tides · 1 move"]
  choose(tab, "Two Tides · 1 move")
  press_keys(tab, "UU")
  expect score(tab) == "3 moves, par 5" and tab.is_visible("You missed the tide")
  go_to_level(tab, 1)
  expect listed(tab) == ["Two Tides · 3 moves · lost"]
}

const choices: List<Choice> = [
  :tour(11),
  :tide_tour(1),
  :daily(time.Date.parse("2027-01-01") else panic("that's a date")),
  :scramble(7),
  :tide_scramble(7),
]

fn winning_moves(choice: Choice) -> List<Move> {
  level = choice.level()
  solver.shortest_win(layout.set_out(level.legs), level.par) else panic("par can be made")
}

test "a game that's played in another tab is listed exactly while it's unfinished" {
  set_time_limit(120s)
  choice = choices[each(0..choices.size)]
  moves = winning_moves(choice)
  (all_but_one, last) = (moves[..moves.size - 1], moves[moves.size - 1])
  unfinished = ["{choice.title()} · {all_but_one.size} moves"]

  watcher = open_level(2)
  player = open_tab("/#{Link { choice, moves: all_but_one }.fragment()}")
  player.set_frame_rate(4)
  expect listed(watcher) == unfinished
  press_keys(player, "{bridge_letter(last.lower)}{bridge_letter(last.raise)}")
  expect listed(watcher) == []
  press_keys(player, "U")
  expect listed(watcher) == unfinished
}

test "a game in an earlier build's bookmark is listed exactly if it's unfinished" {
  set_time_limit(120s)
  tab = open_level(2)
  for choice in choices {
    moves = winning_moves(choice)
    tab.store(:local, "bridge-up.records", "\{\"best\": \{\"{choice.title()}\": {moves.size}}}")
    for count in [moves.size - 1, moves.size] {
      game = "\{\"choice\": {json.encode(choice)}, \"moves\": {json.encode(moves[..count].list())}}"
      for bookmark in [copy game, "\{\"set_aside\": [{game}]}"] {
        tab.store(:local, "bridge-up.bookmark", bookmark)
        expect listed(tab).join("")
          == if count < moves.size { "{choice.title()} · {count} moves" } else { "" }
      }
    }
  }
}
