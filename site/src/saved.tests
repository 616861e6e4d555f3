// A game that's under way is only ever given up by Undo or Restart.
import test_tabs { css, open_tab, wait }
import ./helpers { choose, go_to_level, listed, open_game, open_level, play, press_keys, raised, score, stored, title, undo_all }

with test_tabs

test "a game carries on after a reload, and can still be undone" {
  tab = open_level(2)
  play(tab, "DB")
  tab.reload()
  expect (raised(tab), score(tab)) == ("B", "2 moves, par 3")
  tab.click("Undo")
  tab.reload()
  expect (raised(tab), score(tab)) == ("D", "1 move, par 3")
}

test "a game outlasts a reload, though another tab has opened another level" {
  first = open_level(12)
  play(first, "BACB")
  _ = open_level(2)
  first.reload()
  expect (raised(first), score(first)) == ("B", "4 moves, par 7")
}

test "a tab that was left behind doesn't wipe out the moves made in another" {
  first = open_level(12)
  second = open_game()
  play(first, "BACB")
  second.press("d")
  first.reload()
  expect (raised(first), score(first)) == ("D", "5 moves, par 7")
}

test "a game is still there after a look at another level" {
  tab = open_level(12)
  play(tab, "BACB")
  go_to_level(tab, 2)
  go_to_level(tab, 12)
  expect (raised(tab), score(tab)) == ("B", "4 moves, par 7")
}

test "there's a way back to a scramble that was left unfinished" {
  tab = open_game()
  choose(tab, "New scramble")
  play(tab, if raised(tab) == "A" { "B" } else { "A" })
  (title, before) = (tab.texts(css(".brief h2"))[0], tab.screen())
  go_to_level(tab, 2)
  tab.reload()
  choose(tab, "{title} · 1 move")
  expect tab.screen() == before
}

test "the games to go back to are those that were begun and not won, newest first" {
  tab = open_game()
  for (number, letters) in [(2, "DB"), (3, ""), (1, "AC"), (12, "B"), (8, "C")] {
    go_to_level(tab, number)
    play(tab, letters)
  }

  expect listed(tab) == ["Grand Tour · 1 move", "Three Abreast · 2 moves"]
}

test "a game that was won in a tab that has closed isn't one to go back to" {
  first = open_level(12)
  press_keys(first, "C")
  second = open_tab("/#tour/1/1/AB")
  expect listed(first) == ["First Closure · 1 move"]
  press_keys(second, "C")
  second.close()
  expect listed(first) == []
  first.click("Levels")
  expect first.count(css(".tile:first-child .earned")) == 3
}

test "a game that another tab has won isn't listed, and that tab keeps its card" {
  (first, second) = (open_game(), open_level(2))
  play(first, "AC")
  press_keys(second, "D")
  expect listed(second) == [] and first.is_visible("All together now!")
}

test "a damaged bookmark does no harm" {
  tab = open_game()
  for text in [`{"choice": {"tour": 99}}`, `{"moves": [{"raise": -1, "lower": 7}]}`, "?"] {
    tab.store(:local, "bridge-up.bookmark", text)
    tab.reload()
    expect (raised(tab), score(tab)) == ("B", "0 moves, par 2")
  }
}

test "a bookmark that holds just one game is still read, and its game is kept" {
  tab = open_game()
  bookmark = `{"choice": {"tour": 11}, "moves": [{"raise": 1, "lower": 0}]}`
  tab.store(:local, "bridge-up.bookmark", bookmark)
  tab.reload()
  go_to_level(tab, 2)
  go_to_level(tab, 12)
  expect (raised(tab), score(tab)) == ("B", "1 move, par 7")
}

test "a bookmark that holds no Restarts is still read, with all of its games" {
  tab = open_game()
  scramble = `{"choice": {"scramble": 65535}, "moves": [{"raise": 2, "lower": 0}]}`
  bookmark = "\{\"choice\": \{\"tour\": 11}, \"moves\": [], \"set_aside\": [{scramble}]}"
  tab.store(:local, "bridge-up.bookmark", bookmark)
  tab.reload()
  expect score(tab) == "0 moves, par 7" and tab.is_disabled("Undo")
  choose(tab, "Scramble 65535 · 1 move")
  expect (raised(tab), score(tab)) == ("C", "1 move, par 5")
}

// The last build that saved a bookmark wrote this one.
const last_bookmark = `{"choice":{"tour":1},"moves":[{"raise":3,"lower":2}],`
  + `"is_lost":false,"set_aside":[{"choice":{"tide_tour":1},"moves":[{"raise":1,"lower":0},`
  + `{"raise":3,"lower":1},{"raise":1,"lower":3}],"is_lost":true},{"choice":{"tour":11},`
  + `"moves":[{"raise":2,"lower":0},{"raise":3,"lower":2}],"is_lost":false}],`
  + `"thrown_away":[{"choice":{"tour":11},"moves":[{"raise":3,"lower":0},{"raise":2,"lower":3},`
  + `{"raise":1,"lower":2}],"is_lost":false}]}`

test "a bookmark's games and Restarts still open, and don't come back once they're undone" {
  tab = open_game()
  tab.store(:local, "bridge-up.bookmark", last_bookmark)
  tab.reload()
  expect (title(tab), score(tab)) == ("Three Abreast", "1 move, par 3")
  press_keys(tab, "B")
  go_to_level(tab, 1)
  expect listed(tab)
    == ["Three Abreast · 2 moves", "Two Tides · 3 moves · lost", "Grand Tour · 2 moves"]
  choose(tab, "Grand Tour · 2 moves")
  expect undo_all(tab) == "2D 1C 0A 3B 2C 1D 0A"
  tab.reload()
  expect title(tab) == "Grand Tour" and undo_all(tab) == "0A"
  expect tab.stored(:local, "bridge-up.bookmark") == last_bookmark
}

test "damage to one level's saved game does no harm to another's" {
  tab = open_level(12)
  press_keys(tab, "BA")
  go_to_level(tab, 1)
  for text in [`{"game": {"moves": [{"raise": -1, "lower": 7}]}}`, `{"game": 7}`, "?"] {
    for name in ["tour/1", "tour/99", "tour"] { tab.store(:local, "bridge-up.level/{name}", text) }
    tab.reload()
    expect (raised(tab), score(tab)) == ("B", "0 moves, par 2")
  }

  go_to_level(tab, 12)
  expect undo_all(tab) == "2A 1B 0A"
}

test "a level with no game and no Restart takes no room" {
  tab = open_game()
  press_keys(tab, "CRAC")
  go_to_level(tab, 2)
  press_keys(tab, "DU")
  expect stored(tab).keys() == ["bridge-up.recent", "bridge-up.records"]
}

test "the page says when a game isn't saved, until there's room for it" {
  warning = "Your changes couldn't be saved on this device."
  tab = open_level(12)
  tab.set_storage_full(true)
  press_keys(tab, "BA")
  go_to_level(tab, 2)
  tab.click("Try again")
  expect tab.is_visible(warning)
  tab.set_storage_full(false)
  if each(true, false) { tab.click("Try again") } else { press_keys(tab, "D") }
  wait(1s)
  expect not tab.is_visible(warning)
  tab.reload()
  go_to_level(tab, 12)
  expect undo_all(tab) == "2A 1B 0A"
}

const one_move = `{"game": {"moves": [{"raise": 1, "lower": 0}]}}`

test "a game that couldn't be saved is never saved later over another tab's" {
  tab = open_level(12)
  tab.set_storage_full(true)
  press_keys(tab, "CD")
  go_to_level(tab, 2)
  tab.set_storage_full(false)
  tab.store(:local, "bridge-up.level/tour/12", one_move, is_heard: false)
  press_keys(tab, "D")
  go_to_level(tab, 12)
  expect undo_all(tab) == "1B 0A"
}

test "a game goes on when there's no room to save it" {
  tab = open_level(12)
  play(tab, "B")
  tab.set_storage_full(true)
  play(tab, "AC")
  tab.hide()
  tab.show()
  expect score(tab) == "3 moves, par 7"
  tab.click("Undo")
  expect score(tab) == "2 moves, par 7"
  tab.set_storage_full(false)
  play(tab, "D")
  tab.reload()
  expect (raised(tab), score(tab)) == ("D", "3 moves, par 7")
}

test "a level that has been won can be played again when there's no room to save" {
  tab = open_game()
  play(tab, "AC")
  tab.set_storage_full(true)
  go_to_level(tab, 1)
  expect score(tab) == "0 moves, par 2"
}

test "a tab that slept through another's moves catches up when it's shown" {
  tab = open_level(12)
  tab.hide()
  bookmark = `{"choice": {"tour": 11}, "moves": [{"raise": 1, "lower": 0}]}`
  (key, text) = each(("bridge-up.level/tour/12", one_move), ("bridge-up.bookmark", bookmark))
  tab.store(:local, key, text, is_heard: false)
  tab.show()
  expect (raised(tab), score(tab)) == ("B", "1 move, par 7")
}
