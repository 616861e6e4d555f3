// What earlier builds saved, all under one key, still opens.
import test_tabs { css }
import ./helpers {
  choose, go_to_level, listed, open_game, press_keys, raised, score, title, undo_all,
}

with test_tabs

// No link names a daily from before 2027, but a bookmark can.
test "the page opens on a bookmark's level, of any kind" {
  (choice, name) = each(
    (`{"tour": 1}`, "Three Abreast"),
    (`{"daily": "2026-12-31"}`, "Daily, 2026-12-31"),
    (`{"scramble": 7}`, "Scramble 7"),
    (`{"tide_tour": 5}`, "Crosscurrents"),
    (`{"tide_scramble": 3}`, "Tide scramble 3"),
  )

  tab = open_game()
  tab.store(:local, "bridge-up.bookmark", "\{\"choice\": {choice}}")
  tab.reload()
  expect title(tab) == name
}

test "a bookmark that holds just one game is still read, and its game is kept" {
  tab = open_game()
  bookmark = `{"choice": {"tour": 11}, "moves": [{"raise": 1, "lower": 0}]}`
  tab.store(:local, "bridge-up.bookmark", bookmark)
  tab.reload()
  go_to_level(tab, 2)
  go_to_level(tab, 12)
  expect (raised(tab), score(tab)) == ("B", "1 move, par 7")
}

test "a bookmark that holds no Restarts is still read, with all of its games" {
  tab = open_game()
  scramble = `{"choice": {"scramble": 65535}, "moves": [{"raise": 2, "lower": 0}]}`
  bookmark = "\{\"choice\": \{\"tour\": 11}, \"moves\": [], \"set_aside\": [{scramble}]}"
  tab.store(:local, "bridge-up.bookmark", bookmark)
  tab.reload()
  expect score(tab) == "0 moves, par 7" and tab.is_disabled("Undo")
  choose(tab, "Scramble 65535 · 1 move")
  expect (raised(tab), score(tab)) == ("C", "1 move, par 5")
}

// The last build that saved a bookmark wrote this one.
const last_bookmark = `{"choice":{"tour":1},"moves":[{"raise":3,"lower":2}],`
  + `"is_lost":false,"set_aside":[{"choice":{"tide_tour":1},"moves":[{"raise":1,"lower":0},`
  + `{"raise":3,"lower":1},{"raise":1,"lower":3}],"is_lost":true},{"choice":{"tour":11},`
  + `"moves":[{"raise":2,"lower":0},{"raise":3,"lower":2}],"is_lost":false}],`
  + `"thrown_away":[{"choice":{"tour":11},"moves":[{"raise":3,"lower":0},{"raise":2,"lower":3},`
  + `{"raise":1,"lower":2}],"is_lost":false}]}`

test "a bookmark's games and Restarts still open, and don't come back once they're undone" {
  tab = open_game()
  tab.store(:local, "bridge-up.bookmark", last_bookmark)
  tab.reload()
  expect (title(tab), score(tab)) == ("Three Abreast", "1 move, par 3")
  press_keys(tab, "B")
  go_to_level(tab, 1)
  expect listed(tab)
    == ["Three Abreast · 2 moves", "Two Tides · 3 moves · lost", "Grand Tour · 2 moves"]
  choose(tab, "Grand Tour · 2 moves")
  expect undo_all(tab) == "2D 1C 0A 3B 2C 1D 0A"
  tab.reload()
  expect title(tab) == "Grand Tour" and undo_all(tab) == "0A"
  expect tab.stored(:local, "bridge-up.bookmark") == last_bookmark
}

test "a damaged bookmark does no harm" {
  tab = open_game()
  for text in [`{"choice": {"tour": 99}}`, `{"moves": [{"raise": -1, "lower": 7}]}`, "?"] {
    tab.store(:local, "bridge-up.bookmark", text)
    tab.reload()
    expect (raised(tab), score(tab)) == ("B", "0 moves, par 2")
  }
}
