// A game outlasts a reload, a visit to another level, damage to another's key and a lack of room.
import test_tabs { css, open_blank_tab, wait }
import ./helpers {
  go_to_level, open_game, open_level, open_link, play, position, press_keys, raised, score, stored,
  undo_all,
}

with test_tabs

test "a game carries on after a reload, and can still be undone" {
  tab = open_level(2)
  play(tab, "DB")
  tab.reload()
  expect (raised(tab), score(tab)) == ("B", "2 moves, par 3")
  tab.click("Undo")
  tab.reload()
  expect (raised(tab), score(tab)) == ("D", "1 move, par 3")
}

test "a game outlasts a reload, though another tab has opened another level" {
  first = open_level(12)
  play(first, "BACB")
  _ = open_level(2)
  first.reload()
  expect (raised(first), score(first)) == ("B", "4 moves, par 7")
}

test "a tab that was left behind doesn't wipe out the moves made in another" {
  first = open_level(12)
  second = open_game()
  play(first, "BACB")
  second.press("d")
  first.reload()
  expect (raised(first), score(first)) == ("D", "5 moves, par 7")
}

test "a game is still there after a look at another level" {
  tab = open_level(12)
  play(tab, "BACB")
  go_to_level(tab, 2)
  go_to_level(tab, 12)
  expect (raised(tab), score(tab)) == ("B", "4 moves, par 7")
}

// Players' browsers hold texts like these, so they're written out in full.
const saved_texts: List<(Text, Text)> = [
  (
    "bridge-up.level/tide-tour/2",
    `{"game":{"moves":[{"raise":1,"lower":0}],"is_lost":false,"is_won":false},`
      + `"thrown_away":{"moves":[{"raise":1,"lower":0},{"raise":3,"lower":1},`
      + `{"raise":1,"lower":3}],"is_lost":true,"is_won":false}}`,
  ),
  ("bridge-up.recent", `[{"tide_tour":1},{"tour":0}]`),
  ("bridge-up.records", `{"best":{"First Closure":2}}`),
]

test "games and scores are saved just as they always were" {
  tab = open_game()
  press_keys(tab, "AC")
  tab.visit("/#tide-tour/2/0")
  press_keys(tab, "BDBRB")
  for (key, text) in saved_texts { expect tab.stored(:local, key) == text }
}

test "games and scores are read just as they always were" {
  tab = open_blank_tab()
  for (key, text) in saved_texts { tab.store(:local, key, text) }

  tab.visit("/")
  expect position(tab) == "Two Tides: 1 move, par 5, B up"
  press_keys(tab, "UU")
  expect score(tab) == "3 moves, par 5"
  expect tab.texts(css(".loss p")) == ["The barge at C turned back. The game is lost."]
  tab.click("Levels")
  expect tab.texts(css(".tile small"))[0] == "par 2, best 2"
}

test "each kind of level has the key that it always had" {
  name = each("tour/12", "daily/2027-01-31", "scramble/7", "tide-tour/2", "tide-scramble/7")
  tab = open_link("/#{name}/0")
  press_keys(tab, tab.texts(css(".bridge:not(.up)"))[0])
  expect stored(tab).keys() == ["bridge-up.level/{name}", "bridge-up.recent"]
}

test "damage to one level's saved game does no harm to another's" {
  tab = open_level(12)
  press_keys(tab, "BA")
  go_to_level(tab, 1)
  for text in [`{"game": {"moves": [{"raise": -1, "lower": 7}]}}`, `{"game": 7}`, "?"] {
    for name in ["tour/1", "tour/99", "tour"] { tab.store(:local, "bridge-up.level/{name}", text) }
    tab.reload()
    expect (raised(tab), score(tab)) == ("B", "0 moves, par 2")
  }

  go_to_level(tab, 12)
  expect undo_all(tab) == "2A 1B 0A"
}

test "a level with no game and no Restart takes no room" {
  tab = open_game()
  press_keys(tab, "CRAC")
  go_to_level(tab, 2)
  press_keys(tab, "DU")
  expect stored(tab).keys() == ["bridge-up.recent", "bridge-up.records"]
}

test "the page says when a game isn't saved, until there's room for it" {
  warning = "Your changes couldn't be saved on this device."
  tab = open_level(12)
  tab.set_storage_full(true)
  press_keys(tab, "BA")
  go_to_level(tab, 2)
  tab.click("Try again")
  expect tab.is_visible(warning)
  tab.set_storage_full(false)
  if each(true, false) { tab.click("Try again") } else { press_keys(tab, "D") }
  wait(1s)
  expect not tab.is_visible(warning)
  tab.reload()
  go_to_level(tab, 12)
  expect undo_all(tab) == "2A 1B 0A"
}

const one_move = `{"game": {"moves": [{"raise": 1, "lower": 0}]}}`

test "a game that couldn't be saved is never saved later over another tab's" {
  tab = open_level(12)
  tab.set_storage_full(true)
  press_keys(tab, "CD")
  go_to_level(tab, 2)
  tab.set_storage_full(false)
  tab.store(:local, "bridge-up.level/tour/12", one_move, is_heard: false)
  press_keys(tab, "D")
  go_to_level(tab, 12)
  expect undo_all(tab) == "1B 0A"
}

test "a game goes on when there's no room to save it" {
  tab = open_level(12)
  play(tab, "B")
  tab.set_storage_full(true)
  play(tab, "AC")
  tab.hide()
  tab.show()
  expect score(tab) == "3 moves, par 7"
  tab.click("Undo")
  expect score(tab) == "2 moves, par 7"
  tab.set_storage_full(false)
  play(tab, "D")
  tab.reload()
  expect (raised(tab), score(tab)) == ("D", "3 moves, par 7")
}

test "a level that has been won can be played again when there's no room to save" {
  tab = open_game()
  play(tab, "AC")
  tab.set_storage_full(true)
  go_to_level(tab, 1)
  expect score(tab) == "0 moves, par 2"
}

test "a tab that slept through another's moves catches up when it's shown" {
  tab = open_level(12)
  tab.hide()
  in_bookmark = `{"choice": {"tour": 11}, "moves": [{"raise": 1, "lower": 0}]}`
  (key, text) = each(("bridge-up.level/tour/12", one_move), ("bridge-up.bookmark", in_bookmark))
  tab.store(:local, key, text, is_heard: false)
  tab.show()
  expect (raised(tab), score(tab)) == ("B", "1 move, par 7")
}
