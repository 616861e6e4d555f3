// A game that's under way is only ever given up by Undo or Restart.
import test_tabs { css }
import ./helpers { go_to_level, open_game, open_level, play, raised, score }

with test_tabs

test "a game outlasts a reload, though another tab has opened another level" {
  first = open_level(12)
  play(first, "BACB")
  _ = open_level(2)
  first.reload()
  expect (raised(first), score(first)) == ("B", "4 moves, par 7")
}

test "a tab that was left behind doesn't wipe out the moves made in another" {
  first = open_level(12)
  second = open_game()
  play(first, "BACB")
  second.press("d")
  first.reload()
  expect (raised(first), score(first)) == ("D", "5 moves, par 7")
}

test "a game is still there after a look at another level" {
  tab = open_level(12)
  play(tab, "BACB")
  go_to_level(tab, 2)
  go_to_level(tab, 12)
  expect (raised(tab), score(tab)) == ("B", "4 moves, par 7")
}

test "there's a way back to a scramble that was left unfinished" {
  tab = open_game()
  tab.click("Levels")
  tab.click("New scramble")
  play(tab, if raised(tab) == "A" { "B" } else { "A" })
  (title, before) = (tab.texts(css(".brief h2"))[0], tab.screen())
  go_to_level(tab, 2)
  tab.reload()
  tab.click("Levels")
  tab.click("{title} · 1 move")
  expect tab.screen() == before
}

test "the games to go back to are those that were begun and not won, newest first" {
  tab = open_game()
  for (number, letters) in [(2, "DB"), (3, ""), (1, "AC"), (12, "B"), (8, "C")] {
    go_to_level(tab, number)
    play(tab, letters)
  }

  tab.click("Levels")
  expect tab.texts(css(".set-aside button")) == ["Grand Tour · 1 move", "Three Abreast · 2 moves"]
}

test "a bookmark that holds just one game is still read, and its game is kept" {
  tab = open_game()
  bookmark = `{"choice": {"tour": 11}, "moves": [{"raise": 1, "lower": 0}]}`
  tab.store(:local, "bridge-up.bookmark", bookmark)
  tab.reload()
  go_to_level(tab, 2)
  go_to_level(tab, 12)
  expect (raised(tab), score(tab)) == ("B", "1 move, par 7")
}

test "a bookmark that holds no Restarts is still read, with all of its games" {
  tab = open_game()
  scramble = `{"choice": {"scramble": 65535}, "moves": [{"raise": 2, "lower": 0}]}`
  bookmark = "\{\"choice\": \{\"tour\": 11}, \"moves\": [], \"set_aside\": [{scramble}]}"
  tab.store(:local, "bridge-up.bookmark", bookmark)
  tab.reload()
  expect score(tab) == "0 moves, par 7" and tab.is_disabled("Undo")
  tab.click("Levels")
  tab.click("Scramble 65535 · 1 move")
  expect (raised(tab), score(tab)) == ("C", "1 move, par 5")
}

test "a game goes on when there's no room to save it" {
  tab = open_level(12)
  play(tab, "B")
  tab.set_storage_full(true)
  play(tab, "AC")
  tab.hide()
  tab.show()
  expect score(tab) == "3 moves, par 7"
  tab.click("Undo")
  expect score(tab) == "2 moves, par 7"
  tab.set_storage_full(false)
  play(tab, "D")
  tab.reload()
  expect (raised(tab), score(tab)) == ("D", "3 moves, par 7")
}

test "a level that has been won can be played again when there's no room to save" {
  tab = open_game()
  play(tab, "AC")
  tab.set_storage_full(true)
  go_to_level(tab, 1)
  expect score(tab) == "0 moves, par 2"
}

test "a tab that slept through another's moves catches up when it's shown" {
  tab = open_level(12)
  tab.hide()
  bookmark = `{"choice": {"tour": 11}, "moves": [{"raise": 1, "lower": 0}]}`
  tab.store(:local, "bridge-up.bookmark", bookmark, is_heard: false)
  tab.show()
  expect (raised(tab), score(tab)) == ("B", "1 move, par 7")
}
