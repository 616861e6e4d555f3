// A game that's under way is only ever given up by Undo or Restart.
import test_tabs { css }
import ./helpers { go_to_level, open_game, open_level, play, raised, score }

with test_tabs

test "a game outlasts a reload, though another tab has opened another level" {
  first = open_level(12)
  play(first, "BACB")
  _ = open_level(2)
  first.reload()
  expect (raised(first), score(first)) == ("B", "4 moves, par 7")
}

test "a tab that was left behind doesn't wipe out the moves made in another" {
  first = open_level(12)
  second = open_game()
  play(first, "BACB")
  second.press("d")
  first.reload()
  expect (raised(first), score(first)) == ("D", "5 moves, par 7")
}

test "a game is still there after a look at another level" {
  tab = open_level(12)
  play(tab, "BACB")
  go_to_level(tab, 2)
  go_to_level(tab, 12)
  expect (raised(tab), score(tab)) == ("B", "4 moves, par 7")
}

test "there's a way back to a scramble that was left unfinished" {
  tab = open_game()
  tab.click("Levels")
  tab.click("New scramble")
  play(tab, if raised(tab) == "A" { "B" } else { "A" })
  (title, before) = (tab.texts(css(".brief h2"))[0], tab.screen())
  go_to_level(tab, 2)
  tab.reload()
  tab.click("Levels")
  tab.click("{title} · 1 move")
  expect tab.screen() == before
}
