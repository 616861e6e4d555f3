import test_tabs { css }
import ./helpers { open_game, raised, score }

with test_tabs

test "raising a bridge lowers the other, and counts as a move" {
  tab = open_game()
  expect (raised(tab), score(tab)) == ("B", "0 moves, par 2")
  tab.click("Raise bridge A")
  expect (raised(tab), score(tab)) == ("A", "1 move, par 2")
}

test "a double click makes one move" {
  tab = open_game()
  tab.double_click("Raise bridge A")
  expect (raised(tab), score(tab)) == ("A", "1 move, par 2")
}

test "Undo takes back one move, and Restart takes back all" {
  tab = open_game()
  expect tab.is_disabled("Undo") and tab.is_disabled("Restart")
  for letter in ["C", "A", "C"] { tab.click("Raise bridge {letter}") }
  tab.click("Undo")
  expect (raised(tab), score(tab)) == ("A", "2 moves, par 2")
  tab.click("Restart")
  expect (raised(tab), score(tab)) == ("B", "0 moves, par 2")
}
