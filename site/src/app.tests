import test_tabs { css, wait }
import ./helpers { checklist, open_game, open_level, play, raised, score, wait_for_ride }

with test_tabs

test "raising a bridge lowers the other, and counts as a move" {
  tab = open_game()
  expect (raised(tab), score(tab)) == ("B", "0 moves, par 2")
  tab.click("Raise bridge A")
  expect (raised(tab), score(tab)) == ("A", "1 move, par 2")
}

test "with two bridges up, the player can pick which comes down" {
  tab = open_level(9)
  expect raised(tab) == "CD" and tab.is_visible("Bridge C comes down next")
  tab.click("Lower bridge D next")
  expect score(tab) == "0 moves, par 4"
  play(tab, "A")
  expect raised(tab) == "AC" and tab.is_visible("Bridge C comes down next")
}

test "a double click makes one move" {
  tab = open_game()
  tab.double_click("Raise bridge A")
  expect (raised(tab), score(tab)) == ("A", "1 move, par 2")
}

test "a double click leaves the bridge that has been up longest to come down next" {
  tab = open_level(9)
  tab.double_click("Raise bridge A")
  expect raised(tab) == "AD" and tab.is_visible("Bridge D comes down next")
}

test "a key that's held a little too long raises its bridge, and does no more" {
  tab = open_level(9)
  tab.key_down("a")
  tab.key_repeat("a")
  tab.key_up("a")
  expect raised(tab) == "AD" and tab.is_visible("Bridge D comes down next")
}

test "Undo takes back one move, and Restart takes back all" {
  tab = open_game()
  expect tab.is_disabled("Undo") and tab.is_disabled("Restart")
  for letter in ["C", "A", "C"] { tab.click("Raise bridge {letter}") }
  tab.click("Undo")
  expect (raised(tab), score(tab)) == ("A", "2 moves, par 2")
  tab.click("Restart")
  expect (raised(tab), score(tab)) == ("B", "0 moves, par 2")
}

test "the checklist follows the clubs and the barge" {
  tab = open_game()
  expect checklist(tab)
    == ["Tulips in 2 groups", "Herons in 2 groups", "Canaries in 2 groups", "Barges 0 of 1 past"]
  play(tab, "A")
  expect checklist(tab)
    == ["Tulips 2 waiting", "Herons 2 waiting", "Canaries 2 waiting", "Barges 0 of 1 past"]
  play(tab, "B")
  expect checklist(tab)
    == ["Tulips together", "Herons together", "Canaries together", "Barges 0 of 1 past"]
  expect tab.count(css(".done")) == 3 and not tab.is_visible("All together now!")
  play(tab, "C")
  expect checklist(tab)[3] == "Barges 1 of 1 past" and tab.count(css(".done")) == 4
  expect tab.texts(css(".win p")) == ["3 moves. It can be done in 2."]
  expect tab.attribute(css(".win .stars"), "aria-label") == "2 of 3 stars"
}

test "a win is announced when the riders stop, and Undo takes it back" {
  tab = open_game()
  tab.click("Raise bridge A")
  tab.click("Raise bridge C")
  expect not tab.is_visible("All together now!")
  wait_for_ride()
  expect tab.is_visible("All together now!") and tab.count(css(".win .earned")) == 3
  expect tab.is_disabled("Raise bridge A")
  tab.click("Undo")
  wait(2s)
  expect not tab.is_visible("All together now!") and raised(tab) == "A"
}

test "with reduced motion, a move takes no time" {
  tab = open_game()
  tab.set_reduced_motion(true)
  tab.click("Raise bridge A")
  tab.click("Raise bridge C")
  expect tab.is_visible("All together now!")
}

test "a hint names the next move, and goes once it's been made" {
  tab = open_game()
  tab.click("Hint")
  expect tab.texts(css(".hint")) == ["Raise A as B comes down. You can win in 2 more moves."]
  expect tab.texts(css(".suggested")) == ["A"]
  play(tab, "A")
  expect tab.count(css(".hint, .suggested")) == 0
}

test "a hint picks the bridge to lower, even if the player had picked the other" {
  tab = open_level(9)
  tab.click("Lower bridge D next")
  tab.click("Hint")
  expect tab.texts(css(".hint")) == ["Raise A as C comes down. You can win in 4 more moves."]
  expect tab.is_visible("Bridge C comes down next")
}

test "a hint's glow leads to its move, even if the player then picks the other bridge" {
  tab = open_level(9)
  tab.click("Hint")
  tab.click("Lower bridge D next")
  expect tab.texts(css(".hint")) == ["Raise A as C comes down. You can win in 4 more moves."]
  while score(tab) == "0 moves, par 4" { tab.click(css(".suggested")) }
  expect raised(tab) == "AD"
}

test "pressing whatever glows wins in par, whichever bridges are picked along the way" {
  set_time_limit(120s)
  (number, par) = each((9, 4), (11, 5))
  picks = each(0..3)
  tab = open_level(number)
  for _ in 0..par {
    before = score(tab)
    tab.click("Hint")
    for _ in 0..picks { tab.click(css(".bridge.up:not(.next)")) }
    for _ in 0..2 {
      if score(tab) == before { tab.click(css(".suggested")) }
    }
  }

  wait_for_ride()
  expect tab.texts(css(".win p")) == ["{par} moves. It can't be done in fewer."]
}

test "a hint says how far back a lost player went wrong" {
  tab = open_level(8)
  play(tab, "CAB")
  tab.click("Hint")
  expect tab.texts(css(".hint"))
    == ["There's no quick way from here. Undo 2 moves to get back on par."]
}

test "Undo and Restart each take away the hint, and the pick of a bridge" {
  tab = open_level(9)
  play(tab, "A")
  tab.click("Lower bridge A next")
  tab.click("Hint")
  expect tab.count(css(".hint")) == 1
  tab.click(each("Undo", "Restart"))
  expect tab.count(css(".hint")) == 0 and tab.is_visible("Bridge C comes down next")
}

test "a level can be played by keyboard" {
  tab = open_game()
  for key in ["u", "e", "c", "u", "c", "r", "h"] { tab.press(key) }
  expect (raised(tab), score(tab)) == ("B", "0 moves, par 2") and tab.count(css(".hint")) == 1

  // The last press comes after the win, so it does nothing.
  for key in ["a", "c", "b"] { tab.press(key) }
  wait_for_ride()
  expect (raised(tab), score(tab)) == ("C", "2 moves, par 2")
  tab.press("enter")
  expect tab.is_visible("Three Abreast")
}

test "keys make no moves behind a dialog" {
  tab = open_game()
  tab.click("How to play")
  tab.press("a")
  expect tab.is_visible("Back to the bridges") and score(tab) == "0 moves, par 2"
  tab.press("escape")
  tab.press("a")
  expect not tab.is_visible("Back to the bridges") and score(tab) == "1 move, par 2"
}

test "leaving a level in the middle of a ride leaves nothing of it behind" {
  tab = open_level(10)
  tab.click("Raise bridge E")
  tab.press("h")
  tab.press("l")
  tab.click(css(".tile", showing: "First Closure"))
  wait_for_ride()
  expect (raised(tab), score(tab)) == ("B", "0 moves, par 2") and tab.count(css(".hint")) == 0
}

test "no run of clicks and reloads breaks the page" {
  set_time_limit(120s)
  open_game().run_random_steps(60)
}

test "sound stays off after a reload" {
  tab = open_game()
  tab.click("Turn sound off")
  tab.reload()
  play(tab, "AC")
  expect tab.is_visible("Turn sound on") and tab.is_visible("All together now!")
}

test "sound that's turned off in one tab is off in the others" {
  (first, second) = (open_game(), open_game())
  second.click("Turn sound off")
  expect first.is_visible("Turn sound on")
}
