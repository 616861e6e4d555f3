// Taking back a Restart, at the page.
import test_tabs { BrowserTab, css, wait }
import ./helpers {
  go_to_level, listed, open_game, open_level, play, position, press_keys, raised, score,
  wait_for_ride,
}

with test_tabs

const offer = "Undo brings your game back."

test "Undo takes back a Restart, even after a second press of R, and the game goes on" {
  tab = open_level(12)
  press_keys(tab, "BAC")
  before = tab.screen()
  press_keys(tab, "R")
  expect position(tab) == "Grand Tour: 0 moves, par 7, A up"
  expect tab.is_enabled("Undo") and tab.is_visible(offer)
  press_keys(tab, "RU")
  expect position(tab) == "Grand Tour: 3 moves, par 7, C up"
  expect tab.screen() == before and not tab.is_visible(offer)
  press_keys(tab, "BCDA")
  wait_for_ride()
  expect position(tab) == "Grand Tour: 7 moves, par 7, A up" and tab.count(css(".win .earned")) == 3
}

test "a restart outlasts a reload" {
  tab = open_level(2)
  play(tab, "DB")
  tab.click("Restart")
  tab.reload()
  expect (raised(tab), score(tab)) == ("C", "0 moves, par 3")
}

test "a Restart outlasts a move, another level and a reload, and is taken back only once" {
  tab = open_level(12)
  press_keys(tab, "BACRD")
  go_to_level(tab, 2)
  expect tab.is_disabled("Undo")
  press_keys(tab, "U")
  expect position(tab) == "Three Abreast: 0 moves, par 3, C up"
  go_to_level(tab, 12)
  tab.reload()
  expect position(tab) == "Grand Tour: 1 move, par 7, D up" and not tab.is_visible(offer)
  press_keys(tab, "U")
  expect position(tab) == "Grand Tour: 0 moves, par 7, A up" and tab.is_visible(offer)
  press_keys(tab, "U")
  expect position(tab) == "Grand Tour: 3 moves, par 7, C up"
  press_keys(tab, "UUU")
  expect position(tab) == "Grand Tour: 0 moves, par 7, A up" and tab.is_disabled("Undo")
}

test "a held key stops at 0 moves, and a fresh press takes back the latest Restart" {
  // Enter presses a button only once, however long it's held.
  (key, moves_since) = each(("u", "BC"), ("enter", "B"))
  tab = open_level(12)
  press_keys(tab, "BRCDR{moves_since}")
  tab.focus("Undo")
  tab.key_down(key)
  for _ in 0..6 { tab.key_repeat(key) }
  tab.key_up(key)
  expect position(tab) == "Grand Tour: 0 moves, par 7, A up"
  tab.press(key)
  expect position(tab) == "Grand Tour: 2 moves, par 7, D up"
  press_keys(tab, "UU")
  expect position(tab) == "Grand Tour: 0 moves, par 7, A up" and tab.is_disabled("Undo")
}

test "one tab can take back another's Restart" {
  tabs = [open_level(11), open_level(11)]
  press_keys(tabs[0], "EDDA")
  expect position(tabs[0]) == "Rush Hour: 2 moves, par 5, AC up"
  press_keys(tabs[0], "R")
  press_keys(tabs[1], "U")
  for tab in tabs {
    expect position(tab) == "Rush Hour: 2 moves, par 5, AC up"
    expect tab.is_visible("Bridge C comes down next")
    expect tab.texts(css(".logbook .next p")) == ["Up, comes down next, 2 lanes of 3"]
  }
}

test "a win forgets the Restart, however the player goes on from it" {
  tab = open_game()
  press_keys(tab, "CRAC")
  wait_for_ride()
  expect tab.texts(css(".win p")) == ["2 moves. It can't be done in fewer."]
  match each(0..5) {
    0 => tab.click("Play again")
    1 => press_keys(tab, "R")
    2 => press_keys(tab, "UU")
    3 => go_to_level(tab, 1)
    else => {
      tab.click("Next level")
      go_to_level(tab, 1)
    }
  }

  expect position(tab) == "First Closure: 0 moves, par 2, B up"
  expect tab.is_disabled("Undo") and not tab.is_visible(offer)
}

test "each level has a Restart of its own, and isn't listed as a game to go back to" {
  tab = open_level(12)
  press_keys(tab, "BACR")
  go_to_level(tab, 2)
  press_keys(tab, "DR")
  go_to_level(tab, 8)
  press_keys(tab, "CARA")
  go_to_level(tab, 1)
  expect listed(tab) == ["Market Day · 1 move"]
  for (number, expected) in [
    (12, "Grand Tour: 3 moves, par 7, C up"),
    (2, "Three Abreast: 1 move, par 3, D up"),
  ] {
    go_to_level(tab, number)
    tab.click("Undo")
    expect position(tab) == expected
  }
}

test "Restart at 0 moves leaves the hint and the pick of a bridge" {
  tab = open_level(9)
  press_keys(tab, "HD")
  before = tab.screen()
  press_keys(tab, "R")
  expect tab.screen() == before and tab.count(css(".hint")) == 1
}

test "a Restart can be taken back when there's no room to save it" {
  tab = open_level(12)
  press_keys(tab, "B")
  tab.set_storage_full(true)
  press_keys(tab, "ACRDUU")
  expect position(tab) == "Grand Tour: 3 moves, par 7, C up"
  press_keys(tab, "UUU")
  expect position(tab) == "Grand Tour: 0 moves, par 7, A up" and tab.is_disabled("Undo")
}
