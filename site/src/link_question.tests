// A link asks before it takes the place of the player's own game.
import test_tabs { BrowserTab, css, open_tab }
import ./helpers { go_to_level, open_level, play, position, press_keys, stored, title, undo_all }

with test_tabs

const grand_tour = "/#tour/12/3/BAABCA"

const how_long =
  "Undo could bring your game back, but it would be kept only until the next Restart, win or such "
    + "link on this level."

fn question(tab: BrowserTab) -> List<Text> { tab.texts(css("dialog :is(h2, p)")) }

test "a link asks before it replaces an unfinished game, and only a yes changes anything" {
  set_time_limit(120s)
  tab = open_level(12)
  press_keys(tab, "CDAB")
  before = stored(tab)
  for answer in 0..3 {
    tab.visit(grand_tour)
    expect question(tab) == [
      "Replace your game on Grand Tour?",
      "Your game has 4 moves, and the link's has 3 moves.",
      how_long,
    ]
    match answer {
      0 => tab.click("Keep my game")
      1 => tab.press("escape")
      else => tab.reload()
    }

    expect question(tab) == [] and stored(tab) == before
    expect position(tab) == "Grand Tour: 4 moves, par 7, B up"
  }

  tab.visit(grand_tour)
  tab.click("Open the link")
  expect question(tab) == [] and undo_all(tab) == "3C 2A 1B 0A 4B 3A 2D 1C 0A"
}

test "a click outside the question is a no" {
  tab = open_level(12)
  press_keys(tab, "CD")
  tab.visit(grand_tour)
  tab.point_at(css("dialog"), -20.0, -20.0)
  tab.pointer_down()
  tab.pointer_up()
  expect question(tab) == [] and position(tab) == "Grand Tour: 2 moves, par 7, D up"
}

test "it says when a Restart would go" {
  tab = open_level(12)
  press_keys(tab, "DCBRCD")
  tab.visit(grand_tour)
  expect question(tab)[1..] == [
    "Your game has 2 moves, and the link's has 3 moves.",
    how_long,
    "An earlier game of 3 moves is already kept here. That one would go at once.",
  ]
  tab.click("Keep my game")
  expect undo_all(tab) == "2D 1C 0A 3B 2C 1D 0A"
}

test "a second link asks again, since the game that the first replaced would go" {
  tab = open_level(12)
  press_keys(tab, "CDAB")
  tab.visit(grand_tour)
  tab.click("Open the link")
  tab.visit("/#tour/12/1/DA")
  expect question(tab)[1..] == [
    "Your game has 3 moves, and the link's has 1 move.",
    how_long,
    "An earlier game of 4 moves is already kept here. That one would go at once.",
  ]
  tab.click("Keep my game")
  expect undo_all(tab) == "3C 2A 1B 0A 4B 3A 2D 1C 0A"
}

test "a link that repeats the game, carries it further or has no moves asks nothing" {
  (keys, left) = each(("BA", "3C 2A 1B 0A"), ("DCBR", "3C 2A 1B 0A 3B 2C 1D 0A"))
  tab = open_level(12)
  press_keys(tab, keys)
  for link in [grand_tour, grand_tour, "/#tour/12/0"] {
    tab.visit(link)
    expect question(tab) == [] and position(tab) == "Grand Tour: 3 moves, par 7, C up"
  }

  expect undo_all(tab) == left
}

test "a link asks about a lost game, and about one that has gone further than its own" {
  (level, keys, link) = each((12, "BACB", grand_tour), (14, "BDB", "/#tide-tour/2/1/CA"))
  tab = open_level(level)
  press_keys(tab, keys)
  tab.visit(link)
  expect question(tab)[1].starts_with("Your game has {keys.size} moves,")
}

test "until there's a yes, the tab stays on its own level, and no key does anything" {
  tab = open_level(12)
  press_keys(tab, "CD")
  go_to_level(tab, 1)
  play(tab, each("A", "AC"))
  press_keys(tab, "H")
  before = (tab.screen(), stored(tab))
  tab.visit(grand_tour)
  expect question(tab)[0] == "Replace your game on Grand Tour?" and tab.is_focused("Keep my game")
  press_keys(tab, "BUR")
  tab.press("enter")
  expect (tab.screen(), stored(tab)) == before
  tab.reload()
  expect title(tab) == "First Closure"
}

test "the question has the focus in a new tab that comes up on a win" {
  first = open_level(12)
  press_keys(first, "CD")
  go_to_level(first, 1)
  play(first, "AC")
  second = open_tab(grand_tour)
  expect second.is_focused("Keep my game")
  second.click("Open the link")
  expect undo_all(second) == "3C 2A 1B 0A 2D 1C 0A" and first.is_visible("All together now!")
}

test "another link takes the place of one that's waiting" {
  tab = open_level(12)
  press_keys(tab, "CD")
  for (link, expected) in [("/#tour/99/0", "Grand Tour"), ("/#tour/2/0", "Three Abreast")] {
    tab.visit(grand_tour)
    tab.visit("/#tour/12/1/DA")
    expect question(tab)[1] == "Your game has 2 moves, and the link's has 1 move."
    tab.visit(link)
    expect question(tab) == [] and title(tab) == expected
  }
}

test "the question follows what another tab does meanwhile" {
  first = open_level(12)
  press_keys(first, "CD")
  second = open_tab(grand_tour)
  second.set_frame_rate(4)
  press_keys(first, "R")
  expect question(second)[1..]
    == ["Your game has changed in another tab, and the link would now cost you nothing."]
  press_keys(first, "D")
  expect question(second)[1] == "Your game has 1 move, and the link's has 3 moves."
  expect question(second)[3].starts_with("An earlier game of 2 moves")
  second.click("Open the link")
  expect undo_all(first) == "3C 2A 1B 0A 1D 0A"
}

test "a yes doesn't cover a Restart that the question didn't tell of" {
  tab = open_level(12)
  press_keys(tab, "DRC")
  with_restart = stored(tab)
  press_keys(tab, "UUUC")
  tab.visit(grand_tour)
  for key, text in with_restart { tab.store(:local, key, text, is_heard: false) }
  expect question(tab).size == 3
  tab.click("Open the link")
  expect question(tab)[3].starts_with("An earlier game of 1 move")
  tab.click("Keep my game")
  expect undo_all(tab) == "1C 0A 1D 0A"
}
