// A link asks before it takes the place of the player's own game.
import test_tabs { BrowserTab, css, open_tab }
import ./helpers { go_to_level, open_level, press_keys, raised, score, stored, undo_all }

with test_tabs

const grand_tour = "/#tour/12/3/BAABCA"

const how_long =
  "Undo could bring your game back, but it would be kept only until the next Restart, win or such "
    + "link on this level."

fn question(tab: BrowserTab) -> List<Text> { tab.texts(css("dialog :is(h2, p)")) }

fn position(tab: BrowserTab) -> Text { "{score(tab).cut(',').0}, {raised(tab)} up" }

test "a link asks before it replaces an unfinished game, and only a yes changes anything" {
  set_time_limit(120s)
  tab = open_level(12)
  press_keys(tab, "CDAB")
  before = stored(tab)
  for answer in 0..3 {
    tab.visit(grand_tour)
    expect question(tab) == [
      "Replace your game on Grand Tour?",
      "Your game has 4 moves, and the link's has 3.",
      how_long,
    ]
    match answer {
      0 => tab.click("Keep my game")
      1 => tab.press("escape")
      else => tab.reload()
    }

    expect question(tab) == [] and position(tab) == "4 moves, B up" and stored(tab) == before
  }

  tab.visit(grand_tour)
  tab.click("Open the link")
  expect question(tab) == [] and undo_all(tab) == "3C 2A 1B 0A 4B 3A 2D 1C 0A"
}

test "it says when a Restart would go" {
  tab = open_level(12)
  press_keys(tab, "DCBRCD")
  tab.visit(grand_tour)
  expect question(tab)[1..] == [
    "Your game has 2 moves, and the link's has 3.",
    how_long,
    "An earlier game of 3 moves is already kept here. That one would go at once.",
  ]
  tab.click("Keep my game")
  expect undo_all(tab) == "2D 1C 0A 3B 2C 1D 0A"
}

test "a second link asks again, since the game that the first replaced would go" {
  tab = open_level(12)
  press_keys(tab, "CDAB")
  tab.visit(grand_tour)
  tab.click("Open the link")
  tab.visit("/#tour/12/1/DA")
  expect question(tab)[1..] == [
    "Your game has 3 moves, and the link's has 1.",
    how_long,
    "An earlier game of 4 moves is already kept here. That one would go at once.",
  ]
  tab.click("Keep my game")
  expect undo_all(tab) == "3C 2A 1B 0A 4B 3A 2D 1C 0A"
}

test "a link that repeats the game, carries it further or has no moves asks nothing" {
  (keys, left) = each(("BA", "3C 2A 1B 0A"), ("DCBR", "3C 2A 1B 0A 3B 2C 1D 0A"))
  tab = open_level(12)
  press_keys(tab, keys)
  for link in [grand_tour, grand_tour, "/#tour/12/0"] {
    tab.visit(link)
    expect question(tab) == [] and position(tab) == "3 moves, C up"
  }

  expect undo_all(tab) == left
}
