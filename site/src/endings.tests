// Where the card of a win leads. The card of a loss is in tide.tests.
import test_tabs { css }
import ./helpers { choose, open_game, open_level, play, score, title, wait_for_ride }

with test_tabs

test "Grand Tour leads on to the tide tour" {
  tab = open_level(12)
  play(tab, "BACBCDA")
  expect tab.texts(css(".win p")) == ["7 moves. It can't be done in fewer."]
  tab.click("Next level")
  expect (title(tab), score(tab)) == ("Last Chance", "0 moves, par 3")
  expect tab.texts(css(".brief small")) == ["1 of 8"]
}

test "the last tide level leads on to a tide scramble" {
  tab = open_level(20)
  play(tab, "ADBABACD")
  expect tab.texts(css(".win p")) == ["8 moves. It can't be done in fewer."]
  expect tab.texts(css(".brief small")) == ["8 of 8 · best 8"]
  tab.click("New tide scramble")
  expect title(tab).starts_with("Tide scramble ") and score(tab).starts_with("0 ")
}

test "winning a scramble leads on to another of its kind" {
  set_time_limit(120s)
  (button, kind) = each(("New scramble", "Scramble "), ("New tide scramble", "Tide scramble "))
  tab = open_game()
  choose(tab, button)
  expect tab.texts(css(".brief h2"))[0].starts_with(kind) and score(tab).starts_with("0 ")

  first = title(tab)
  par = score(tab).cut_text("par ").1?.to_int() else panic("there's no par")
  for _ in 0..par {
    tab.click("Hint")
    tab.click(css(".suggested"))
  }

  wait_for_ride()
  expect tab.texts(css(".win p")) == ["{par} moves. It can't be done in fewer."]
  tab.click(button)
  expect title(tab).starts_with(kind) and title(tab) != first
}
