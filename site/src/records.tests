// Stars and best scores, at the page.
import test_tabs { css }
import ./helpers {
  choose, open_game, open_level, open_link, play, press_keys, score, title, wait_for_ride,
}

with test_tabs

test "a win leads on to the next level, and only the best one is remembered" {
  tab = open_game()
  play(tab, "ABC")
  tab.click("Play again")
  play(tab, "AC")
  tab.click("Play again")
  play(tab, "ABC")
  tab.click("Next level")
  expect tab.texts(css(".brief h2")) == ["Three Abreast"] and score(tab) == "0 moves, par 3"
  expect tab.texts(css(".brief small")) == ["2 of 12"]

  tab.reload()
  tab.click("Levels")
  expect tab.texts(css(".tile small"))[..2] == ["par 2, best 2", "par 3"]
  expect tab.texts(css(".picker h2 small"))[0] == "3 of 36 stars"
}

test "only a win earns stars, and a long one earns fewer" {
  tab = open_game()
  play(tab, "ABABABABAB")
  tab.click("Levels")
  expect tab.texts(css(".tile small"))[0] == "par 2"
  tab.click("Close")
  tab.click("Restart")
  play(tab, "ABC")
  tab.click("Levels")
  expect tab.texts(css(".tile small"))[0] == "par 2, best 3"
  expect tab.texts(css(".picker h2 small"))[0] == "2 of 36 stars"

  // Choosing a level that has just been won starts it again.
  tab.click(css(".tile[aria-current=true]"))
  expect score(tab) == "0 moves, par 2"
}

test "a win three moves over par has one star, and leaves the best score as it was" {
  tab = open_game()
  press_keys(tab, "ACRABABC")
  wait_for_ride()
  expect tab.count(css(".win .earned")) == 1
  expect tab.texts(css(".win p")) == ["5 moves. It can be done in 2."]
  expect tab.texts(css(".brief small")) == ["1 of 12 · best 2"]
}

test "a saved best below par counts as none until the level is won, and the other scores stay" {
  tab = open_game()
  tab.store(:local, "bridge-up.records", `{"best": {"First Closure": -4, "Three Abreast": 3}}`)
  tab.reload()
  expect tab.texts(css(".brief small")) == ["1 of 12"]
  tab.click("Levels")
  expect tab.texts(css(".tile small"))[..2] == ["par 2", "par 3, best 3"]
  expect tab.count(css(".earned")) == 3 and tab.texts(css(".picker h2 small"))[0] == "3 of 36 stars"
  tab.click("Close")
  play(tab, "AC")
  expect tab.texts(css(".brief small")) == ["1 of 12 · best 2"]
  tab.click("Levels")
  expect tab.texts(css(".picker h2 small"))[0] == "6 of 36 stars"
}

test "wins in two tabs are both kept" {
  first = open_game()
  second = open_level(2)
  play(first, "AC")
  play(second, "DBA")
  first.click("Levels")
  expect first.texts(css(".picker h2 small"))[0] == "6 of 36 stars"
}

test "the best score on today's scramble can be seen again" {
  tab = open_game()
  choose(tab, "Today's scramble")
  expect tab.texts(css(".brief small")).is_empty()
  for _ in 0..6 {
    tab.click("Hint")
    tab.click(css(".suggested"))
  }

  choose(tab, "New scramble")
  tab.reload()
  choose(tab, "Today's scramble")
  expect score(tab) == "0 moves, par 6" and tab.texts(css(".brief small")) == ["best 6"]
}

test "every kind of level shows the best score that's saved for it" {
  (link, name) = each(
    ("/#tour/2/0", "Three Abreast"),
    ("/#daily/2027-01-31/0", "Daily, 2027-01-31"),
    ("/#scramble/7/0", "Scramble 7"),
  )

  tab = open_link(link)
  tab.store(:local, "bridge-up.records", "\{\"best\": \{\"First Closure\": 2, \"{name}\": 9}}")
  tab.reload()
  expect title(tab) == name and tab.texts(css(".brief small")).any(it => it.ends_with("best 9"))
}
