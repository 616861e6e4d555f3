// Sharing a game, and opening what was shared in another browser. test/links.py has a browser that
// won't copy.
import test_tabs { BrowserTab, css, wait }
import ./helpers {
  ask_for, checklist, go_to_level, keep_it_up, listed, open_game, open_level, open_link, press_keys,
  raised, score, scramble_field, stored, title, two_tides, wait_for_ride,
}

with test_tabs

// Checks that a message is `line` and then a link, and opens that in another browser.
fn follow(message: Text?, line: Str) -> BrowserTab {
  (text, link) = (message else panic("nothing was shared")).cut_last(' ')
  expect text == line
  open_link(link?.strip_prefix("https://page.test") else panic("there's no link to this site"))
}

test "an unfinished game is shared with its moves, and a friend can finish it" {
  tab = open_level(12)
  press_keys(tab, "BACS")
  expect tab.is_visible("Copied") and score(tab) == "3 moves, par 7"
  theirs = follow(tab.copied(), "Grand Tour: 3 moves in. Can you finish it?")
  expect (title(theirs), score(theirs), raised(theirs)) == ("Grand Tour", "3 moves, par 7", "C")
  expect checklist(theirs).has("Herons 2 waiting")
  press_keys(theirs, "BCDA")
  wait_for_ride()
  expect score(theirs) == "7 moves, par 7" and theirs.count(css(".win .earned")) == 3
  theirs.click("Levels")
  expect theirs.texts(css(".tile small"))[11] == "par 7, best 7"
}

test "a link says which bridge came down in each move" {
  tab = open_level(keep_it_up)
  press_keys(tab, "DBBC")
  tab.click("Share")
  theirs = follow(tab.copied(), "Keep It Up: 2 moves in. Can you finish it?")
  expect (score(theirs), raised(theirs)) == ("2 moves, par 5", "AC")
  expect checklist(theirs)[3] == "Barges 1 of 2 past"
  press_keys(theirs, "U")
  expect (score(theirs), raised(theirs)) == ("1 move, par 5", "AB")
  expect theirs.texts(css(".logbook li > p"))[0].ends_with("tide barge, last chance")
}

test "a lost game is shared as it is, and a friend can undo and win it" {
  tab = open_level(two_tides)
  press_keys(tab, "BDBS")
  theirs = follow(tab.copied(), "Two Tides: 3 moves in. Can you finish it?")
  expect theirs.texts(css(".loss p")) == ["The barge at C turned back. The game is lost."]
  press_keys(theirs, "UCDA")
  wait_for_ride()
  expect theirs.texts(css(".win p")) == ["5 moves. It can't be done in fewer."]
}

test "a won game's card shares its score, and gives no moves away" {
  tab = open_game()
  ask_for(tab, "2027-01-01")
  press_keys(tab, "BABDCB")
  wait_for_ride()
  tab.click(css(".win button", text: "Share"))
  expect tab.is_visible("Copied") and tab.is_visible("All together now!")
  theirs = follow(tab.copied(), "Daily, 2027-01-01: won in 6 moves (par 6). Can you match it?")
  expect (title(theirs), score(theirs)) == ("Daily, 2027-01-01", "0 moves, par 6")
  expect theirs.count(css(".brief small")) == 0 and theirs.is_disabled("Undo")
}

test "a win over par is shared with its own moves, and not the best score" {
  tab = open_game()
  press_keys(tab, "ACRABCS")
  theirs = follow(tab.copied(), "First Closure: won in 3 moves (par 2). Can you match it?")
  expect score(theirs) == "0 moves, par 2"
}

test "a reload keeps whatever the friend has done since they opened the link" {
  tab = open_game()
  ask_for(tab, "T7")
  press_keys(tab, "AS")
  theirs = follow(tab.copied(), "Tide scramble 7: 1 move in. Can you finish it?")
  press_keys(theirs, "D")
  theirs.reload()
  expect (title(theirs), score(theirs)) == ("Tide scramble 7", "2 moves, par 6")
  go_to_level(theirs, 1)
  theirs.reload()
  expect title(theirs) == "First Closure"
  expect listed(theirs) == ["Tide scramble 7 · 2 moves"]
}

test "at 0 moves the level is shared, with its par" {
  tab = open_game()
  ask_for(tab, "7")
  press_keys(tab, "S")
  theirs = follow(tab.copied(), "Scramble 7: par 6. Can you make it?")
  expect (title(theirs), score(theirs)) == ("Scramble 7", "0 moves, par 6")
}

test "typing s in the field in Levels shares nothing" {
  tab = open_game()
  tab.click("Levels")
  tab.focus(scramble_field)
  press_keys(tab, "S")
  expect tab.value(scramble_field) == "s" and tab.copied() is none and not tab.is_visible("Copied")
}

test "sharing changes no game, and sends neither the hint nor the pick of a bridge" {
  tab = open_level(9)
  press_keys(tab, "AHA")
  before = stored(tab)
  press_keys(tab, "S")
  expect tab.is_visible("Bridge A comes down next") and tab.count(css(".hint")) == 1
  expect stored(tab) == before and tab.address() == "/"
  theirs = follow(tab.copied(), "Double Duty: 1 move in. Can you finish it?")
  expect theirs.is_visible("Bridge D comes down next") and theirs.count(css(".hint")) == 0
}

test "a held S copies once" {
  tab = open_game()
  tab.key_down("s")
  tab.key_repeat("s")
  tab.key_up("s")
  expect tab.count(css(".toast")) == 1
}
