// Tide barges, at the page.
import test_tabs { BrowserTab, css, wait }
import ./helpers {
  checklist, choose, go_to_level, keep_it_up, last_chance, listed, open_level, play, press_keys,
  raised, score, two_tides, wait_for_ride,
}

with test_tabs

// What each bridge's note says of its barge.
fn barge_notes(tab: BrowserTab) -> List<Text> {
  tab.texts(css(".logbook li > p:first-of-type")).map(note => note.cut_text(" · ").1 else "")
}

test "a tide barge can pass at its last chance, and the tide tour has stars of its own" {
  tab = open_level(last_chance)
  expect barge_notes(tab) == ["", "", "", "tide barge leaves in 2 moves"]
  press_keys(tab, "A")
  expect barge_notes(tab)[3] == "tide barge, last chance"
  play(tab, "DC")
  expect score(tab) == "3 moves, par 3" and tab.count(css(".win .earned")) == 3
  tab.click("Levels")
  expect tab.texts(css(".picker h2")) == ["The tour 0 of 36 stars", "The tide tour 3 of 24 stars"]
}

test "a tide barge's wait starts when it has arrived" {
  tab = open_level(two_tides)
  expect barge_notes(tab)[1..3]
    == ["tide barge leaves in 3 moves", "tide barge 2 moves away, will wait 1 move"]
  press_keys(tab, "B")
  expect barge_notes(tab)[1..3] == ["", "tide barge 1 move away, will wait 1 move"]
  press_keys(tab, "D")
  expect barge_notes(tab)[2] == "tide barge, last chance"
  play(tab, "CDA")
  expect tab.texts(css(".win p")) == ["5 moves. It can't be done in fewer."]
}

test "a tide barge passes under a bridge that was raised before it came" {
  tab = open_level(keep_it_up)
  expect barge_notes(tab)[..2] == ["tide barge 1 move away, will wait 1 move", "barge 2 moves away"]
  press_keys(tab, "DBBC")
  expect barge_notes(tab)[..2] == ["", "barge waiting"]
  press_keys(tab, "RBADDBC")
  wait_for_ride()
  expect tab.texts(css(".win p")) == ["5 moves. It can't be done in fewer."]
}

fn loss(tab: BrowserTab) -> Text { tab.texts(css(".loss p")).join("") }

fn hint(tab: BrowserTab) -> Text {
  tab.press("h")
  tab.texts(css(".hint")).join("")
}

test "a lost game earns nothing and takes no move, though every club is together" {
  tab = open_level(last_chance)
  press_keys(tab, "AC")
  expect loss(tab) == ""
  wait_for_ride()
  expect loss(tab) == "The barge at D turned back. The game is lost."
  expect checklist(tab) == [
    "Tulips together",
    "Herons together",
    "Canaries together",
    "Barges 0 of 1 past, 1 turned back",
  ]
  expect barge_notes(tab)[3] == "tide barge turned back" and tab.count(css(".win, dt")) == 0
  expect tab.texts(css(".brief small")) == ["1 of 8"] and tab.is_disabled("Raise bridge D")
  press_keys(tab, "D")
  expect (raised(tab), score(tab)) == ("C", "2 moves, par 3")
  expect hint(tab) == "This game is lost. Undo 1 move to get back on par."

  press_keys(tab, "U")
  expect score(tab) == "1 move, par 3" and barge_notes(tab)[3] == "tide barge, last chance"
  expect loss(tab) == "" and checklist(tab)[3] == "Barges 0 of 1 past" and tab.count(css("dt")) > 0
  play(tab, "DA")
  expect tab.texts(css(".win p")) == ["3 moves. It can't be done in fewer."]
  expect tab.texts(css(".brief small")) == ["1 of 8 · best 3"]
}

test "the card names each bridge whose barge turned back, and a hint may go back further" {
  tab = open_level(two_tides)
  play(tab, "DAD")
  expect loss(tab) == "The barges at B and C turned back. The game is lost."
  expect checklist(tab)[3] == "Barges 0 of 2 past, 2 turned back"
  expect hint(tab) == "This game is lost. Undo 3 moves to get back on par."
  press_keys(tab, "RBDCDA")
  wait_for_ride()
  expect tab.texts(css(".win p")) == ["5 moves. It can't be done in fewer."]
}

test "the card offers Undo and Restart" {
  (button, moves) = each(("Undo", "2 moves"), ("Restart", "0 moves"))
  tab = open_level(two_tides)
  play(tab, "BDB")
  tab.click(css(".loss button", text: button))
  wait_for_ride()
  expect score(tab) == "{moves}, par 5" and loss(tab) == ""
}

test "a bridge that comes down too soon loses the game, and then none can be picked" {
  tab = open_level(keep_it_up)
  press_keys(tab, "DBC")
  wait_for_ride()
  expect loss(tab) == "The barge at A turned back. The game is lost."
  press_keys(tab, "C")
  expect tab.is_visible("Bridge B comes down next")
  press_keys(tab, "UBC")
  wait_for_ride()
  expect score(tab) == "2 moves, par 5" and checklist(tab)[3] == "Barges 1 of 2 past"
}

test "a lost game is kept as an unfinished one is, and its Restart can be taken back" {
  set_time_limit(120s)
  tabs = [open_level(two_tides), open_level(two_tides)]
  tab = tabs[0]
  play(tab, "BDB")
  card = "The barge at C turned back. The game is lost."
  expect loss(tab) == card and checklist(tab)[3] == "Barges 1 of 2 past, 1 turned back"
  go_to_level(tab, 1)
  expect listed(tab) == ["Two Tides · 3 moves · lost"]
  choose(tab, "Two Tides · 3 moves · lost")
  tab.reload()
  expect tabs.all(it => (score(it), loss(it)) == ("3 moves, par 5", card))
  press_keys(tab, "R")
  expect tabs.all(it => (score(it), loss(it)) == ("0 moves, par 5", ""))
  press_keys(tabs[each(0, 1)], "U")
  expect tabs.all(it => (score(it), loss(it)) == ("3 moves, par 5", card))
}

// The letters of the bridges that warn, which each has to do on its button and in its note.
fn warned(tab: BrowserTab) -> Text {
  letters = tab.texts(css(".bridge.losing"))
  expect tab.texts(css(".logbook .losing"))
    == letters.map(letter => "Raising {letter} now would lose the game.")
  for letter in letters {
    note = tab.attribute("Raise bridge {letter}", "aria-describedby") else panic("it's silent")
    expect tab.has_text(css("#{note}"), "Raising {letter}")
  }

  letters.join("")
}

test "a bridge warns when raising it would miss a last chance, and none does once that's lost" {
  tab = open_level(last_chance)
  expect warned(tab) == ""
  press_keys(tab, "A")
  expect warned(tab) == "BC"
  press_keys(tab, "C")
  expect warned(tab) == ""
}

test "every bridge warns when two last chances can't both be taken" {
  tab = open_level(two_tides)
  press_keys(tab, "DA")
  expect warned(tab) == "BCD"
}

test "the warnings follow the bridge that comes down next" {
  tab = open_level(keep_it_up)
  press_keys(tab, "DB")
  expect raised(tab) == "AB" and tab.is_visible("Bridge A comes down next") and warned(tab) == "CD"
  press_keys(tab, "CU")
  expect warned(tab) == "CD"
  press_keys(tab, "B")
  expect tab.is_visible("Bridge B comes down next") and warned(tab) == ""
}

test "How to play explains the tide barge, and how a game is lost" {
  tab = open_level(last_chance)
  tab.click("How to play")
  expect tab.texts(css(".help li b"))[4..]
    == ["A tide barge waits only 1, 2 or 3 moves.", "If a tide barge turns back, the game is lost,"]
}
