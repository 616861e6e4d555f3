// Tide barges, at the page.
import test_tabs { BrowserTab, css, wait }
import ./helpers { keep_it_up, last_chance, open_level, press_keys, score, two_tides }

with test_tabs

// What each bridge's note says of its barge.
fn barge_notes(tab: BrowserTab) -> List<Text> {
  tab.texts(css(".logbook li > p:first-of-type")).map(note => note.cut_text(" · ").1 else "")
}

// Presses the keys, and lets the last ride finish.
fn finish(tab: BrowserTab, letters: Str) {
  press_keys(tab, letters)
  wait(4s)
}

test "a tide barge can pass at its last chance, and the tide tour has stars of its own" {
  tab = open_level(last_chance)
  expect barge_notes(tab) == ["", "", "", "tide barge leaves in 2 moves"]
  press_keys(tab, "A")
  expect barge_notes(tab)[3] == "tide barge, last chance"
  finish(tab, "DC")
  expect score(tab) == "3 moves, par 3" and tab.count(css(".win .earned")) == 3
  tab.click("Levels")
  expect tab.texts(css(".picker h2")) == ["The tour 0 of 36 stars", "The tide tour 3 of 9 stars"]
}

test "a tide barge's wait starts when it has arrived" {
  tab = open_level(two_tides)
  expect barge_notes(tab)[1..3]
    == ["tide barge leaves in 3 moves", "tide barge 2 moves away, will wait 1 move"]
  press_keys(tab, "B")
  expect barge_notes(tab)[1..3] == ["", "tide barge 1 move away, will wait 1 move"]
  press_keys(tab, "D")
  expect barge_notes(tab)[2] == "tide barge, last chance"
  finish(tab, "CDA")
  expect tab.texts(css(".win p")) == ["5 moves. It can't be done in fewer."]
}

test "a tide barge passes under a bridge that was raised before it came" {
  tab = open_level(keep_it_up)
  expect barge_notes(tab)[..2] == ["tide barge 1 move away, will wait 1 move", "barge 2 moves away"]
  press_keys(tab, "DBBC")
  expect barge_notes(tab)[..2] == ["", "barge waiting"]
  finish(tab, "RBADDBC")
  expect tab.texts(css(".win p")) == ["5 moves. It can't be done in fewer."]
}
