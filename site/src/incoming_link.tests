// Opening a link, at the page. The clock starts at 09:00 UTC on 1 March 2027.
import test_tabs { BrowserTab, css, open_blank_tab, open_tab, wait }
import ./helpers {
  go_to_level, listed, open_game, open_level, open_link, position, press_keys, stored, title,
  wait_for_ride,
}

with test_tabs

const grand_tour = "/#tour/12/3/BAABCA"
const refusal = "That link isn't a game."
const kept = "To get your own game back, undo to 0 moves and then once more."

fn notices(tab: BrowserTab) -> List<Text> { tab.texts(css(".link-notice")) }

test "a link opens its game, which goes on as any other does" {
  tab = open_link(grand_tour)
  expect position(tab) == "Grand Tour: 3 moves, par 7, C up" and notices(tab) == []
  expect tab.stored(:local, "bridge-up.records") is none
  press_keys(tab, "UH")
  expect tab.texts(css(".hint")) == ["Raise C as A comes down. You can win in 5 more moves."]
}

test "a link still opens if an app has escaped its slashes" {
  expect position(open_link("/#tour%2F12%2F3%2FBAABCA")) == "Grand Tour: 3 moves, par 7, C up"
}

test "a link acts once, and neither a reload nor Back opens it again" {
  tab = open_game()
  tab.visit("/?from=chat#tour/12/3/BAABCA")
  expect tab.address() == "/?from=chat"
  press_keys(tab, "B")
  tab.reload()
  tab.back()
  tab.forward()
  expect position(tab) == "Grand Tour: 4 moves, par 7, B up"
}

test "a link works in a tab that's already open, each time that it's opened" {
  tab = open_game()
  press_keys(tab, "A")
  for _ in 0..2 {
    press_keys(tab, "HL")
    tab.visit(grand_tour)
    expect position(tab) == "Grand Tour: 3 moves, par 7, C up"
    expect tab.count(css("dialog, .hint")) == 0 and tab.address() == "/"
    press_keys(tab, "U")
  }

  expect listed(tab) == ["First Closure · 1 move"]
}

test "a link that isn't a game earns nothing, and the page opens as usual" {
  tab = open_link(each("/#scramble/0/0", "/#tour/12/3/AAABCA", "/#tour/1/2/ABCA", "/#%ff%"))
  wait_for_ride()
  expect position(tab) == "First Closure: 0 moves, par 2, B up" and notices(tab) == [refusal]
  expect tab.stored_keys(:local) == []
  tab.click("Levels")
  expect tab.count(css(".earned, .set-aside")) == 0
  tab.reload()
  expect notices(tab) == []
}

test "a link that isn't a game leaves the player's game alone, and its line goes at the next move" {
  tab = open_level(12)
  press_keys(tab, "BRCD")
  before = stored(tab)
  tab.visit("/#tour/12/3/BAABCB")
  expect position(tab) == "Grand Tour: 2 moves, par 7, D up" and notices(tab) == [refusal]
  expect stored(tab) == before
  press_keys(tab, "A")
  expect notices(tab) == []
}

test "a link that isn't a game closes a dialog, and its line outlasts a hint but not an Undo" {
  tab = open_game()
  press_keys(tab, "A?")
  expect tab.is_visible("Back to the bridges")
  tab.visit("/#tour/99/0")
  expect tab.count(css("dialog")) == 0 and notices(tab) == [refusal]
  expect position(tab) == "First Closure: 1 move, par 2, A up"
  press_keys(tab, "H")
  expect tab.texts(css("#status p"))
    == [refusal, "Raise C as A comes down. You can win in 1 more move."]
  press_keys(tab, "U")
  expect tab.texts(css("#status p")) == []
}

test "a link's line doesn't come back with its position, or stay for another level or link" {
  tab = open_link("/#tour/99/0")
  expect notices(tab) == [refusal]
  match each(0..3) {
    0 => press_keys(tab, "AU")
    1 => go_to_level(tab, 2)
    else => tab.visit("/#tour/1/0")
  }

  expect notices(tab) == []
}

test "a game that a link takes the place of comes back by Undo, in every tab on its level" {
  first = open_level(12)
  press_keys(first, "CD")
  second = open_tab(grand_tour)
  second.click("Open the link")
  expect notices(second) == [kept] and position(first) == "Grand Tour: 3 moves, par 7, C up"

  // Opening the link again gives nothing up, so the player's own game is still the one that's kept.
  second.visit(grand_tour)
  second.reload()
  press_keys(second, "UUU")
  expect second.is_visible("Undo brings your game back.")
  press_keys(second, "U")
  expect [first, second].all(tab => position(tab) == "Grand Tour: 2 moves, par 7, D up")
}

test "a link that carries the player's game further leaves their Restart to take back" {
  tab = open_level(12)
  press_keys(tab, "DRBA")
  tab.visit(grand_tour)
  expect position(tab) == "Grand Tour: 3 moves, par 7, C up" and notices(tab) == []
  press_keys(tab, "UUUU")
  expect position(tab) == "Grand Tour: 1 move, par 7, D up"
}

test "a link with no moves opens its level with the player's unfinished game" {
  tab = open_level(12)
  press_keys(tab, "CD")
  go_to_level(tab, 2)
  tab.visit("/#tour/12/0")
  expect position(tab) == "Grand Tour: 2 moves, par 7, D up" and notices(tab) == []
}

test "a link keeps only the score of a game that was won" {
  (link, expected) = each(
    ("/#tour/1/0", "First Closure: 0 moves, par 2, B up"),
    ("/#tour/1/1/CB", "First Closure: 1 move, par 2, C up"),
    (grand_tour, "Grand Tour: 3 moves, par 7, C up"),
  )

  press_keys(open_game(), "AC")
  tab = open_tab(link)
  expect position(tab) == expected and notices(tab) == []
  press_keys(tab, "UUU")
  expect tab.is_disabled("Undo")
  tab.click("Levels")
  expect tab.texts(css(".tile small"))[0] == "par 2, best 2" and tab.count(css(".set-aside")) == 0
}

test "a link opens when there's no room to save it" {
  tab = open_level(2)
  tab.set_storage_full(true)
  tab.visit(grand_tour)
  press_keys(tab, "B")
  expect position(tab) == "Grand Tour: 4 moves, par 7, B up"
}

test "a link opens a daily as soon as its date has begun anywhere" {
  // It's still 28 February in Honolulu. In an hour, 2 March begins on Kiritimati.
  tab = open_blank_tab()
  tab.set_time_zone("Pacific/Honolulu")
  tab.visit("/#daily/2027-03-01/0")
  expect title(tab) == "Daily, 2027-03-01"
  tab.hide()
  wait(59m)
  tab.visit("/#daily/2027-03-02/0")
  expect title(tab) == "Daily, 2027-03-01" and notices(tab) == [refusal]
  wait(1m)
  tab.visit("/#daily/2027-03-02/0")
  expect title(tab) == "Daily, 2027-03-02" and notices(tab) == []
}
