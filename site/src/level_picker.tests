import test_tabs { BoundingBox, BrowserTab, css, open_blank_tab, open_tab, wait }
import ./helpers {
  ask_for, choose, go_to_level, is_within, open_game, open_level, play, press_keys, raised, score,
  scramble_field, stored, title, wait_for_ride,
}

with test_tabs

// The lanes, the barges and the riders, as the notes give them.
fn puzzle(tab: BrowserTab) -> Text {
  tab.screen().cut_text("What each bridge would do").1 else panic("the notes are missing")
}

test "a win leads on to the next level, and only the best one is remembered" {
  tab = open_game()
  play(tab, "ABC")
  tab.click("Play again")
  play(tab, "AC")
  tab.click("Play again")
  play(tab, "ABC")
  tab.click("Next level")
  expect tab.texts(css(".brief h2")) == ["Three Abreast"] and score(tab) == "0 moves, par 3"
  expect tab.texts(css(".brief small")) == ["2 of 12"]

  tab.reload()
  tab.click("Levels")
  expect tab.texts(css(".tile small"))[..2] == ["par 2, best 2", "par 3"]
  expect tab.texts(css(".picker h2 small"))[0] == "3 of 36 stars"
}

test "a game carries on after a reload, and can still be undone" {
  tab = open_level(2)
  play(tab, "DB")
  tab.reload()
  expect (raised(tab), score(tab)) == ("B", "2 moves, par 3")
  tab.click("Undo")
  tab.reload()
  expect (raised(tab), score(tab)) == ("D", "1 move, par 3")
}

test "choosing the level that's being played keeps its moves" {
  tab = open_game()
  play(tab, "A")
  tab.click("Levels")
  tab.click(css(".tile[aria-current=true]"))
  expect score(tab) == "1 move, par 2"
}

test "a damaged bookmark does no harm" {
  tab = open_game()
  for text in [`{"choice": {"tour": 99}}`, `{"moves": [{"raise": -1, "lower": 7}]}`, "?"] {
    tab.store(:local, "bridge-up.bookmark", text)
    tab.reload()
    expect (raised(tab), score(tab)) == ("B", "0 moves, par 2")
  }
}

test "a saved best below par counts as none until the level is won, and the other scores stay" {
  tab = open_game()
  tab.store(:local, "bridge-up.records", `{"best": {"First Closure": -4, "Three Abreast": 3}}`)
  tab.reload()
  expect tab.texts(css(".brief small")) == ["1 of 12"]
  tab.click("Levels")
  expect tab.texts(css(".tile small"))[..2] == ["par 2", "par 3, best 3"]
  expect tab.count(css(".earned")) == 3 and tab.texts(css(".picker h2 small"))[0] == "3 of 36 stars"
  tab.click("Close")
  play(tab, "AC")
  expect tab.texts(css(".brief small")) == ["1 of 12 · best 2"]
  tab.click("Levels")
  expect tab.texts(css(".picker h2 small"))[0] == "6 of 36 stars"
}

test "wins in two tabs are both kept" {
  first = open_game()
  second = open_level(2)
  play(first, "AC")
  play(second, "DBA")
  first.click("Levels")
  expect first.texts(css(".picker h2 small"))[0] == "6 of 36 stars"
}

test "with two bridges up, the player can pick which comes down" {
  tab = open_level(9)
  expect raised(tab) == "CD" and tab.is_visible("Bridge C comes down next")
  tab.click("Lower bridge D next")
  expect score(tab) == "0 moves, par 4"
  play(tab, "A")
  expect raised(tab) == "AC" and tab.is_visible("Bridge C comes down next")
}

test "today's scramble is the same for everyone, and outlasts a reload" {
  mine = open_game()
  theirs = open_tab("/", browser: "friend")
  for tab in [mine, theirs] { choose(tab, "Today's scramble") }

  mine.reload()
  expect mine.texts(css(".brief h2"))[0].starts_with("Daily, 20")
  expect mine.screen() == theirs.screen()
}

test "the daily scramble changes at the player's own midnight" {
  // The clock starts just after 09:00 UTC on 1 March, which is 23:00 the day before in Honolulu.
  tab = open_blank_tab()
  tab.set_time_zone("Pacific/Honolulu")
  tab.visit("/")
  choose(tab, "Today's scramble")
  expect title(tab) == "Daily, 2027-02-28"
  yesterday = puzzle(tab)

  tab.hide()
  wait(1h)
  tab.show()
  tab.reload()
  expect title(tab) == "Daily, 2027-02-28" and puzzle(tab) == yesterday
  choose(tab, "Today's scramble")
  expect title(tab) == "Daily, 2027-03-01" and puzzle(tab) != yesterday
}

test "either kind of new scramble is another each time, and a reload keeps it" {
  set_time_limit(120s)
  button = each("New scramble", "New tide scramble")
  tab = open_game()
  var titles = Set<Text>(), puzzles = Set<Text>()
  for _ in 0..5 {
    choose(tab, button)
    expect titles.add(title(tab)) and puzzles.add(puzzle(tab))
  }

  play(tab, tab.texts(css(".bridge:not(.up)"))[0])
  before = (title(tab), score(tab), puzzle(tab))
  tab.reload()
  expect (title(tab), score(tab), puzzle(tab)) == before and score(tab).starts_with("1 move,")
}

test "Grand Tour leads on to the tide tour" {
  tab = open_level(12)
  play(tab, "BACBCDA")
  expect tab.texts(css(".win p")) == ["7 moves. It can't be done in fewer."]
  tab.click("Next level")
  expect (title(tab), score(tab)) == ("Last Chance", "0 moves, par 3")
  expect tab.texts(css(".brief small")) == ["1 of 8"]
}

test "the last tide level leads on to a tide scramble" {
  tab = open_level(20)
  play(tab, "ADBABACD")
  expect tab.texts(css(".win p")) == ["8 moves. It can't be done in fewer."]
  expect tab.texts(css(".brief small")) == ["8 of 8 · best 8"]
  tab.click("New tide scramble")
  expect title(tab).starts_with("Tide scramble ") and score(tab).starts_with("0 ")
}

test "winning a scramble leads on to another of its kind" {
  set_time_limit(120s)
  (button, kind) = each(("New scramble", "Scramble "), ("New tide scramble", "Tide scramble "))
  tab = open_game()
  choose(tab, button)
  expect tab.texts(css(".brief h2"))[0].starts_with(kind) and score(tab).starts_with("0 ")

  first = title(tab)
  par = score(tab).cut_text("par ").1?.to_int() else panic("there's no par")
  for _ in 0..par {
    tab.click("Hint")
    tab.click(css(".suggested"))
  }

  wait_for_ride()
  expect tab.texts(css(".win p")) == ["{par} moves. It can't be done in fewer."]
  tab.click(button)
  expect title(tab).starts_with(kind) and title(tab) != first
}

test "a restart outlasts a reload" {
  tab = open_level(2)
  play(tab, "DB")
  tab.click("Restart")
  tab.reload()
  expect (raised(tab), score(tab)) == ("C", "0 moves, par 3")
}

test "only a win earns stars, and a long one earns fewer" {
  tab = open_game()
  play(tab, "ABABABABAB")
  tab.click("Levels")
  expect tab.texts(css(".tile small"))[0] == "par 2"
  tab.click("Close")
  tab.click("Restart")
  play(tab, "ABC")
  tab.click("Levels")
  expect tab.texts(css(".tile small"))[0] == "par 2, best 3"
  expect tab.texts(css(".picker h2 small"))[0] == "2 of 36 stars"

  // Choosing a level that has just been won starts it again.
  tab.click(css(".tile[aria-current=true]"))
  expect score(tab) == "0 moves, par 2"
}

test "the best score on today's scramble can be seen again" {
  tab = open_game()
  choose(tab, "Today's scramble")
  expect tab.texts(css(".brief small")).is_empty()
  for _ in 0..6 {
    tab.click("Hint")
    tab.click(css(".suggested"))
  }

  choose(tab, "New scramble")
  tab.reload()
  choose(tab, "Today's scramble")
  expect score(tab) == "0 moves, par 6" and tab.texts(css(".brief small")) == ["best 6"]
}

test "every kind of level shows the best score that's saved for it" {
  (choice, name) = each(
    (`{"tour": 1}`, "Three Abreast"),
    (`{"daily": "2026-12-31"}`, "Daily, 2026-12-31"),
    (`{"scramble": 7}`, "Scramble 7"),
  )

  tab = open_game()
  tab.store(:local, "bridge-up.bookmark", "\{\"choice\": {choice}}")
  tab.store(:local, "bridge-up.records", "\{\"best\": \{\"First Closure\": 2, \"{name}\": 9}}")
  tab.reload()
  expect title(tab) == name and tab.texts(css(".brief small")).any(it => it.ends_with("best 9"))
}

const accepted =
  "Type a number from 1 to 65535, or a date from 2027-01-01 up to today, as YYYY-MM-DD. "
    + "For a tide scramble, put T directly before its number, as in T7."

test "a scramble that was won can be opened again by its number" {
  tab = open_game()
  tab.click("Levels")
  tab.type(scramble_field, " 065535 ")
  tab.press("enter")
  expect (title(tab), score(tab)) == ("Scramble 65535", "0 moves, par 5")
  expect tab.texts(css(".brief p"))
    == ["A friend can open this one by its number, in Levels. There's always a way to make par."]
  play(tab, "CBDCD")
  expect tab.texts(css(".win p")) == ["5 moves. It can't be done in fewer."]
  go_to_level(tab, 1)
  ask_for(tab, "65535")
  expect score(tab) == "0 moves, par 5" and tab.texts(css(".brief small")) == ["best 5"]
}

test "a tide scramble opens by T and its number, for everyone, and apart from the ordinary one" {
  set_time_limit(120s)
  (tab, theirs) = (open_game(), open_tab("/", browser: "friend"))
  ask_for(tab, " t007 ")
  ask_for(theirs, "T7")
  expect title(tab) == "Tide scramble 7" and tab.screen() == theirs.screen()
  expect tab.texts(css(".brief p"))
    == ["A friend can open this one by typing T7 in Levels. There's always a way to make par."]
  for _ in 0..6 {
    tab.press("h")
    tab.click(css(".suggested"))
  }

  wait_for_ride()
  expect tab.texts(css(".win p")) == ["6 moves. It can't be done in fewer."]
  ask_for(tab, "7")
  expect (title(tab), score(tab)) == ("Scramble 7", "0 moves, par 6")
  expect tab.texts(css(".brief small")).is_empty()
  ask_for(tab, "T7")
  expect tab.texts(css(".brief small")) == ["best 6"]
}

test "a scramble that's opened by its number has its unfinished game, and its Restart" {
  tab = open_game()
  ask_for(tab, "65535")
  press_keys(tab, "CBRD")
  go_to_level(tab, 1)
  for _ in 0..2 {
    ask_for(tab, "65535")
    expect (raised(tab), score(tab)) == ("D", "1 move, par 5")
  }

  press_keys(tab, "UU")
  expect (raised(tab), score(tab)) == ("B", "2 moves, par 5")
}

test "a daily can be opened by its date, and today's is the same game as Today's scramble" {
  tab = open_game()
  ask_for(tab, "2027-01-01")
  expect (title(tab), score(tab)) == ("Daily, 2027-01-01", "0 moves, par 6")
  play(tab, "BABDCB")
  expect tab.texts(css(".win p")) == ["6 moves. It can't be done in fewer."]

  choose(tab, "Today's scramble")
  play(tab, "A")
  before = tab.screen()
  go_to_level(tab, 1)
  ask_for(tab, "2027-03-01")
  expect tab.screen() == before and score(tab) == "1 move, par 6"
}

test "anything else is refused, and Levels and the game stay as they were" {
  tab = open_level(12)
  play(tab, "BA")
  before = (tab.screen(), stored(tab))
  tab.click("Levels")
  others = ["", "0", "65536", "-3", "1.5", "bread", "2027-1-5", "2026-12-31", "2027-02-30"]
  for text in others[..] + ["T", "T0", "T65536", "T 7", "TT7", "T2027-01-01"] {
    tab.type(scramble_field, text)
    expect not tab.is_visible(accepted)
    tab.click("Open")
    expect tab.is_visible(accepted) and tab.value(scramble_field) == text
  }

  tab.type(scramble_field, "2027-03-02")
  tab.press("enter")
  expect tab.is_visible("That daily isn't out yet. {accepted}")
    and tab.value(scramble_field) == "2027-03-02"
  tab.click("Close")
  expect (tab.screen(), stored(tab)) == before
}

test "a daily comes out at the player's own midnight, even while Levels is open" {
  // It's 23:00 on 28 February in Honolulu, though March has begun in UTC.
  tab = open_blank_tab()
  tab.set_time_zone("Pacific/Honolulu")
  tab.visit("/")
  ask_for(tab, "2027-03-01")
  expect tab.is_visible("That daily isn't out yet. {accepted}")
  tab.hide()
  wait(1h)
  tab.show()
  tab.click("Open")
  expect title(tab) == "Daily, 2027-03-01"
}

test "typing in the field presses no bridge and works no shortcut" {
  tab = open_level(12)
  play(tab, "BA")
  before = tab.screen()
  tab.click("Levels")
  tab.focus(scramble_field)
  press_keys(tab, "breadhul?")
  expect tab.value(scramble_field) == "breadhul?"
  tab.click("Close")
  expect tab.screen() == before
}

test "on a phone, Levels leaves the keyboard down, and a refusal is in view" {
  tab = open_blank_tab()
  tab.add_touch_screen()
  tab.resize(320, 568)
  tab.visit("/")

  // On a scramble there's no current tile to take the focus.
  for _ in 0..2 {
    tab.tap("Levels")
    expect tab.count(css(".tile:focus")) == 1 and not tab.is_focused(scramble_field)
    tab.tap("New scramble")
  }

  tab.tap("Levels")
  tab.type(scramble_field, "2027-03-02")

  // The field is the last thing in view, so the sentence starts out below the edge.
  (picker, input) = (tab.bounding_box(css(".choices")), tab.bounding_box(css(".lookup input")))
  tab.scroll_by(css(".choices"), 0.0, input.y + input.height + 4.0 - picker.y - picker.height)
  tab.press("enter")
  wait(500ms)
  refusal = tab.bounding_box(css(".lookup p"))
  expect picker.y <= refusal.y and refusal.y + refusal.height <= picker.y + picker.height
  expect not tab.overflows_horizontally(css(".picker"))
  expect not tab.overflows_horizontally(css(".choices"))
}

test "on a phone, Levels opens with Today's scramble and the current level in view" {
  set_time_limit(120s)
  tab = open_level(each(1, 12, 20))
  for (width, height) in [(320, 568), (844, 390)] {
    tab.resize(width, height)
    tab.click("Levels")
    wait(500ms)
    (picker, choices) = (tab.bounding_box(css(".picker")), tab.bounding_box(css(".choices")))
    expect is_within(picker, BoundingBox { x: 0.0, y: 0.0, width: F64(width), height: F64(height) })
    expect is_within(tab.bounding_box(css(".tile[aria-current=true]")), choices)
    for label in ["Today's scramble", "New scramble", "New tide scramble", "Close"] {
      expect is_within(tab.bounding_box(label), picker)
        and not tab.bounding_box(label).overlaps(choices)
    }

    tab.click("Close")
  }
}
