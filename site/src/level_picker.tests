// Choosing a level, and opening a scramble by its number or its date.
import test_tabs { BoundingBox, BrowserTab, css, open_blank_tab, open_tab, wait }
import ./helpers {
  ask_for, choose, go_to_level, is_within, open_game, open_level, play, press_keys, raised, score,
  scramble_field, stored, title, wait_for_ride,
}

with test_tabs

// The lanes, the barges and the riders, as the notes give them.
fn puzzle(tab: BrowserTab) -> Text {
  tab.screen().cut_text("What each bridge would do").1 else panic("the notes are missing")
}

test "choosing the level that's being played keeps its moves" {
  tab = open_game()
  play(tab, "A")
  tab.click("Levels")
  tab.click(css(".tile[aria-current=true]"))
  expect score(tab) == "1 move, par 2"
}

test "today's scramble is the same for everyone, and outlasts a reload" {
  mine = open_game()
  theirs = open_tab("/", browser: "friend")
  for tab in [mine, theirs] { choose(tab, "Today's scramble") }

  mine.reload()
  expect mine.texts(css(".brief h2"))[0].starts_with("Daily, 20")
  expect mine.screen() == theirs.screen()
}

test "the daily scramble changes at the player's own midnight" {
  // The clock starts just after 09:00 UTC on 1 March, which is 23:00 the day before in Honolulu.
  tab = open_blank_tab()
  tab.set_time_zone("Pacific/Honolulu")
  tab.visit("/")
  choose(tab, "Today's scramble")
  expect title(tab) == "Daily, 2027-02-28"
  yesterday = puzzle(tab)

  tab.hide()
  wait(1h)
  tab.show()
  tab.reload()
  expect title(tab) == "Daily, 2027-02-28" and puzzle(tab) == yesterday
  choose(tab, "Today's scramble")
  expect title(tab) == "Daily, 2027-03-01" and puzzle(tab) != yesterday
}

test "either kind of new scramble is another each time, and a reload keeps it" {
  set_time_limit(120s)
  button = each("New scramble", "New tide scramble")
  tab = open_game()
  var titles = Set<Text>(), puzzles = Set<Text>()
  for _ in 0..5 {
    choose(tab, button)
    expect titles.add(title(tab)) and puzzles.add(puzzle(tab))
  }

  play(tab, tab.texts(css(".bridge:not(.up)"))[0])
  before = (title(tab), score(tab), puzzle(tab))
  tab.reload()
  expect (title(tab), score(tab), puzzle(tab)) == before and score(tab).starts_with("1 move,")
}

const accepted =
  "Type a number from 1 to 65535, or a date from 2027-01-01 up to today, as YYYY-MM-DD. "
    + "For a tide scramble, put T directly before its number, as in T7."

test "a scramble that was won can be opened again by its number" {
  tab = open_game()
  tab.click("Levels")
  tab.type(scramble_field, " 065535 ")
  tab.press("enter")
  expect (title(tab), score(tab)) == ("Scramble 65535", "0 moves, par 5")
  expect tab.texts(css(".brief p"))
    == ["A friend can open this one by its number, in Levels. There's always a way to make par."]
  play(tab, "CBDCD")
  expect tab.texts(css(".win p")) == ["5 moves. It can't be done in fewer."]
  go_to_level(tab, 1)
  ask_for(tab, "65535")
  expect score(tab) == "0 moves, par 5" and tab.texts(css(".brief small")) == ["best 5"]
}

test "a tide scramble opens by T and its number, for everyone, and apart from the ordinary one" {
  set_time_limit(120s)
  (tab, theirs) = (open_game(), open_tab("/", browser: "friend"))
  ask_for(tab, " t007 ")
  ask_for(theirs, "T7")
  expect title(tab) == "Tide scramble 7" and tab.screen() == theirs.screen()
  expect tab.texts(css(".brief p"))
    == ["A friend can open this one by typing T7 in Levels. There's always a way to make par."]
  for _ in 0..6 {
    tab.press("h")
    tab.click(css(".suggested"))
  }

  wait_for_ride()
  expect tab.texts(css(".win p")) == ["6 moves. It can't be done in fewer."]
  ask_for(tab, "7")
  expect (title(tab), score(tab)) == ("Scramble 7", "0 moves, par 6")
  expect tab.texts(css(".brief small")).is_empty()
  ask_for(tab, "T7")
  expect tab.texts(css(".brief small")) == ["best 6"]
}

test "a scramble that's opened by its number has its unfinished game, and its Restart" {
  tab = open_game()
  ask_for(tab, "65535")
  press_keys(tab, "CBRD")
  go_to_level(tab, 1)
  for _ in 0..2 {
    ask_for(tab, "65535")
    expect (raised(tab), score(tab)) == ("D", "1 move, par 5")
  }

  press_keys(tab, "UU")
  expect (raised(tab), score(tab)) == ("B", "2 moves, par 5")
}

test "a daily can be opened by its date, and today's is the same game as Today's scramble" {
  tab = open_game()
  ask_for(tab, "2027-01-01")
  expect (title(tab), score(tab)) == ("Daily, 2027-01-01", "0 moves, par 6")
  play(tab, "BABDCB")
  expect tab.texts(css(".win p")) == ["6 moves. It can't be done in fewer."]

  choose(tab, "Today's scramble")
  play(tab, "A")
  before = tab.screen()
  go_to_level(tab, 1)
  ask_for(tab, "2027-03-01")
  expect tab.screen() == before and score(tab) == "1 move, par 6"
}

test "anything else is refused, and Levels and the game stay as they were" {
  tab = open_level(12)
  play(tab, "BA")
  before = (tab.screen(), stored(tab))
  tab.click("Levels")
  others = ["", "0", "65536", "-3", "1.5", "bread", "2027-1-5", "2026-12-31", "2027-02-30"]
  for text in others[..] + ["T", "T0", "T65536", "T 7", "TT7", "T2027-01-01"] {
    tab.type(scramble_field, text)
    expect not tab.is_visible(accepted)
    tab.click("Open")
    expect tab.is_visible(accepted) and tab.value(scramble_field) == text
  }

  tab.type(scramble_field, "2027-03-02")
  tab.press("enter")
  expect tab.is_visible("That daily isn't out yet. {accepted}")
    and tab.value(scramble_field) == "2027-03-02"
  tab.click("Close")
  expect (tab.screen(), stored(tab)) == before
}

test "a daily comes out at the player's own midnight, even while Levels is open" {
  // It's 23:00 on 28 February in Honolulu, though March has begun in UTC.
  tab = open_blank_tab()
  tab.set_time_zone("Pacific/Honolulu")
  tab.visit("/")
  ask_for(tab, "2027-03-01")
  expect tab.is_visible("That daily isn't out yet. {accepted}")
  tab.hide()
  wait(1h)
  tab.show()
  tab.click("Open")
  expect title(tab) == "Daily, 2027-03-01"
}

test "typing in the field presses no bridge and works no shortcut" {
  tab = open_level(12)
  play(tab, "BA")
  before = tab.screen()
  tab.click("Levels")
  tab.focus(scramble_field)
  press_keys(tab, "breadhul?")
  expect tab.value(scramble_field) == "breadhul?"
  tab.click("Close")
  expect tab.screen() == before
}

test "on a phone, Levels leaves the keyboard down, and a refusal is in view" {
  tab = open_blank_tab()
  tab.add_touch_screen()
  tab.resize(320, 568)
  tab.visit("/")

  // On a scramble there's no current tile to take the focus.
  for _ in 0..2 {
    tab.tap("Levels")
    expect tab.count(css(".tile:focus")) == 1 and not tab.is_focused(scramble_field)
    tab.tap("New scramble")
  }

  tab.tap("Levels")
  tab.type(scramble_field, "2027-03-02")

  // The field is the last thing in view, so the sentence starts out below the edge.
  (picker, input) = (tab.bounding_box(css(".choices")), tab.bounding_box(css(".lookup input")))
  tab.scroll_by(css(".choices"), 0.0, input.y + input.height + 4.0 - picker.y - picker.height)
  tab.press("enter")
  wait(500ms)
  refusal = tab.bounding_box(css(".lookup p"))
  expect picker.y <= refusal.y and refusal.y + refusal.height <= picker.y + picker.height
  expect not tab.overflows_horizontally(css(".picker"))
  expect not tab.overflows_horizontally(css(".choices"))
}

test "on a phone, Levels opens with Today's scramble and the current level in view" {
  set_time_limit(120s)
  tab = open_level(each(1, 12, 20))
  for (width, height) in [(320, 568), (844, 390)] {
    tab.resize(width, height)
    tab.click("Levels")
    wait(500ms)
    (picker, choices) = (tab.bounding_box(css(".picker")), tab.bounding_box(css(".choices")))
    expect is_within(picker, BoundingBox { x: 0.0, y: 0.0, width: F64(width), height: F64(height) })
    expect is_within(tab.bounding_box(css(".tile[aria-current=true]")), choices)
    for label in ["Today's scramble", "New scramble", "New tide scramble", "Close"] {
      expect is_within(tab.bounding_box(label), picker)
        and not tab.bounding_box(label).overlaps(choices)
    }

    tab.click("Close")
  }
}
