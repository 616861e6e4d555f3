// Two tabs that act at once. A tab that's busy or loading hears nothing of another's saves, so it
// works from what was stored before them, and its own saves then land on top.
import test_tabs { BrowserTab, open_tab }
import ./helpers {
  go_to_level, open_game, open_level, play, position, press_keys, stored, undo_all,
}

with test_tabs

type Errand = keys(Text) | open(level: Int) | link_here(Text) | link_in_new_tab(Text)

fn run(tab: BrowserTab, errand: Errand) {
  match errand {
    :keys(letters) => press_keys(tab, letters)
    :open(level) => go_to_level(tab, level)
    :link_here(link) => tab.visit(link)
    :link_in_new_tab(link) => open_tab(link).close()
  }
}

// Runs `steps`, and gives each key that they saved or removed, with what it then holds. Each text
// first gets a space at its end, which JSON ignores, so that even a save of the same value shows.
fn saves_of(tab: BrowserTab, steps: fn()) -> Map<Text, Text?> {
  for key, text in stored(tab) {
    if text is some(json) { tab.store(:local, key, "{json} ") }
  }

  before = stored(tab)
  steps()
  keys = (before.keys() + tab.stored_keys(:local)).filter(
    key => tab.stored(:local, key) != (before.get(key) else none)
  )
  Map.of(keys, key => (copy key, tab.stored(:local, key)))
}

// `player` presses `keys`, and is closed. `other` runs its errand without having heard of that, and
// where both saved a key, its text stands.
fn race(player: BrowserTab, keys: Str, other: BrowserTab, errand: Errand) {
  before = stored(other)
  early = saves_of(other, () => press_keys(player, keys))
  player.close()
  for key, _ in early { other.store(:local, key, before.get(key) else none) }

  late = saves_of(other, () => run(other, errand))
  for key, text in early {
    if not late.has(key) { other.store(:local, key, text) }
  }
}

fn levels_saved_by(tab: BrowserTab, errand: Errand) -> List<Text> {
  saves_of(tab, () => run(tab, errand)).keys().filter(key => key.starts_with("bridge-up.level/"))
}

// test/tabs.py does the same in the built page, where it sees every call that writes.
test "opening a level saves no level, and a move saves only its own" {
  tab = open_level(12)
  press_keys(tab, "BA")
  go_to_level(tab, 2)
  for errand in [Errand.open(12), :link_here("/#tour/12/0"), :link_here("/#tour/12/2/BAAB")] {
    expect levels_saved_by(tab, errand) == []
      and position(tab) == "Grand Tour: 2 moves, par 7, A up"
  }

  expect levels_saved_by(tab, :keys("C")) == ["bridge-up.level/tour/12"]
}

// Every kind of save that a tab on Grand Tour can make, and links in tabs of their own.
const errands: List<Errand> = [
  :keys("D"),
  :keys("R"),
  :keys("UUU"),
  :keys("CBCDA"),
  :open(2),
  :link_here("/#tour/12/3/BAABCA"),
  :link_in_new_tab("/#tide-tour/2/1/BA"),
  :link_in_new_tab("/#scramble/7/0"),
]

// What's left on First Closure, when `keys` follow `earlier` there just as an errand is run.
fn left_after(earlier: Str, keys: Str, errand: Errand) -> Text {
  other = open_level(12)
  press_keys(other, "DRBA")
  player = open_level(1)
  press_keys(player, earlier)
  race(player, keys, other, errand)
  go_to_level(other, 1)
  undo_all(other)
}

test "nothing that's done on another level takes a move, whatever the timing" {
  set_time_limit(120s)
  expect left_after("ARC", "B", errands[each(0..errands.size)]) == "2B 1C 0B 1A 0B"
}

test "nothing that's done on another level takes a Restart, whatever the timing" {
  set_time_limit(120s)
  expect left_after("CB", "R", errands[each(0..errands.size)]) == "0B 2B 1C 0B"
}

test "nothing that's done on another level takes a game whose win has just been undone" {
  set_time_limit(120s)
  expect left_after("AC", "U", errands[each(0..errands.size)]) == "1A 0B"
}

test "a link that's opened over a win takes no move from that level" {
  (player, other) = (open_game(), open_game())
  press_keys(player, "AC")
  race(player, "U", other, :link_here("/#tour/12/0"))
  go_to_level(other, 1)
  expect undo_all(other) == "1A 0B"
}

test "a tab that's showing a win keeps its card until there's another move on its level" {
  set_time_limit(120s)
  errand = each(
    Errand.open(1),
    Errand.open(2),
    Errand.link_here("/#tour/1/0"),
    Errand.link_in_new_tab("/#tour/12/3/BAABCA"),
  )

  (player, other) = (open_game(), open_game())
  play(player, "AC")
  run(other, errand)
  expect player.is_visible("All together now!")
  go_to_level(other, 1)
  expect undo_all(other) == "0B" and player.is_visible("All together now!")
  press_keys(other, "C")
  expect undo_all(player) == "1C 0B"
}

test "a tab that only opens a level, or leaves it, takes no move from it" {
  set_time_limit(120s)
  errand: Errand = each(
    :link_in_new_tab("/#tour/1/0"),
    :link_in_new_tab("/#tour/1/1/CB"),
    :link_in_new_tab("/"),
    :open(2),
  )

  (player, other) = (open_game(), open_game())
  press_keys(player, "C")
  race(player, "B", other, errand)
  go_to_level(other, 1)
  expect undo_all(other) == "2B 1C 0B"
}
