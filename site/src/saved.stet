// The games and scores that the browser remembers. No other file reads or writes them.
//
// Each level's progress has a key of its own. A browser has no lock on its storage, and a tab
// that's busy hears nothing of the others. So a key that two levels shared would let a save on one
// undo a move on the other.
import json
import storage
import ./bookmark { Bookmark }
import ./choice { Choice }
import ./level { Level }
import ./progress { Progress, SavedGame }
import ./records { Records }

const key_prefix = "bridge-up.level/"

// `stored` is what the level's key held when it was last read or written. If there was no room for
// a change since then, `progress` has it all the same.
data Entry { progress: Progress, stored: Text?, is_saved: Bool = true }

var entries = read_entries(Map())

// The level that was last played or opened, and then the others that have a game, newest first.
// Tabs may save over each other here, which costs only the order.
live recent_slot = storage.slot("bridge-up.recent", List<Choice>(), shows_notice: false)

// A reload comes back to this tab's own level, whatever other tabs have opened since.
live tab_choice_slot =
  storage.slot("bridge-up.choice", Choice.tour(0), area: :tab, shows_notice: false)

live records_slot = storage.slot("bridge-up.records", Records())

// What earlier builds saved. It answers whatever the keys above can't.
live bookmark_slot = storage.slot("bridge-up.bookmark", Bookmark())
live bookmark = @bookmark_slot.value

pub fn progress_in(choice: Choice) -> Progress {
  @entries.get(choice)?.progress else @bookmark.progress_in(choice)
}

fn is_won(choice: Choice) -> Bool {
  @entries.get(choice)?.progress.game.is_won else @bookmark.is_won_in(choice, @records_slot.value)
}

pub fn last_choice() -> Choice {
  @tab_choice_slot.found else @recent_slot.value.first() else @bookmark.choice
}

// Nothing is written unless something changes, so to open a level can't undo another tab's move.
pub fn change<R: Owned>(choice: Choice, make_change: pure fn(edit Progress) -> R) -> R {
  read_again()
  var progress = progress_in(choice)
  answer = make_change(edit progress)
  if progress != progress_in(choice) {
    @entries[choice] = Entry {
      progress,
      stored: Storage.get(:local, key_of(choice)),
      is_saved: false,
    }
  }

  write_unsaved()
  answer
}

pub live has_failed = @entries.any((_, entry) => not entry.is_saved)

pub fn try_again() {
  read_again()
  write_unsaved()
}

// Makes `choice` the level that this tab reloads on, and the newest of those to go back to.
pub fn visit(choice: Choice) {
  @tab_choice_slot.set(choice)
  @recent_slot.read_again()
  if @recent_slot.value.first() != choice { @recent_slot.set([choice] + begun_besides(choice)) }
}

// Every unfinished game, apart from the one in `choice`, newest first.
pub fn games_besides(choice: Choice) -> List<(Choice, SavedGame)> {
  begun_besides(choice)
    .filter(other => not is_won(other))
    .map(other => (other, progress_in(other).game))
}

fn begun_besides(choice: Choice) -> List<Choice> {
  var begun = List<Choice>()
  for other in Set.of(@recent_slot.value + @entries.keys() + @bookmark.choices()) {
    if other != choice and not progress_in(other).game.moves.is_empty() { begun.push(other) }
  }

  begun
}

pub fn best(level: Level) -> Int? { @records_slot.value.best_in(level) }

pub fn record_win(level: Level, moves: Int) { @records_slot.change(it => it.add_win(level, moves)) }

fn key_of(choice: Choice) -> Text {
  (kind, which) = choice.name()
  "{key_prefix}{kind}/{which}"
}

fn choice_of(key: Str) -> Choice? {
  (kind, which) = (try key.strip_prefix(key_prefix)).cut('/')
  Choice.named(kind, try which)
}

// So no two levels share a key.
pub proof fn key_names_its_level(choice: Choice) {
  claim if key_of(choice) returns key { choice_of(key) == some(choice) }
}

live other_tabs = storage.watch(key_prefix, on.outside_change: read_again())

// A tab that's frozen, or kept for the Back button, hears of no saves until it looks again.
task catch_up {
  loop {
    await Window.wait_for(["visibilitychange", "pageshow"])
    read_again()
    @bookmark_slot.read_again()
  }
}

fn read_again() { @entries = read_entries(@entries) }

// An entry stands until another tab changes its key.
fn read_entries(known: Map<Choice, Entry>) -> Map<Choice, Entry> {
  var found = Map<Choice, Entry>()
  unsaved = known.filter((_, entry) => not entry.is_saved).keys()
  for choice in Storage.keys(:local).filter_map(key => choice_of(key)) + unsaved {
    stored = Storage.get(:local, key_of(choice))
    if known.get(choice) is some(entry) and entry.stored == stored {
      found[choice] = entry
    } else if stored is some(text) and json.try_decode<Progress>(text) is some(progress) {
      found[choice] = Entry { progress, stored }
    }
  }

  found
}

fn write_unsaved() {
  for choice in @entries.keys() {
    edit entry = @entries[choice]
    if entry.is_saved { continue }

    // A level with nothing in it needs a key only to hide what the bookmark has.
    is_blank = entry.progress == Progress {} and @bookmark.progress_in(choice) == Progress {}
    text = if is_blank { none } else { some(json.encode(entry.progress)) }
    entry.is_saved = Storage.set(:local, key_of(choice), text)
    if entry.is_saved { entry.stored = text }
  }
}
