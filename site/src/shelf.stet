// Each level's progress, under a key of its own in the browser's storage. A browser has no lock on
// that, and a tab that's busy hears nothing of the others. So a key that two levels shared would
// let a save on one undo a move on the other.
import json
import storage
import ./bookmark { Bookmark }
import ./choice { Choice }
import ./progress { Progress }

const key_prefix = "bridge-up.level/"

fn key_of(choice: Choice) -> Text {
  (kind, which) = choice.name()
  "{key_prefix}{kind}/{which}"
}

fn choice_of(key: Str) -> Choice? {
  (kind, which) = (try key.strip_prefix(key_prefix)).cut('/')
  Choice.named(kind, try which)
}

// So no two levels share a key.
pub proof fn key_names_its_level(choice: Choice) {
  claim if key_of(choice) returns key { choice_of(key) == some(choice) }
}

// `stored` is what the level's key held when it was last read or written. If there was no room for
// a change since then, `progress` has it all the same.
data Entry { progress: Progress, stored: Text?, is_saved: Bool = true }

var entries = read_entries(Map())

// It stands in for any level that has no key.
live old_slot = storage.slot("bridge-up.bookmark", Bookmark())
pub live bookmark = @old_slot.value

live other_tabs = storage.watch(key_prefix, on.outside_change: read_again())

// A tab that's frozen, or kept for the Back button, hears of no saves until it looks again.
task catch_up {
  loop {
    await Window.wait_for(["visibilitychange", "pageshow"])
    read_again()
    @old_slot.read_again()
  }
}

fn read_again() { @entries = read_entries(@entries) }

// An entry stands until another tab changes its key.
fn read_entries(known: Map<Choice, Entry>) -> Map<Choice, Entry> {
  var found = Map<Choice, Entry>()
  unsaved = known.filter((_, entry) => not entry.is_saved).keys()
  for choice in Storage.keys(:local).filter_map(key => choice_of(key)) + unsaved {
    stored = Storage.get(:local, key_of(choice))
    if known.get(choice) is some(entry) and entry.stored == stored {
      found[choice] = entry
    } else if stored is some(text) and json.try_decode<Progress>(text) is some(progress) {
      found[choice] = Entry { progress, stored }
    }
  }

  found
}

// Every level that may have a game. Some may come twice.
pub fn choices() -> List<Choice> { @entries.keys() + @bookmark.choices() }

pub fn is_from_bookmark(choice: Choice) -> Bool { not @entries.has(choice) }

pub fn progress_in(choice: Choice) -> Progress {
  @entries.get(choice)?.progress else @bookmark.progress_in(choice)
}

// Nothing is written unless something changes, so to open a level can't undo another tab's move.
pub fn change<R: Owned>(choice: Choice, make_change: pure fn(edit Progress) -> R) -> R {
  read_again()
  var progress = progress_in(choice)
  answer = make_change(edit progress)
  if progress != progress_in(choice) {
    @entries[choice] = Entry {
      progress,
      stored: Storage.get(:local, key_of(choice)),
      is_saved: false,
    }
  }

  save()
  answer
}

pub live has_failed = @entries.any((_, entry) => not entry.is_saved)

pub fn try_again() {
  read_again()
  save()
}

fn save() {
  for choice in @entries.keys() {
    edit entry = @entries[choice]
    if entry.is_saved { continue }

    // A level with nothing in it needs a key only to hide what the bookmark has.
    is_blank = entry.progress == Progress {} and @bookmark.progress_in(choice) == Progress {}
    text = if is_blank { none } else { some(json.encode(entry.progress)) }
    entry.is_saved = Storage.set(:local, key_of(choice), text)
    if entry.is_saved { entry.stored = text }
  }
}
