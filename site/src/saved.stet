// What the browser remembers between visits.
import json { Json }
import storage
import ./choice { Choice }
import ./circuit { Move }

// Only the moves are kept. They're played again through the rules, so no saved text can put the
// circuit in a position that it couldn't reach.
pub data Bookmark { choice: Choice = :tour(0), moves: List<Move> = [] }
Bookmark is Json

// The fewest moves that each level has been won in, by its title.
data Records { best: Map<Text, Int> = Map() }
Records is Json

live bookmark_slot = storage.slot("bridge-up.bookmark", Bookmark {})
live records_slot = storage.slot("bridge-up.records", Records {})

pub fn bookmark() -> Bookmark { @bookmark_slot.value }

pub fn set_bookmark(place: Bookmark) { @bookmark_slot.set(place) }

pub fn best(title: Str) -> Int? { @records_slot.value.best.get(title) }

pub fn record_win(title: Str, moves: Int) {
  @records_slot.change(it => it.best[title] = min(moves, it.best.get(title) else moves))
}
