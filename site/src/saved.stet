// What the browser remembers between visits.
import json { Json }
import storage
import ./bookmark { Bookmark }
import ./choice { Choice }
import ./circuit { Move }

// The fewest moves that each level has been won in, by its title.
data Records { best: Map<Text, Int> = Map() }
Records is Json

live bookmark_slot = storage.slot("bridge-up.bookmark", Bookmark())
live records_slot = storage.slot("bridge-up.records", Records {})

pub fn last_choice() -> Choice { @bookmark_slot.value.choice }

pub fn moves_in(choice: Choice) -> List<Move> { @bookmark_slot.value.moves_in(choice) }

pub fn keep(choice: Choice, moves: [Move]) { @bookmark_slot.change(it => it.keep(choice, moves)) }

pub fn best(title: Str) -> Int? { @records_slot.value.best.get(title) }

pub fn record_win(title: Str, moves: Int) {
  @records_slot.change(it => it.best[title] = min(moves, it.best.get(title) else moves))
}
