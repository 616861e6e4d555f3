// What the browser remembers between visits.
import json { Json }
import storage
import ./bookmark { Bookmark, SavedGame }
import ./choice { Choice }
import ./circuit { Move }
import ./game { Game }

// The fewest moves that each level has been won in, by its title.
data Records { best: Map<Text, Int> = Map() }
Records is Json

live bookmark_slot = storage.slot("bridge-up.bookmark", Bookmark())
live records_slot = storage.slot("bridge-up.records", Records {})

// A reload comes back to this tab's own level, whatever other tabs have opened since.
live tab_choice_slot = storage.slot("bridge-up.choice", Choice.tour(0), area: :tab)

// A tab that's frozen, or kept for the Back button, hears of no saves until it looks again. But if
// its own last save failed, what it holds is newer than what's stored.
task catch_up {
  loop {
    await Window.wait_for(["visibilitychange", "pageshow"])
    if not @bookmark_slot.has_failed { @bookmark_slot.read_again() }
  }
}

pub fn last_choice() -> Choice { @tab_choice_slot.found else @bookmark_slot.value.choice }

pub fn moves_in(choice: Choice) -> List<Move> { @bookmark_slot.value.moves_in(choice) }

pub fn games_besides(choice: Choice) -> List<SavedGame> {
  @bookmark_slot.value.games_besides(choice)
}

pub fn keep(choice: Choice, game: Game) {
  @bookmark_slot.change(it => it.keep(choice, game))
  @tab_choice_slot.set(choice)
}

pub fn restart(choice: Choice, game: Game) {
  @bookmark_slot.change(it => it.restart(choice, game))
  @tab_choice_slot.set(choice)
}

pub fn can_take_back_restart(choice: Choice) -> Bool {
  @bookmark_slot.value.can_take_back_restart(choice)
}

pub fn take_back_restart(choice: Choice) {
  @bookmark_slot.change(it => it.take_back_restart(choice))
  @tab_choice_slot.set(choice)
}

// Returns true if a game of the player's had to make way.
pub fn receive(choice: Choice, shared: Game) -> Bool {
  @tab_choice_slot.set(choice)
  @bookmark_slot.change(it => it.receive(choice, shared))
}

pub fn best(title: Str) -> Int? { @records_slot.value.best.get(title) }

pub fn record_win(title: Str, moves: Int) {
  @records_slot.change(it => it.best[title] = min(moves, it.best.get(title) else moves))
}
