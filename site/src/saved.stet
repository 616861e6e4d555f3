// What the browser remembers between visits.
import storage
import ./choice { Choice }
import ./circuit { Move }
import ./game { Game }
import ./level { Level }
import ./progress { Progress, Receipt, SavedGame }
import ./records { Records }
import ./shelf

live records_slot = storage.slot("bridge-up.records", Records())

// The level that was last played or opened, and then the others that have a game, newest first.
// Tabs may save over each other here, which costs only the order.
live recent_slot = storage.slot("bridge-up.recent", List<Choice>(), shows_notice: false)

// A reload comes back to this tab's own level, whatever other tabs have opened since.
live tab_choice_slot =
  storage.slot("bridge-up.choice", Choice.tour(0), area: :tab, shows_notice: false)

pub fn last_choice() -> Choice {
  @tab_choice_slot.found else @recent_slot.value.first() else shelf.bookmark.choice
}

fn visit(choice: Choice) {
  @tab_choice_slot.set(choice)
  @recent_slot.read_again()
  if @recent_slot.value.first() != choice { @recent_slot.set([choice] + begun_besides(choice)) }
}

fn begun_besides(choice: Choice) -> List<Choice> {
  var begun = List<Choice>()
  for other in Set.of(@recent_slot.value + shelf.choices()) {
    if other != choice and not moves_in(other).is_empty() { begun.push(other) }
  }

  begun
}

// Every unfinished game, apart from the one in `choice`, newest first.
pub fn games_besides(choice: Choice) -> List<(Choice, SavedGame)> {
  begun_besides(choice)
    .filter(other => not is_won(other))
    .map(other => (other, shelf.progress_in(other).game))
}

fn is_won(choice: Choice) -> Bool {
  if not shelf.is_from_bookmark(choice) { return shelf.progress_in(choice).game.is_won }

  // A bookmark marks no wins, so the game is played again. But a scramble takes a while to deal,
  // and one that has no score can't have been won.
  may_be_won =
    choice is :tour(_) | :tide_tour(_) or @records_slot.value.has_score_for(choice.title())
  may_be_won and Game(choice.level(), moves: moves_in(choice)).is_won()
}

pub fn moves_in(choice: Choice) -> List<Move> { shelf.progress_in(choice).game.moves }

pub fn set_game(choice: Choice, game: Game) {
  shelf.change(choice, it => it.set_game(game))
  visit(choice)
}

pub fn restart(choice: Choice, game: Game) {
  shelf.change(choice, it => it.restart(game))
  visit(choice)
}

pub fn forget_win(choice: Choice, level: Level) { shelf.change(choice, it => it.forget_win(level)) }

pub fn can_take_back_restart(choice: Choice) -> Bool {
  shelf.progress_in(choice).can_take_back_restart()
}

pub fn take_back_restart(choice: Choice) {
  shelf.change(choice, it => it.take_back_restart())
  visit(choice)
}

pub fn receive(choice: Choice, shared: Game, agreed: Progress?) -> Receipt {
  receipt = shelf.change(choice, it => it.receive(shared, agreed))
  if receipt != :must_ask { visit(choice) }
  receipt
}

pub fn best(level: Level) -> Int? { @records_slot.value.best_in(level) }

pub fn record_win(level: Level, moves: Int) { @records_slot.change(it => it.add_win(level, moves)) }
