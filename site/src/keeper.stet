// The game in progress, and what the player can do to it.
import ./choice { Choice }
import ./circuit { Move }
import ./forecast
import ./game { Game }
import ./hints { Hint }
import ./level { Level }
import ./playback
import ./progress { Progress }
import ./ride { Ride }
import ./saved
import ./sounds

pub var choice = saved.last_choice()
pub var game = saved.progress_in(@choice).game_on(@choice.level())

// It goes up whenever the position changes, even back to an earlier one.
pub var position_number = 0

// A win or a loss is only announced once the riders have come to a stop.
pub live is_celebrating = @game.is_won() and not playback.is_playing
pub live is_showing_loss = @game.is_lost() and not playback.is_playing

// The raised bridge that the player has picked to come down next, if they have.
var picked_to_lower: Int? = none

pub live next_to_lower = @picked_to_lower else @game.longest_up()

pub fn would_lose_by_raising(at: Int) -> Bool {
  forecast.would_lose(@game.circuit, Move { raise: at, lower: @next_to_lower })
}

// The bridge that the pointer or the keyboard's focus is on.
pub var watched: Int? = none

pub fn watch(at: Int?) { @watched = at }

// A hint stays until the position changes.
pub var hint: Hint? = none

// The bridge to press next, to make the hint's move. If the player has since picked another to come
// down, the hint's own has to be picked again first.
pub live suggested: Int? = if @hint is some(:play(move, _)) {
  if move.lower == @next_to_lower { move.raise } else { move.lower }
} else {
  none
}

pub fn ask_for_hint() {
  if @hint is none { @hint = hints.hint_for(@game) }
  if @hint is some(:play(move, _)) { @picked_to_lower = move.lower }
}

// Pressing a lowered bridge makes a move. Pressing a raised one picks it to come down next.
pub fn press(at: Int) {
  if @game.is_lost() { return }
  if @game.circuit.bridges[at].is_up {
    @picked_to_lower = at
    return
  }

  before = @game.circuit
  move = Move { raise: at, lower: @next_to_lower }
  if not @game.play(move) { return }
  begin_position()
  save_game()
  if @game.is_won() { saved.record_win(@game.level, @game.moves.size) }
  sounds.announce_move(@game.circuit.barges_passed() > before.barges_passed())
  playback.forward(Ride(before, move))
}

pub live can_take_back_restart = saved.progress_in(@choice).can_take_back_restart()

pub fn undo() {
  if @can_take_back_restart {
    save(it => it.take_back_restart())
    show_saved(@game.level)
    return
  }

  move = @game.moves.last() else return
  show(@game.rewound(@game.moves.size - 1))
  save_game()
  playback.backward(Ride(@game.circuit, move))
}

pub fn restart() {
  if @game.moves.is_empty() { return }
  given_up = @game
  save(it => it.restart(given_up))
  show(@game.rewound(0))
}

// The game that's left can be taken up again later, unless it's won.
pub fn open(chosen: Choice) {
  left = @game
  if left.is_won() { saved.change(@choice, it => it.forget_win(left.level)) }
  level = chosen.level()
  saved.change(chosen, it => it.open(level))
  switch_to(chosen, level)
}

// Goes to `chosen`, and shows whatever game is saved there. The caller has already dealt its level,
// which for a scramble takes a while.
pub fn switch_to(chosen: Choice, take level: Level) {
  saved.visit(chosen)
  @choice = chosen
  @watched = none
  show_saved(level)
}

// Tabs on the same level share one game, so that neither saves over the other's moves. But a win
// keeps its card until there's something else on its level to show.
task follow_other_tabs {
  restart on saved.progress_in(@choice)

  progress = saved.progress_in(@choice)
  if @game.is_won() and progress == Progress {} { return }
  if progress.game.moves != @game.moves { show_saved(@game.level) }
}

fn show_saved(take level: Level) { show(saved.progress_in(@choice).game_on(level)) }

fn show(take other: Game) {
  @game = other
  begin_position()
  playback.stop()
}

fn begin_position() {
  @position_number += 1
  @hint = none
  @picked_to_lower = none
}

fn save_game() {
  on_board = @game
  save(it => it.set_game(on_board))
}

fn save(make_change: pure fn(edit Progress)) {
  saved.change(@choice, make_change)
  saved.visit(@choice)
}
