// The dialog that lists the levels. All of them are open from the start.
import icons { Icon }
import locale
import time
import widgets/dialog
import ./choice { Choice, any_scramble, any_tide_scramble }
import ./game { stars }
import ./keeper
import ./level { Level }
import ./lookup { Refusal, find_scramble }
import ./saved
import ./star_row { StarRow }
import ./tide_levels
import ./tour_levels
import ./words

const first_tour = List.filled_by(tour_levels.tour.size, index => Choice.tour(index))
const tide_tour = List.filled_by(tide_levels.tour.size, index => Choice.tide_tour(index))

fn stars_earned(level: Level) -> Int { saved.best(level).map(it => stars(it, level.par)) else 0 }

fn today() -> time.Date { locale.local_date(Clock.now()) else time.date(Clock.now()) }

pub view LevelPicker(on.close) {
  live set_aside = saved.games_besides(keeper.choice)

  fn choose(choice: Choice) {
    if choice != keeper.choice or keeper.game.is_won() { keeper.open(choice) }
    on.close()
  }

  <dialog.Dialog class="picker" aria-label="Levels" on.close={on.close()}>
    <div class="choices">
      <Tour title="The tour" choices={first_tour} on.open={choose(value)}/>
      <Tour title="The tide tour" choices={tide_tour} on.open={choose(value)}/>
      if not @set_aside.is_empty() {
        <h3>"Games to go back to"</h3>
        <div class="set-aside">
          for i, (other, game) in @set_aside key i {
            <button on.click={choose(other)}>
              "{other.title()} · {game.moves.size.with_noun("move", "moves")}"
              if game.is_lost { " · lost" }
            </button>
          }
        </div>
      }
      <ScrambleField on.open={choose(value)}/>
    </div>
    <footer>
      <button on.click={choose(:daily(today()))}>
        <Icon name={icons.calendar}/>"Today's scramble"
      </button>
      <button on.click={choose(any_scramble())}><Icon name={icons.shuffle}/>"New scramble"</button>
      <button on.click={choose(any_tide_scramble())}>
        <Icon name={icons.hourglass}/>"New tide scramble"
      </button>
      <button class="end" on.click={on.close()}>"Close"</button>
    </footer>
  </dialog.Dialog>
}

view Tour(title: Str, choices: [Choice], on.open: Choice) {
  live total = choices.sum(choice => stars_earned(choice.level()))

  // A scramble has no tile, so the first one takes the focus in its place.
  live focused: Choice = if keeper.choice is :tour(_) | :tide_tour(_) {
    keeper.choice
  } else {
    :tour(0)
  }

  <section aria-label={title}>
    <h2>"{title} " <small>"{@total} of {3 * choices.size} stars"</small></h2>
    <div class="tiles">
      for index, choice in choices key index {
        level = choice.level()
        is_current = keeper.choice == choice
        <button
          class="plain tile"
          aria-current={is_current}
          autofocus={choice == @focused}
          on.click={on.open(choice)}
        >
          <b>"{index + 1}. {level.title}"</b>
          <small>
            if saved.best(level) is some(best) {
              "par {level.par}, best {best}"
            } else {
              "par {level.par}"
            }
          </small>
          <StarRow count={stars_earned(level)}/>
        </button>
      }
    </div>
  </section>
}

// This has to come after the tiles. A dialog may give its first control the focus, and a field that
// has it brings up a phone's keyboard.
view ScrambleField(on.open: Choice) {
  var typed = ""
  var refusal: Refusal? = none

  fn open_typed() {
    choice = find_scramble(@typed, today()) catch refused {
      @refusal = refused
      Window.scroll_into_view("scramble-refusal")
      return
    }

    on.open(choice)
  }

  <form class="lookup" on.submit={open_typed()}>
    <label>
      "Scramble number or date"
      <input
        value={edit @typed}
        placeholder="12, T12 or 2027-01-01"
        autocomplete="off"
        aria-invalid={@refusal is not none}
        aria-describedby="scramble-refusal"
        on.input={@refusal = none}
      />
    </label>
    <button>"Open"</button>
    <p id="scramble-refusal" class="danger" role="alert">
      if @refusal is some(refusal) { {words.about_refusal(refusal)} }
    </p>
  </form>
}
