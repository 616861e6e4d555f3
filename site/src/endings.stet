// The cards that are shown when a game is over.
import ./choice { any_scramble, any_tide_scramble }
import ./game { stars }
import ./keeper
import ./sharing
import ./sounds
import ./star_row { StarRow }
import ./words

pub view WinCard() {
  live moves = keeper.game.moves.size
  live par = keeper.game.level.par

  task ring_bells { sounds.celebrate() }

  <section class="ending win" role="status">
    <StarRow count={stars(@moves, @par)}/>
    <h2>"All together now!"</h2>
    <p>
      if @moves <= @par {
        "{@moves} moves. It can't be done in fewer."
      } else {
        "{@moves} moves. It can be done in {@par}."
      }
    </p>
    <div class="row">
      <button on.click={keeper.restart()}>"Play again"</button>
      <button on.click={sharing.share()}>"Share"</button>
      if keeper.choice.next() is some(next) {
        <button class="primary" autofocus on.click={keeper.open(next)}>"Next level"</button>
      } else if keeper.choice.has_tides() {
        <button class="primary" autofocus on.click={keeper.open(any_tide_scramble())}>
          "New tide scramble"
        </button>
      } else {
        <button class="primary" autofocus on.click={keeper.open(any_scramble())}>
          "New scramble"
        </button>
      }
    </div>
  </section>
}

pub view LossCard() {
  missed = keeper.game.circuit.missed_bridges()

  if missed.is_empty() { return }

  <section class="ending loss" role="alert">
    <h2>"You missed the tide"</h2>
    <p>"{words.about_loss(missed)} The game is lost."</p>
    <div class="row">
      <button class="primary" autofocus on.click={keeper.undo()}>"Undo"</button>
      <button on.click={keeper.restart()}>"Restart"</button>
    </div>
  </section>
}
