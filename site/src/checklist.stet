// What's done and what's left to do, and the cards that are shown when a game is over.
import icons { Icon }
import ./chips { ClubChip }
import ./choice { any_scramble, any_tide_scramble }
import ./game { stars }
import ./goal
import ./keeper
import ./riders { Club }
import ./sharing
import ./sounds
import ./words

pub view Checklist() {
  live circuit = keeper.game.circuit
  live barges = @circuit.bridges.count(bridge => bridge.barge != :absent)
  live passed = @circuit.barges_passed()
  live missed = @circuit.missed_bridges().size

  <ul class="checklist" aria-label="Goals" aria-live="polite">
    for club in Club.all {
      <li class.done={goal.is_together(@circuit, club)}>
        <ClubChip club={club}/>
        <span><b>{club.title}</b>" {goal.standing(@circuit, club)}"</span>
      </li>
    }
    <li class.done={@passed == @barges} class.missed={@missed > 0}>
      <Icon name={icons.ship}/>
      <span>
        <b>"Barges"</b>
        " {@passed} of {@barges} past"
        if @missed > 0 { ", {@missed} turned back" }
      </span>
    </li>
  </ul>
}

pub view Stars(count: Int) {
  <span class="stars" role="img" aria-label="{count} of 3 stars">
    for star in 1..=3 { <span class.earned={star <= count}>"★"</span> }
  </span>
}

pub view WinCard() {
  live moves = keeper.game.moves.size
  live par = keeper.game.level.par

  task ring_bells { sounds.celebrate() }

  <section class="ending win" role="status">
    <Stars count={stars(@moves, @par)}/>
    <h2>"All together now!"</h2>
    <p>
      if @moves <= @par {
        "{@moves} moves. It can't be done in fewer."
      } else {
        "{@moves} moves. It can be done in {@par}."
      }
    </p>
    <div class="row">
      <button on.click={keeper.restart()}>"Play again"</button>
      <button on.click={sharing.share()}>"Share"</button>
      if keeper.choice.next() is some(next) {
        <button class="primary" autofocus on.click={keeper.open(next)}>"Next level"</button>
      } else if keeper.choice.has_tides() {
        <button class="primary" autofocus on.click={keeper.open(any_tide_scramble())}>
          "New tide scramble"
        </button>
      } else {
        <button class="primary" autofocus on.click={keeper.open(any_scramble())}>
          "New scramble"
        </button>
      }
    </div>
  </section>
}

pub view LossCard() {
  missed = keeper.game.circuit.missed_bridges()

  if missed.is_empty() { return }

  <section class="ending loss" role="alert">
    <h2>"You missed the tide"</h2>
    <p>"{words.about_loss(missed)} The game is lost."</p>
    <div class="row">
      <button class="primary" autofocus on.click={keeper.undo()}>"Undo"</button>
      <button on.click={keeper.restart()}>"Restart"</button>
    </div>
  </section>
}
