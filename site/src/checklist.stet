// What's done and what's left to do.
import icons { Icon }
import ./chips { ClubChip }
import ./goal
import ./keeper
import ./riders { Club }

pub view Checklist() {
  live circuit = keeper.game.circuit
  live barges = @circuit.bridges.count(bridge => bridge.barge != :absent)
  live passed = @circuit.barges_passed()
  live missed = @circuit.missed_bridges().size

  <ul class="checklist" aria-label="Goals" aria-live="polite">
    for club in Club.all {
      <li class.done={goal.is_together(@circuit, club)}>
        <ClubChip club={club}/>
        <span><b>{club.title}</b>" {goal.standing(@circuit, club)}"</span>
      </li>
    }
    <li class.done={@passed == @barges} class.missed={@missed > 0}>
      <Icon name={icons.ship}/>
      <span>
        <b>"Barges"</b>
        " {@passed} of {@barges} past"
        if @missed > 0 { ", {@missed} turned back" }
      </span>
    </li>
  </ul>
}
