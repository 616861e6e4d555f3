// The notes on each bridge, which let the player plan a move without making it.
import icons { Icon }
import ./chips { RiderChips }
import ./forecast
import ./keeper
import ./words

pub view Logbook() {
  <section class="logbook">
    <h3>"What each bridge would do " <small>"leaders on the right"</small></h3>
    <ul>
      for at in 0..keeper.game.circuit.bridges.size { <Entry at={at}/> }
    </ul>
  </section>
}

view Entry(at: Int) {
  bridge = keeper.game.circuit.bridges.get(at) else return
  is_next = at == keeper.next_to_lower
  lines = if keeper.game.is_lost() { [] } else { forecast.lines(keeper.game.circuit, at, is_next) }

  <li
    class.up={bridge.is_up}
    class.next={is_next}
    class.watched={keeper.watched == at}
    on.pointerenter={keeper.watch(at)}
    on.pointerleave={keeper.watch(none)}
  >
    <b class="letter">{words.bridge_letter(at)}</b>
    <p>{words.about_bridge(bridge, is_next)}</p>
    if keeper.would_lose_by_raising(at) {
      <p class="losing" id="warning-{at}">
        <Icon name={icons.triangle_alert}/>
        "Raising {words.bridge_letter(at)} now would lose the game."
      </p>
    }
    <dl>
      for line in lines {
        <dt>{line.label}</dt>
        <dd>
          for i, group in line.groups key i { <RiderChips group={group}/> }
        </dd>
      }
    </dl>
  </li>
}
