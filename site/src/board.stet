// The map: a canvas, with a button laid beside each bridge.
import browser
import icons { Icon }
import ./approach { Approach }
import ./keeper
import ./paint/confetti
import ./paint/picture
import ./paint/screen { Screen }
import ./playback
import ./scene { Scene }
import ./track { Spot }
import ./words { bridge_letter }

live still_scene = at_rest_with_markers()

fn at_rest_with_markers() -> Scene {
  var still = scene.at_rest(keeper.game.circuit)
  if keeper.watched is some(at) and not keeper.game.is_over() {
    still.markers = scene.preview(keeper.game.circuit, at)
  }

  still
}

fn animate(canvas: HTMLCanvasElement) {
  screen = Screen(canvas)
  var won_at: F64? = none
  loop {
    now = await Window.next_frame() / 1000.0
    won_at = if keeper.is_celebrating { won_at else now } else { none }
    brush = screen.begin_frame(keeper.game.circuit) else continue
    is_calm = playback.prefers_reduced_motion()
    picture.paint(brush, playback.scene else @still_scene, if is_calm { 0.0 } else { now })
    if won_at is some(moment) and not is_calm { confetti.paint(brush, now - moment) }
  }
}

pub view Board() {
  <div class="board">
    <canvas role="img" aria-label="The canal circuit" on.mount={await animate(element)}></canvas>
    for at in 0..keeper.game.circuit.bridges.size { <BridgeButton at={at}/> }
  </div>
}

// A double click counts once, or it would raise the bridge and then pick it to come down.
view BridgeButton(at: Int) {
  bridge = keeper.game.circuit.bridges.get(at) else return
  spot = Spot { along: Approach(keeper.game.circuit, at).bridge }
  (deck, just_outside) = (spot.point(), Spot { ..spot, out: 1.0 }.point())
  letter = bridge_letter(at)
  is_next = at == keeper.next_to_lower
  would_lose = keeper.would_lose_by_raising(at)

  <button
    class="plain bridge"
    class.up={bridge.is_up}
    class.next={is_next}
    class.losing={would_lose}
    class.suggested={keeper.suggested == at}
    style.--x={deck.x}
    style.--y={deck.y}
    style.--out-x={just_outside.x - deck.x}
    style.--out-y={just_outside.y - deck.y}
    aria-label={
      if is_next {
        "Bridge {letter} comes down next"
      } else if bridge.is_up {
        "Lower bridge {letter} next"
      } else {
        "Raise bridge {letter}"
      }
    }
    aria-describedby={if would_lose { "warning-{at}" } else { none }}
    aria-disabled={is_next or keeper.game.is_over()}
    on.click={if event.click_count <= 1 { keeper.press(at) }}
    on.pointerenter={keeper.watch(at)}
    on.pointerleave={keeper.watch(none)}
    on.focus={keeper.watch(at)}
    on.blur={keeper.watch(none)}
  >
    {letter}
    <Icon
      name={
        if is_next {
          icons.arrow_down
        } else if bridge.is_up {
          icons.lock
        } else if would_lose {
          icons.triangle_alert
        } else {
          icons.arrow_up
        }
      }
    />
  </button>
}
