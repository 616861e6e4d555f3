// The page's frame. The rules start in circuit.stet, and the state is in keeper.stet.
import icons { Icon }
import site
import widgets/shortcuts
import widgets/toasts
import widgets/tooltips
import ./board { Board }
import ./checklist { Checklist }
import ./commands { Action }
import ./endings { LossCard, WinCard }
import ./help { Help }
import ./incoming_link { LinkNotice, LinkQuestion }
import ./keeper
import ./level_picker { LevelPicker }
import ./logbook { Logbook }
import ./overlay
import ./saved
import ./sharing { CopyByHand }
import ./sounds
import ./words

// The page, and so its links, work in any folder.
const config = site.Config { base: "./" }

var listener = shortcuts.Listener()

fn run(wanted: Action) {
  match wanted {
    :press(bridge) => keeper.press(bridge)
    :undo => keeper.undo()
    :restart => keeper.restart()
    :hint => {
      keeper.ask_for_hint()
      if keeper.hint is not none { Window.scroll_into_view("status") }
    }
    :share => sharing.share()
    :levels => overlay.show(:levels)
    :help => overlay.show(:help)
  }
}

fn hear_key(event: KeyEvent) {
  wanted = @listener.press(event, commands.commands) else return

  // A held key presses its bridge once, or it would raise it and then pick it to come down.
  if event.repeat and wanted is :press(_) { return }

  // A held S copies once, or it would pile up notices.
  if event.repeat and wanted == :share { return }

  // A held U stops at 0 moves, or it would take back a Restart and then undo that game too.
  if event.repeat and wanted == :undo and keeper.game.moves.is_empty() { return }
  run(wanted)
}

// It goes by itself once a save has worked.
task report_unsaved_games {
  run while saved.has_failed

  warning = "Your changes couldn't be saved on this device."
  while await toasts.show_with_button(warning, "Try again", kind: :error, duration: 0s) {
    saved.try_again()
  }
}

view Page() {
  <main class="game light" on.keydown={hear_key(event)}>
    <Masthead/>
    <Brief/>
    <div class="stage">
      <Board key={keeper.game.level.title}/>
      if keeper.is_celebrating { <WinCard/> }
      if keeper.is_showing_loss { <LossCard/> }
    </div>
    <Controls/>
    <div class="details">
      <Checklist/>
      if not keeper.game.is_won() { <Logbook/> }
    </div>
    if overlay.shown == :levels { <LevelPicker on.close={overlay.close()}/> }
    if overlay.shown == :help { <Help on.close={overlay.close()}/> }
    <LinkQuestion/>
    <CopyByHand/>
    <toasts.ToastList/>
    <tooltips.Tooltips/>
  </main>
}

view Masthead() {
  live sound_label = if sounds.is_muted { "Turn sound on" } else { "Turn sound off" }

  <header class="masthead">
    <h1>"Bridge Up, " <em>"Riders Wait"</em></h1>
    <button class="ghost icon" aria-label="Levels" data-tip="Levels" on.click={run(:levels)}>
      <Icon name={icons.layout_grid}/>
    </button>
    <button
      class="ghost icon"
      aria-label="How to play"
      data-tip="How to play"
      on.click={run(:help)}
    >
      <Icon name={icons.circle_question_mark}/>
    </button>
    <button
      class="ghost icon"
      aria-label={@sound_label}
      data-tip={@sound_label}
      on.click={sounds.toggle_mute()}
    >
      <Icon name={if sounds.is_muted { icons.volume_x } else { icons.volume_2 }}/>
    </button>
  </header>
}

view Brief() {
  level = keeper.game.level
  details = words.about_level(keeper.choice, saved.best(level))

  <section class="brief">
    <h2>{level.title}</h2>
    if not details.is_empty() { <small>{details}</small> }
    <p>{level.advice}</p>
  </section>
}

view Controls() {
  live is_at_start = keeper.game.moves.is_empty()

  <div class="controls">
    <p class="score">
      <strong>{keeper.game.moves.size.with_noun("move", "moves")}</strong>
      <small>"par {keeper.game.level.par}"</small>
    </p>
    <button disabled={@is_at_start and not keeper.can_take_back_restart} on.click={keeper.undo()}>
      <Icon name={icons.undo_2}/>"Undo"
    </button>
    <button disabled={@is_at_start} on.click={keeper.restart()}>
      <Icon name={icons.rotate_ccw}/>"Restart"
    </button>
    <button disabled={keeper.game.is_won()} on.click={run(:hint)}>
      <Icon name={icons.lightbulb}/>"Hint"
    </button>
    <button on.click={sharing.share()}><Icon name={icons.share_2}/>"Share"</button>
    <div id="status" role="status">
      <LinkNotice/>
      if keeper.can_take_back_restart { <p class="restarted">"Undo brings your game back."</p> }
      if keeper.hint is some(hint) {
        <p class="hint">{words.about_hint(hint, keeper.game.is_lost())}</p>
      }
    </div>
  </div>
}
