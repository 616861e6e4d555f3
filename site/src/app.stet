// The page's frame. The rules start in circuit.stet, and the state is in keeper.stet.
import icons { Icon }
import ./board { Board }
import ./checklist { Checklist, WinCard }
import ./keeper
import ./playback

view Page() {
  <main class="game light">
    <header class="masthead"><h1>"Bridge Up, " <em>"Riders Wait"</em></h1></header>
    <section class="brief">
      <h2>{keeper.game.level.title}</h2>
      <p>{keeper.game.level.advice}</p>
    </section>
    <div class="stage">
      <Board/>
      if keeper.game.is_won() and not playback.is_playing { <WinCard/> }
    </div>
    <Controls/>
    <div class="details"><Checklist/></div>
  </main>
}

view Controls() {
  live is_at_start = keeper.game.moves.is_empty()

  <div class="controls">
    <p class="score">
      <strong>{keeper.game.moves.size.with_noun("move", "moves")}</strong>
      <small>"par {keeper.game.level.par}"</small>
    </p>
    <button disabled={@is_at_start} on.click={keeper.undo()}>
      <Icon name={icons.undo_2}/>"Undo"
    </button>
    <button disabled={@is_at_start} on.click={keeper.restart()}>
      <Icon name={icons.rotate_ccw}/>"Restart"
    </button>
  </div>
}
