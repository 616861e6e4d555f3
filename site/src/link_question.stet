// Asks before a link's game takes the place of the player's own.
import widgets/dialog
import ./keeper
import ./progress { Progress }
import ./saved

// It follows what other tabs do meanwhile, and a yes is for just the games that it shows.
pub view LinkQuestion(on.agree: Progress) {
  (choice, shared) = keeper.waiting_link else return
  progress = saved.progress_in(choice)
  kept = progress.kept.moves

  <dialog.Dialog
    class="link-question"
    aria-labelledby="link-question"
    on.close={keeper.drop_link()}
  >
    <h2 id="link-question">"Replace your game on {shared.level.title}?"</h2>
    if progress.game_replaced_by(shared) is some(own) {
      <p>
        "Your game has {own.moves.size.with_noun("move", "moves")}, "
        "and the link's has {shared.moves.size.with_noun("move", "moves")}."
      </p>
      <p>
        "Undo could bring your game back, but it would be kept only until the next Restart, win or "
        "such link on this level."
      </p>
      if not kept.is_empty() {
        <p>
          <b>
            "An earlier game of {kept.size.with_noun("move", "moves")} is already kept here. "
            "That one would go at once."
          </b>
        </p>
      }
    } else {
      <p>"Your game has changed in another tab, and the link would now cost you nothing."</p>
    }
    <footer>
      <button class="primary" autofocus on.click={keeper.drop_link()}>"Keep my game"</button>
      <button on.click={on.agree(progress)}>"Open the link"</button>
    </footer>
  </dialog.Dialog>
}
