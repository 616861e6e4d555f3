// A link that the player opens, from the address bar to the board. If it would take the place of
// their own game, it asks first.
import widgets/dialog
import ./address
import ./choice { Choice }
import ./game { Game }
import ./keeper
import ./link { Link, last_daily_at }
import ./overlay
import ./progress { Progress }
import ./saved
import ./sharing

table Notice    | text: Str {
  not_a_game    | "That link isn't a game."
  own_game_kept | "To get your own game back, undo to 0 moves and then once more."
}

// A link that would replace the player's game waits here for their answer.
var waiting: (Choice, Game)? = none

// Like a hint, a notice stays until the position changes. So it has that position's number.
var last_notice: (Notice, Int)? = none

live notice: Notice? = if @last_notice is some((told, at)) and at == keeper.position_number {
  told
} else {
  none
}

// A link is taken out of the address as it's opened, so that a reload doesn't open it again.
task follow_links {
  loop {
    if address.take_fragment() is some(fragment) {
      overlay.close()
      sharing.close()
      open(fragment)
    }

    await Window.wait_for(["hashchange"])
  }
}

fn open(fragment: Str) {
  claim never uses saved.record_win

  if Link.parse(fragment) is some(sent) and sent.game(last_daily_at(Clock.now())) is some(shared) {
    receive(sent.choice, shared)
  } else {
    @waiting = none
    tell(:not_a_game)
  }

  scroll_to_notice()
}

// `shown` is what the player was told they have there. If that has changed, they're asked again.
fn agree(take shown: Progress) {
  claim never uses saved.record_win

  (choice, shared) = copy @waiting else return
  receive(choice, shared, agreed: shown)
  scroll_to_notice()
}

fn decline() { @waiting = none }

// This changes no level but the link's. A tab that's loading may be out of date on any other.
fn receive(choice: Choice, shared: Game, agreed: Progress? = none) {
  receipt = saved.change(choice, it => it.receive(shared, agreed))
  if receipt == :must_ask {
    @waiting = (choice, shared)
    return
  }

  @waiting = none
  keeper.switch_to(choice, shared.level)
  if receipt == :replaced { tell(:own_game_kept) }
}

fn tell(told: Notice) { @last_notice = (told, keeper.position_number) }

fn scroll_to_notice() {
  if @notice is not none { Window.scroll_into_view("status") }
}

pub view LinkNotice() {
  if @notice is some(notice) { <p class="link-notice">{notice.text}</p> }
}

// It follows what other tabs do meanwhile, and a yes is for just the games that it shows.
pub view LinkQuestion() {
  (choice, shared) = @waiting else return
  progress = saved.progress_in(choice)
  kept = progress.kept.moves

  <dialog.Dialog class="link-question" aria-labelledby="link-question" on.close={decline()}>
    <h2 id="link-question">"Replace your game on {shared.level.title}?"</h2>
    if progress.game_replaced_by(shared) is some(own) {
      <p>
        "Your game has {own.moves.size.with_noun("move", "moves")}, "
        "and the link's has {shared.moves.size.with_noun("move", "moves")}."
      </p>
      <p>
        "Undo could bring your game back, but it would be kept only until the next Restart, win or "
        "such link on this level."
      </p>
      if not kept.is_empty() {
        <p>
          <b>
            "An earlier game of {kept.size.with_noun("move", "moves")} is already kept here. "
            "That one would go at once."
          </b>
        </p>
      }
    } else {
      <p>"Your game has changed in another tab, and the link would now cost you nothing."</p>
    }
    <footer>
      <button class="primary" autofocus on.click={decline()}>"Keep my game"</button>
      <button on.click={agree(progress)}>"Open the link"</button>
    </footer>
  </dialog.Dialog>
}
