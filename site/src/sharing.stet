// Hands the player a line of text and a link to their game.
import browser
import widgets/dialog
import widgets/toasts
import ./address
import ./keeper
import ./link { Link }
import ./words

// What the browser wouldn't copy.
var uncopied: Text? = none

pub action share() {
  restart if running

  fragment = Link.to(keeper.choice, keeper.game).fragment()
  message = "{words.invitation(keeper.game)} {address.of_page()}#{fragment}"
  if await Clipboard.write(message) {
    toasts.show("Copied", kind: :success)
  } else {
    @uncopied = message
  }
}

pub fn close() { @uncopied = none }

pub view CopyByHand() {
  message = @uncopied else return

  <dialog.Dialog aria-label="Share" on.close={close()}>
    <h2>"Share"</h2>
    <p>"This browser won't copy for you. Copy this by hand, and send it to a friend."</p>
    <blockquote
      tabindex="0"
      autofocus
      on.mount={window.get_selection()?.select_all_children(element)}
    >
      {message}
    </blockquote>
    <footer><button class="primary" on.click={close()}>"Close"</button></footer>
  </dialog.Dialog>
}
