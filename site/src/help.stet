// The dialog that gives the rules.
import widgets/dialog
import widgets/shortcuts
import ./chips { RiderChips }
import ./commands
import ./riders { from_letters }

pub view Help(on.close) {
  <dialog.Dialog class="help" aria-label="How to play" on.close={on.close()}>
    <h2 tabindex="-1" autofocus>"How to play"</h2>
    <p>
      "You keep the bridges. Get each club riding together, on one stretch with no stranger "
      "between them, and let every barge through. Use as few moves as you can."
    </p>
    <figure>
      <span><RiderChips group={from_letters("THTH")}/><small>"arrive"</small></span>
      "→"
      <span>
        <RiderChips group={from_letters("HH")}/>
        <RiderChips group={from_letters("TT")}/>
        <small>"wait"</small>
      </span>
      "→"
      <span><RiderChips group={from_letters("TTHH")}/><small>"leave"</small></span>
    </figure>
    <ul>
      <li>
        <b>"Press a bridge to raise it. "</b>
        "The one with the dark button comes down, and everybody rides one stretch."
      </li>
      <li>
        <b>"Blocked riders join the shortest lane, "</b>
        "or the one nearest the road on a tie. When the bridge comes down they leave lane by "
        "lane, nearest first, ahead of anyone who's just arriving."
      </li>
      <li>
        <b>"Impatient riders go round "</b>
        "by the side path and its high footbridge. That's anyone with a pennant, and anyone who "
        "finds the lanes full."
      </li>
      <li>
        <b>"A barge passes when its bridge is up, "</b>
        "once its number has counted down and gone."
      </li>
      <li>
        <b>"A tide barge waits only 1, 2 or 3 moves. "</b>
        "It's purple, with a sail. Its white disc says when it arrives, and the hourglass beside it "
        "how long it then waits. It passes in the first of those moves that has its bridge up, and "
        "a bridge that's coming down isn't up."
      </li>
      <li>
        <b>"If a tide barge turns back, the game is lost, "</b>
        "though you can still undo. A bridge has a warning sign when raising it would lose at once."
      </li>
    </ul>
    <div class="wide-only"><shortcuts.Sheet commands={commands.commands}/></div>
    <footer><button class="primary" on.click={on.close()}>"Back to the bridges"</button></footer>
  </dialog.Dialog>
}
