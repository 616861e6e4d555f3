// What the keyboard can do.
import widgets/shortcuts { Command }
import ./keeper
import ./words { bridge_letter }

pub type Action = press(bridge: Int) | undo | restart | hint | share | levels | help

pub live commands =
  List.filled_by(keeper.game.circuit.bridges.size, at => bridge_command(at)) + others

const others: List<Command<Action>> = [
  Command { id: :undo, label: "Undo", keys: "u" },
  Command { id: :restart, label: "Restart", keys: "r" },
  Command { id: :hint, label: "Hint", keys: "h" },
  Command { id: :share, label: "Share", keys: "s" },
  Command { id: :levels, label: "Levels", keys: "l" },
  Command { id: :help, label: "How to play", keys: "?" },
]

fn bridge_command(at: Int) -> Command<Action> {
  letter = bridge_letter(at)
  Command { id: :press(at), label: "Bridge {letter}", keys: letter.lower_ascii() }
}
