// What the next move would do at a bridge, worked out by the rules themselves.
import ./circuit { Circuit, Move }
import ./goal
import ./riders { Rider }

// `groups` are in the order that they'll ride on, and none is empty.
pub data Line { key label: Text, groups: List<List<Rider>> }

// For a bridge that's about to come down, this says who'll leave. For any other, it says what a
// closure would do, whether that's a new one or one that goes on.
pub fn lines(circuit: Circuit, at: Int, is_coming_down: Bool) -> List<Line> {
  bridge = circuit.bridges[at]
  arrivals = circuit.stretches[at]
  var found = List<Line>()
  if is_coming_down {
    add(edit found, "Will cross", bridge.lanes.queues + [arrivals])
  } else {
    closure = bridge.meet(arrivals, true)
    verb = if bridge.is_up { "Will" } else { "Would" }
    add(edit found, "Arriving", [arrivals])
    add(edit found, "{verb} wait", closure.bridge.lanes.queues)
    add(edit found, "{verb} go round", [closure.by_side_path])
  }

  found
}

// Whether the move can be made, and would lose the game there and then.
pub fn would_lose(circuit: Circuit, move: Move) -> Bool {
  spec misses_last_chance = any at, bridge in circuit.bridges {
    bridge.barge == :tide_waiting(1) and at != move.raise and (at == move.lower or not bridge.is_up)
  }

  claim result == (circuit.allows(move) and not goal.is_over(circuit) and misses_last_chance)

  circuit.allows(move) and not goal.is_over(circuit) and goal.is_lost(circuit.after(move))
}

fn add(edit found: List<Line>, label: Str, groups: [List<Rider>]) {
  occupied = groups.filter(group => not group.is_empty())
  if not occupied.is_empty() { found.push(Line { label, groups: occupied }) }
}
