import ./choice { Choice }
import ./circuit { Move }
import ./helpers { picked_move }
import ./layout

fn groups(notes: [Line], labels: [Str]) -> List<List<Rider>> {
  notes.filter(line => labels.has(line.label)).flat_map(line => line.groups)
}

fn riders_in(notes: [Line], labels: [Str]) -> List<Rider> {
  groups(notes, labels).flat_map(group => group)
}

// Checks the notes on the bridges that `move` lowers or leaves up, against what it then does.
fn compare(before: Circuit, move: Move) {
  after = before.after(move)
  for at, bridge in after.bridges {
    onward = after.stretches[(at + 1) % after.stretches.size]
    notes = lines(before, at, at == move.lower)
    if at == move.lower {
      expect riders_in(notes, ["Will cross"]) == onward and notes.size <= 1
    } else if bridge.is_up {
      verb = if at == move.raise { "Would" } else { "Will" }
      waiting = bridge.lanes.queues.filter(queue => not queue.is_empty())
      expect riders_in(notes, ["Arriving"]) == before.stretches[at]
      expect groups(notes, ["{verb} wait"]) == waiting
      expect riders_in(notes, ["{verb} go round"]) == onward
    }
  }
}

test "the notes come true, whichever move is made" (choice: Choice, picks: [u8; 8]) {
  var circuit = layout.set_out(choice.level().legs)
  for pick in picks {
    for move in circuit.moves() { compare(circuit, move) }
    circuit = circuit.after(picked_move(circuit, pick))
  }
}
