import ./riders { from_letters, to_letters }

fn lanes_of(passage: Passage) -> List<Text> {
  passage.bridge.lanes.queues.map(queue => to_letters(queue))
}

test "a closure turns alternating riders into pairs" {
  closed = Bridge { lanes: Lanes(2, 2) }.meet(from_letters("THTH"), true)
  expect lanes_of(closed) == ["TT", "HH"] and closed.onward().is_empty()

  opened = closed.bridge.meet(from_letters("C", first_id: 4), false)
  expect to_letters(opened.over_deck) == "TTHHC" and lanes_of(opened) == ["", ""]
}

test "impatient riders and those who find no room take the side path, in order" {
  closed = Bridge { lanes: Lanes(2, 1) }.meet(from_letters("TcHTh"), true)
  expect lanes_of(closed) == ["T", "H"]
  expect to_letters(closed.by_side_path) == "cTh" and closed.over_deck.is_empty()
}

test "a bridge that stays up sends newcomers to the shortest lane" {
  first = Bridge { lanes: Lanes(3, 2) }.meet(from_letters("TH"), true)
  second = first.bridge.meet(from_letters("CC", first_id: 2), true)
  expect lanes_of(second) == ["TC", "H", "C"]
}

test "a barge has to arrive before it can pass" {
  expect Barge.coming(2).after_move(true) == :coming(1)
  expect Barge.coming(1).after_move(true) == :waiting
  expect Barge.waiting.after_move(false) == :waiting
  expect Barge.waiting.after_move(true) == :passed
}

// Every timetable, against every way that its bridge could be up and down for eight moves.
test "a tide barge passes in the first move of its wait that has the bridge up, or turns back" {
  (away, wait) = (each(0..=4), each(1..=3))
  for pattern in 0..256 {
    is_up = List.filled_by(8, turn => (pattern >> turn) % 2 == 1)
    chance = is_up[away..away + wait].find(true)
    var barge: Barge = if away == 0 { :tide_waiting(wait) } else { :tide_coming(away, wait) }
    for turn in 0..8 {
      barge = barge.after_move(is_up[turn])
      expect (barge == :passed) == (chance is some(first) and turn >= away + first)
      expect (barge == :turned_back) == (chance is none and turn >= away + wait - 1)
    }
  }
}
