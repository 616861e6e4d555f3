import ./riders

fn filled(count: LaneCount, length: LaneLength, letters: Str) -> Lanes {
  var lanes = Lanes(count, length)
  for rider in riders.from_letters(letters) { lanes.join(rider) }
  lanes
}

test "riders fill the lanes evenly, nearest first" {
  lanes = filled(3, 2, "THCC")
  expect lanes.queues.map(queue => riders.to_letters(queue)) == ["TC", "H", "C"]
}

test "riders leave lane by lane, in the order that they entered" {
  var lanes = filled(2, 3, "THTHC")
  expect lanes.release().map(rider => rider.id) == [0, 2, 4, 1, 3]
  expect lanes.is_empty() and lanes.release().is_empty()
}

test "there's room until the last place is taken" {
  expect filled(2, 2, "THC").has_room()
  expect not filled(2, 2, "THCT").has_room()
}
