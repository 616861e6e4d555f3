import ./game { Game }
import ./goal
import ./helpers { can_win }
import ./riders { Club }

test "a scramble has three equal clubs, a barge, and a win in its par but no sooner" (seed: u32) {
  set_time_limit(120s)
  made = level(seed, "", "")
  expect made == level(seed, "", "") and 4 <= made.par <= 6

  start = layout.set_out(made.legs)
  everyone = start.stretches.flat_map(group => group)
  sizes = Club.all.map(club => everyone.count(rider => rider.club == club))
  expect sizes == [3, 3, 3] or sizes == [4, 4, 4]
  expect not Club.all.any(club => goal.is_together(start, club))
  expect start.bridges.any(bridge => bridge.barge != :absent)

  moves = solver.shortest_win(start, made.par) else panic("there's no win")
  expect Game(made, moves: moves).is_won() and moves.size == made.par
  expect not can_win(start, made.par - 1)
}

test "a scramble is well mixed: few riders start just behind a clubmate" (seed: u32) {
  set_time_limit(120s)
  var rider_count = 0, followers = 0
  for group in layout.set_out(level(seed, "", "").legs).stretches {
    rider_count += group.size
    for at in 1..group.size { followers += Int(group[at].club == group[at - 1].club) }
  }

  expect followers * 3 < rider_count
}
