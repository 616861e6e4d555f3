import ./game { Game }
import ./helpers { can_win }

test "a scramble has three equal clubs, a barge, and a win in its par but no sooner" (seed: u32) {
  set_time_limit(120s)
  made = level(seed, "", "")
  expect made == level(seed, "", "") and 4 <= made.par <= 6

  start = layout.set_out(made.legs)
  everyone = start.stretches.flat_map(group => group)
  sizes = Club.all.map(club => everyone.count(rider => rider.club == club))
  expect sizes == [3, 3, 3] or sizes == [4, 4, 4]
  expect start.bridges.any(bridge => bridge.barge != :absent)

  moves = solver.shortest_win(start, made.par) else panic("there's no win")
  expect Game(made, moves: moves).is_won() and moves.size == made.par
  expect not can_win(start, made.par - 1)
}
