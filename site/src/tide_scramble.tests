import ./goal
import ./helpers { can_win, is_tide }
import ./riders { Club }

test "a tide scramble has three equal clubs, tide barges, and a win in its par but no sooner" (
  seed: u16,
) {
  set_time_limit(120s)
  made = level(seed, "", "")
  expect made == level(seed, "", "") and made.legs.count(leg => is_tide(leg.barge)) >= 2

  start = layout.set_out(made.legs)
  everyone = start.stretches.flat_map(group => group)
  sizes = Club.all.map(club => everyone.count(rider => rider.club == club))
  expect sizes == [3, 3, 3] or (sizes == [4, 4, 4] and made.legs.size == 4)
  expect not Club.all.any(club => goal.is_together(start, club))
  expect 5 <= made.par <= 7 and can_win(start, made.par) and not can_win(start, made.par - 1)
}

test "the first tide scrambles all differ, and have every par and every shape of circuit" {
  set_time_limit(120s)
  made = List.filled_by(60, at => level(at + 1, "", ""))
  expect Set.of(made.map(it => it.legs)).size == 60
  expect Set.of(made.map(it => it.par)).keys().sorted() == [5, 6, 7]
  expect Set.of(made.map(it => (it.legs.size, it.legs.count(leg => leg.is_up)))).keys().sorted()
    == [(4, 1), (4, 2), (5, 1), (5, 2)]
}
