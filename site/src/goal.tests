import ./bridge { Barge }
import ./circuit { Move }
import ./layout { Leg, set_out }
import ./riders

fn with_riders(first: Str, second: Str, barge: Barge = :absent) -> Circuit {
  set_out([
    Leg { riders: first, lanes: (2, 2), barge },
    Leg { riders: second, lanes: (2, 2), is_up: true },
  ])
}

expect is_won(with_riders("TTHhCC", ""))
expect is_won(with_riders("CC", "HHTT", barge: :passed))
expect not is_won(with_riders("THHTCC", ""))
expect not is_won(with_riders("HHT", "TCC"))
expect not is_won(with_riders("TTHHCC", "", barge: :waiting))
expect not is_won(with_riders("TTHHCC", "", barge: :coming(1)))

test "a club that's waiting in one lane isn't riding together" {
  closed = with_riders("THTH", "CC").after(Move { raise: 0, lower: 1 })
  expect not is_won(closed)
  expect Club.all.map(club => standing(closed, club)) == ["2 waiting", "2 waiting", "together"]
}

test "groups are counted across the stretches" {
  circuit = with_riders("TTHTCC", "TH")
  expect Club.all.map(club => standing(circuit, club)) == ["in 3 groups", "in 2 groups", "together"]
}

expect bunches(riders.from_letters("TtHT")).map(it => (it.front, it.back))
  == [(0, 1), (2, 2), (3, 3)]

test "a game is lost just when a barge has turned back, however well the clubs are doing" (
  barge: Barge,
) {
  circuit = with_riders("TTHHCC", "", barge: barge)
  expect is_lost(circuit) == (barge == :turned_back)
  expect is_won(circuit) == (barge == :absent or barge == :passed)
}
