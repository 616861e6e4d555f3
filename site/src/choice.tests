import ./helpers { both_tours }
import ./layout { Leg }

fn first_of_march() -> time.Date { time.Date { year: 2027, month: 3, day: 1 } }

test "every day of more than a year has a scramble of its own" {
  set_time_limit(120s)
  var deals = Set<List<Leg>>()
  for days in 0..400 {
    date = first_of_march().plus_days(days) else panic("that's in range")
    expect deals.add(Choice.daily(date).level().legs)
  }
}

test "each number deals a scramble of its own" {
  numbers: List<u16> = [0, 1, 2, 3, 255, 256, 257, 32_768, 65_534, 65_535]
  expect Set.of(numbers.map(number => Choice.scramble(number).level().legs)).size == numbers.size
}

// A saved game, a link and a best score only name their scramble, so dealing it differently would
// spoil them all.
test "a scramble is dealt just as it always was" {
  daily = Choice.daily(first_of_march()).level()
  expect (daily.title, daily.par) == ("Daily, 2027-03-01", 6)
  expect daily.legs == [
    Leg { lanes: (2, 4), barge: :coming(5) },
    Leg { riders: "CHCHC", lanes: (3, 1) },
    Leg { riders: "HCHTT", lanes: (2, 2), is_up: true },
    Leg { riders: "TT", lanes: (1, 3) },
  ]

  last = Choice.scramble(65_535).level()
  expect (last.title, last.par) == ("Scramble 65535", 5)
  expect last.legs == [
    Leg { riders: "cHTHCc", lanes: (2, 3), is_up: true },
    Leg { lanes: (1, 3) },
    Leg { riders: "tC", lanes: (2, 4) },
    Leg { riders: "THTH", lanes: (3, 1), barge: :coming(4) },
  ]
}

test "a tide scramble is dealt just as it always was" {
  seventh = Choice.tide_scramble(7).level()
  expect (seventh.title, seventh.par) == ("Tide scramble 7", 6)
  expect seventh.legs == [
    Leg { riders: "TTC", lanes: (3, 2), barge: :tide_waiting(1) },
    Leg { riders: "H", lanes: (2, 2) },
    Leg { riders: "HH", lanes: (2, 4), barge: :tide_coming(3, 2) },
    Leg { riders: "CTC", lanes: (1, 3) },
    Leg { lanes: (3, 1), is_up: true },
  ]

  expect Choice.tide_scramble(65_535).level().legs == [
    Leg { lanes: (1, 3), barge: :tide_coming(1, 2) },
    Leg { riders: "TTHH", lanes: (2, 4), is_up: true, barge: :tide_waiting(3) },
    Leg { riders: "CHC", lanes: (2, 3), is_up: true },
    Leg { riders: "TC", lanes: (2, 2) },
  ]
}

// Best scores are kept by title, and the map is only drawn afresh when the title changes.
test "no two levels share a title" (one: Choice, other: Choice) {
  expect (one.level().title == other.level().title) == (one == other)
}

expect Set.of(both_tours.map(level => level.title)).size == both_tours.size

test "the tours lead through their levels in order" {
  var visited = List<Text>(), choice: Choice? = :tour(0)
  while choice is some(current) {
    visited.push(current.level().title)
    choice = current.next()
  }

  expect visited == both_tours.map(level => level.title)
}
