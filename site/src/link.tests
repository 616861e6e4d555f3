import ./helpers { picked_game }

const last_daily = time.Date { year: 2027, month: 3, day: 1 }

fn opened(fragment: Str) -> Game? { (try Link.parse(fragment)).game(last_daily) }

// Links that have been sent have to go on opening, so these are written out in full.
test "each kind of level has its own name in a link" {
  (fragment, title, moves) = each(
    ("tour/1/0", "First Closure", 0),
    ("tour/12/3/BAABCA", "Grand Tour", 3),
    ("tide-tour/3/2/BDCB", "Keep It Up", 2),
    ("tide-tour/8/0", "Spring Tide", 0),
    ("daily/2027-01-01/0", "Daily, 2027-01-01", 0),
    ("daily/2027-03-01/0", "Daily, 2027-03-01", 0),
    ("scramble/65535/1/CA", "Scramble 65535", 1),
    ("tide-scramble/1/0", "Tide scramble 1", 0),
  )

  expect opened(fragment).map(game => (game.level.title, game.moves.size)) == (title, moves)
  expect Link.parse(fragment)?.fragment() == fragment
}

test "a game comes back whole from its link, unless it's won" (level: u8, picks: List<u8>) {
  at = level % 20
  choice: Choice = if at < 12 { :tour(at) } else { :tide_tour(at - 12) }
  game = picked_game(choice.level(), picks)
  expect opened(Link.to(choice, game).fragment())
    == if game.is_won() { game.rewound(0) } else { game }
}

test "a link that's cut short opens nothing" {
  whole = each("tour/12/12/{"BAAB".repeat(6)}", "scramble/123/0", "tide-tour/2/3/BADBBD")
  expect opened(whole) is not none
  for size in 0..whole.size { expect opened(whole[..size]) is none }
}

test "a link that names no level opens nothing" {
  tours = ["tour/0", "tour/13", "tour/-1", "tour/", "tide-tour/0", "tide-tour/9", "Tour/1", "/1"]
  numbers = ["0", "65536", "65543", "18446744073709551623", "+7", "T7", "2027-01-01"]
  dates = ["2026-12-31", "2027-03-02", "2027-02-30", "9999-12-31", "20270101", "7"]
  for name in tours { expect opened("{name}/0") is none }

  for number in numbers {
    expect opened("scramble/{number}/0") is none and opened("tide-scramble/{number}/0") is none
  }

  for date in dates { expect opened("daily/{date}/0") is none }
}

test "a link opens nothing unless all of its moves can be played, and they don't win" {
  // On First Closure B is up, there's no D, and raising A and then C wins.
  for moves in [
    "1/BA", "1/AC", "1/AA", "1/DB", "1/ab", "1/é", "2/ABAB", "2/ABCA", "3/ABCABC", "0/AB",
  ] {
    expect opened("tour/1/{moves}") is none
  }

  // The third move loses Two Tides.
  expect opened("tide-tour/2/3/BADBBD")?.is_lost() == true
  expect opened("tide-tour/2/4/BADBBDCB") is none
}
