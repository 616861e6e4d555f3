// The eight levels of the tide tour, whose barges won't wait.
import ./layout { Leg }
import ./level { Level }

pub type TideIndex = Int where 0 <= it < 8

expect tour.size == 8

pub const tour: List<Level> = [
  Level {
    title: "Last Chance",
    advice: "The tide barge at D waits only two moves. Raise D in one of them, or it turns back "
      + "and the game is lost.",
    par: 3,
    legs: [
      Leg { riders: "THTHTH", lanes: (2, 3) },
      Leg { lanes: (3, 1), is_up: true },
      Leg { riders: "CCC", lanes: (1, 2) },
      Leg { lanes: (3, 1), barge: :tide_waiting(2) },
    ],
  },
  Level {
    title: "Two Tides",
    advice: "One tide barge is still on its way. The white disc says when it arrives, and the "
      + "hourglass how long it will then wait.",
    par: 5,
    legs: [
      Leg { riders: "HH", lanes: (2, 3), is_up: true },
      Leg { riders: "H", lanes: (2, 3), barge: :tide_waiting(3) },
      Leg { riders: "CCtCTT", lanes: (1, 2), barge: :tide_coming(2, 1) },
      Leg { lanes: (3, 1) },
    ],
  },
  Level {
    title: "Keep It Up",
    advice: "A bridge that's coming down is no use to a barge. Two are up here, so mind which "
      + "of them comes down next.",
    par: 5,
    legs: [
      Leg { riders: "CCTCTTH", lanes: (1, 3), is_up: true, barge: :tide_coming(1, 1) },
      Leg { lanes: (3, 2), barge: :coming(2) },
      Leg { riders: "HH", lanes: (2, 3) },
      Leg { lanes: (3, 1), is_up: true },
    ],
  },
  Level {
    title: "Slack Water",
    advice: "The green barge is here already, but it will wait all day. The two tide barges "
      + "won't, so plan round them.",
    par: 5,
    legs: [
      Leg { lanes: (2, 2), barge: :tide_waiting(2) },
      Leg { riders: "TcTT", lanes: (2, 3), is_up: true, barge: :tide_coming(2, 2) },
      Leg { riders: "HCH", lanes: (2, 4), barge: :waiting },
      Leg { riders: "HC", lanes: (3, 2) },
    ],
  },
  Level {
    title: "Out of Turn",
    advice: "There are five bridges now, and the tide barge that arrives second is the first "
      + "to turn back.",
    par: 6,
    legs: [
      Leg { riders: "TCCT", lanes: (1, 3) },
      Leg { riders: "Th", lanes: (2, 4), is_up: true, barge: :tide_coming(1, 3) },
      Leg { riders: "HH", lanes: (2, 3) },
      Leg { lanes: (3, 1) },
      Leg { riders: "C", lanes: (2, 2), barge: :tide_coming(2, 1) },
    ],
  },
  // With six choices a move, a par above 6 would make a hint slow on a phone.
  Level {
    title: "Crosscurrents",
    advice: "Now two of the five bridges are up at once. Of the four barges, only the green one "
      + "will wait as long as it must.",
    par: 6,
    legs: [
      Leg { lanes: (3, 2), is_up: true, barge: :coming(2) },
      Leg { lanes: (3, 1), barge: :tide_waiting(2) },
      Leg { riders: "CTh", lanes: (2, 3) },
      Leg { riders: "HH", lanes: (2, 2), barge: :tide_coming(4, 2) },
      Leg { riders: "CTCT", lanes: (2, 4), is_up: true, barge: :tide_coming(2, 1) },
    ],
  },
  Level {
    title: "Same Tide",
    advice: "Two tide barges have the same single chance. Both of their bridges have to be up "
      + "in the fourth move.",
    par: 7,
    legs: [
      Leg { lanes: (2, 4), is_up: true },
      Leg { riders: "TCC", lanes: (3, 1), is_up: true },
      Leg { riders: "CT", lanes: (2, 3), barge: :tide_coming(3, 1) },
      Leg { riders: "HtHH", lanes: (1, 3), barge: :tide_coming(3, 1) },
    ],
  },
  Level {
    title: "Spring Tide",
    advice: "Every bridge has a tide barge, and there are twelve riders to sort in between. It's "
      + "the year's highest water.",
    par: 8,
    legs: [
      Leg { riders: "CTCC", lanes: (2, 4), barge: :tide_coming(1, 3) },
      Leg { lanes: (3, 2), barge: :tide_coming(3, 2) },
      Leg { riders: "HttHH", lanes: (2, 2), barge: :tide_coming(6, 3) },
      Leg { riders: "hCT", lanes: (2, 3), is_up: true, barge: :tide_waiting(2) },
    ],
  },
]
