// The levels of the tide tour, whose barges won't wait.
import ./layout { Leg }
import ./levels { Level }

pub type TideIndex = Int where 0 <= it < 3

expect tour.size == 3

pub const tour: List<Level> = [
  Level {
    title: "Last Chance",
    advice: "The tide barge at D waits only two moves. Raise D in one of them, or it turns back "
      + "and the game is lost.",
    par: 3,
    legs: [
      Leg { riders: "THTHTH", lanes: (2, 3) },
      Leg { lanes: (3, 1), is_up: true },
      Leg { riders: "CCC", lanes: (1, 2) },
      Leg { lanes: (3, 1), barge: :tide_waiting(2) },
    ],
  },
  Level {
    title: "Two Tides",
    advice: "One tide barge is still on its way. The white disc says when it arrives, and the "
      + "hourglass how long it will then wait.",
    par: 5,
    legs: [
      Leg { riders: "HH", lanes: (2, 3), is_up: true },
      Leg { riders: "H", lanes: (2, 3), barge: :tide_waiting(3) },
      Leg { riders: "CCtCTT", lanes: (1, 2), barge: :tide_coming(2, 1) },
      Leg { lanes: (3, 1) },
    ],
  },
  Level {
    title: "Keep It Up",
    advice: "A bridge that's coming down is no use to a barge. Two are up here, so mind which "
      + "of them comes down next.",
    par: 5,
    legs: [
      Leg { riders: "CCTCTTH", lanes: (1, 3), is_up: true, barge: :tide_coming(1, 1) },
      Leg { lanes: (3, 2), barge: :coming(2) },
      Leg { riders: "HH", lanes: (2, 3) },
      Leg { lanes: (3, 1), is_up: true },
    ],
  },
]
