// The twelve levels of the tour. The early ones each bring in one new idea.
import ./layout { Leg }
import ./level { Level }

pub type TourIndex = Int where 0 <= it < 12

expect tour.size == 12

pub const tour: List<Level> = [
  Level {
    title: "First Closure",
    advice: "Three clubs have got mixed up. Press A to raise that bridge, and its lanes will "
      + "sort them out. Then raise C for the barge.",
    par: 2,
    legs: [
      Leg { riders: "THCTHC", lanes: (3, 2) },
      Leg { lanes: (2, 2), is_up: true },
      Leg { lanes: (2, 2), barge: :waiting },
    ],
  },
  Level {
    title: "Three Abreast",
    advice: "Two lanes split riders into odds and evens. Three lanes deal them out in threes. "
      + "Let these ride on to the bridge that suits them.",
    par: 3,
    legs: [
      Leg { riders: "HCTHCTHCT", lanes: (2, 4) },
      Leg { lanes: (3, 3) },
      Leg { lanes: (2, 2), is_up: true },
      Leg { lanes: (1, 3), barge: :waiting },
    ],
  },
  Level {
    title: "Catching Up",
    advice: "Hold one group for a move, and the group behind joins on at its back.",
    par: 3,
    legs: [
      Leg { riders: "T", lanes: (2, 3), barge: :waiting },
      Leg { riders: "CTC", lanes: (2, 2) },
      Leg { lanes: (3, 2) },
      Leg { riders: "HH", lanes: (2, 3), is_up: true },
    ],
  },
  Level {
    title: "No Room",
    advice: "A rider who finds every lane full loses patience, takes the side path and gets a "
      + "stretch ahead.",
    par: 3,
    legs: [
      Leg { riders: "CHCHC", lanes: (2, 2) },
      Leg { lanes: (2, 1), is_up: true },
      Leg { lanes: (1, 3) },
      Leg { riders: "HTTT", lanes: (3, 1), barge: :waiting },
    ],
  },
  Level {
    title: "Hotheads",
    advice: "Riders with a pennant never queue. If the bridge is up, they always take the side "
      + "path.",
    par: 3,
    legs: [
      Leg { lanes: (3, 2), is_up: true },
      Leg { riders: "TcTcT", lanes: (2, 3) },
      Leg { riders: "HHCH", lanes: (2, 3) },
      Leg { lanes: (3, 3), barge: :waiting },
    ],
  },
  Level {
    title: "Slow Barge",
    advice: "A barge with a number needs that many moves to reach its bridge. Only then can you"
      + " let it through.",
    par: 4,
    legs: [
      Leg { lanes: (2, 3), is_up: true },
      Leg { riders: "CC", lanes: (3, 1), barge: :waiting },
      Leg { lanes: (1, 2), barge: :coming(2) },
      Leg { riders: "HTHTHTC", lanes: (1, 3) },
    ],
  },
  Level {
    title: "Lone Canary",
    advice: "Nothing can hold a hothead back, so the rest of the club has to come round to meet"
      + " them.",
    par: 4,
    legs: [
      Leg { lanes: (2, 2) },
      Leg { riders: "TcT", lanes: (2, 2) },
      Leg { riders: "HCH", lanes: (3, 2), barge: :waiting },
      Leg { lanes: (2, 3), is_up: true },
    ],
  },
  Level {
    title: "Market Day",
    advice: "Three bridges leave only two choices a move. Each of them counts.",
    par: 5,
    legs: [
      Leg { lanes: (2, 3), barge: :coming(3) },
      Leg { riders: "tHCHT", lanes: (2, 2), is_up: true, barge: :coming(1) },
      Leg { riders: "CHCT", lanes: (3, 1) },
    ],
  },
  Level {
    title: "Double Duty",
    advice: "Two bridges are up now. Press a raised one to make it the next to come down, and "
      + "the other keeps its riders waiting.",
    par: 4,
    legs: [
      Leg { riders: "HTHTHTC", lanes: (2, 3), barge: :waiting },
      Leg { riders: "CC", lanes: (1, 2) },
      Leg { lanes: (2, 2), is_up: true, barge: :coming(2) },
      Leg { lanes: (3, 2), is_up: true },
    ],
  },
  Level {
    title: "Five Canals",
    advice: "Three barges have three timetables. Let them tell you which bridges to raise, and "
      + "when.",
    par: 5,
    legs: [
      Leg { riders: "CTCTC", lanes: (3, 1) },
      Leg { lanes: (2, 2), is_up: true, barge: :coming(1) },
      Leg { riders: "H", lanes: (2, 2), barge: :coming(4) },
      Leg { lanes: (2, 3), barge: :coming(3) },
      Leg { riders: "HtH", lanes: (1, 3) },
    ],
  },
  Level {
    title: "Rush Hour",
    advice: "There are five bridges, and two of them are up. Count the free places before you "
      + "close a road.",
    par: 5,
    legs: [
      Leg { lanes: (3, 1), barge: :coming(3) },
      Leg { lanes: (1, 2) },
      Leg { riders: "CC", lanes: (2, 3), is_up: true, barge: :coming(1) },
      Leg { riders: "Th", lanes: (1, 3) },
      Leg { riders: "THHTc", lanes: (3, 2), is_up: true, barge: :coming(3) },
    ],
  },
  Level {
    title: "Grand Tour",
    advice: "Twelve riders, four barges and one keeper. The whole town has come to watch.",
    par: 7,
    legs: [
      Leg { lanes: (3, 1), is_up: true, barge: :coming(6) },
      Leg { riders: "HcH", lanes: (2, 3), barge: :coming(3) },
      Leg { riders: "TCTCT", lanes: (3, 3), barge: :coming(4) },
      Leg { riders: "hTCh", lanes: (3, 2), barge: :waiting },
    ],
  },
]
