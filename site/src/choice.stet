// Which level to play. A choice is all that's needed to make that level again.
import json { Json }
import time
import ./levels { Level, TourIndex }
import ./scramble

pub type Choice = tour(TourIndex) | daily(time.Date) | scramble(u16)
Choice is Json

pub fn Choice.title(self) -> Text {
  match self {
    :tour(index) => levels.tour[index].title
    :daily(date) => "Daily, {date}"
    :scramble(number) => "Scramble {number}"
  }
}

pub fn Choice.level(self) -> Level {
  // The tour's pars were written by hand, and solver.tests checks each one.
  claim self is :tour(_) or result.has_true_par()

  match self {
    :tour(index) => levels.tour[index]
    :daily(date) => scramble.level(
      date.year * 10_000 + date.month * 100 + date.day,
      @title(),
      "Everyone gets the same scramble on this date. See if a friend can match your score.",
    )
    :scramble(number) => scramble.level(
      number,
      @title(),
      "A friend can open this one by its number, in Levels. There's always a way to make par.",
    )
  }
}

// The level that follows this one in the tour.
pub fn Choice.next(self) -> Choice? {
  :tour(index) = self else return none
  :tour(try TourIndex.of(index + 1))
}

pub fn any_scramble() -> Choice { :scramble(u16(1 + Random.below(65_535))) }
