// Which level to play. A choice is all that's needed to make that level again.
import json { Json }
import time
import ./level { Level }
import ./scramble
import ./tide_levels { TideIndex }
import ./tide_scramble
import ./tour_levels { TourIndex }

pub type Choice =
  | tour(TourIndex)
  | daily(time.Date)
  | scramble(u16)
  | tide_tour(TideIndex)
  | tide_scramble(u16)

Choice is Json

pub fn Choice.title(self) -> Text {
  match self {
    :tour(index) => tour_levels.tour[index].title
    :daily(date) => "Daily, {date}"
    :scramble(number) => "Scramble {number}"
    :tide_tour(index) => tide_levels.tour[index].title
    :tide_scramble(number) => "Tide scramble {number}"
  }
}

pub fn Choice.level(self) -> Level {
  // The tours' pars were written by hand, and solver.tests checks each one.
  claim self is :tour(_) | :tide_tour(_) or result.has_true_par()

  match self {
    :tour(index) => tour_levels.tour[index]
    :daily(date) => scramble.level(
      date.year * 10_000 + date.month * 100 + date.day,
      @title(),
      "Everyone gets the same scramble on this date. See if a friend can match your score.",
    )
    :scramble(number) => scramble.level(
      number,
      @title(),
      "A friend can open this one by its number, in Levels. There's always a way to make par.",
    )
    :tide_tour(index) => tide_levels.tour[index]
    :tide_scramble(number) => tide_scramble.level(
      number,
      @title(),
      "A friend can open this one by typing T{number} in Levels. There's always a way to make par.",
    )
  }
}

// A level's kind and its number or date, such as ("tour", "12"). A tour's levels count from 1.
// Links and the keys of saved games are both made from this, so to change a name would break every
// link to that level, and lose every game on it.
pub fn Choice.name(self) -> (Text, Text) {
  claim Choice.named(result.0, result.1) == some(self)
  claim not result.0.has('/') and not result.1.has('/')

  match self {
    :tour(index) => ("tour", "{index + 1}")
    :daily(date) => ("daily", "{date}")
    :scramble(number) => ("scramble", "{number}")
    :tide_tour(index) => ("tide-tour", "{index + 1}")
    :tide_scramble(number) => ("tide-scramble", "{number}")
  }
}

pub fn Choice.named(kind: Str, which: Str) -> Choice? {
  if kind == "daily" { return :daily(try time.Date.parse(which)) }
  number = try which.parse_digits(10)
  match kind {
    "tour" => :tour(try TourIndex.of(number - 1))
    "scramble" => :scramble(try u16.of(number))
    "tide-tour" => :tide_tour(try TideIndex.of(number - 1))
    "tide-scramble" => :tide_scramble(try u16.of(number))
    else => none
  }
}

// The level that follows this one. The first tour leads into the tide tour.
pub fn Choice.next(self) -> Choice? {
  match self {
    :tour(index) => if TourIndex.of(index + 1) is some(next) { :tour(next) } else { :tide_tour(0) }
    :tide_tour(index) => :tide_tour(try TideIndex.of(index + 1))
    else => none
  }
}

pub fn Choice.has_tides(self) -> Bool { self is :tide_tour(_) | :tide_scramble(_) }

pub fn any_scramble() -> Choice { :scramble(any_number()) }

pub fn any_tide_scramble() -> Choice { :tide_scramble(any_number()) }

fn any_number() -> u16 { u16(1 + Random.below(65_535)) }
