// Finds the scramble that a player has asked for, by its number or its date.
import time
import unicode
import ./choice { Choice }

pub const first_daily = time.Date { year: 2027, month: 1, day: 1 }

pub type Refusal = not_accepted | not_out_yet

pub fn find_scramble(typed: Str, today: time.Date) -> Choice {
  spec as_number = unicode.trim(typed).bytes.parse_digits(10)
  spec as_date = time.Date.parse(unicode.trim(typed))

  // Whatever opens is what was typed, so no number wraps round, and no daily is seen early.
  claim if succeeds {
    match result {
      :scramble(number) => as_number == some(Int(number)) and number >= 1
      :daily(date) => as_date == some(date) and first_daily <= date <= today
      :tour(_) | :tide_tour(_) | :tide_scramble(_) => false
    }
  }

  claim if as_number is some(number) and 1 <= number <= 65_535 { succeeds }
  claim if as_date is some(date) and first_daily <= date <= today { succeeds }

  text = unicode.trim(typed)
  if time.Date.parse(text) is some(date) {
    if date > today { fail Refusal.not_out_yet }
    if date < first_daily { fail Refusal.not_accepted }
    return :daily(date)
  }

  number = text.bytes.parse_digits(10) else fail Refusal.not_accepted
  if not 1 <= number <= 65_535 { fail Refusal.not_accepted }
  :scramble(u16(number))
}
