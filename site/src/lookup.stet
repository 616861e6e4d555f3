// Finds the scramble that a player has asked for, by its number or its date. A T before a number
// asks for a tide scramble.
import time
import unicode
import ./choice { Choice }

pub const first_daily = time.Date { year: 2027, month: 1, day: 1 }

pub type Refusal = not_accepted | not_out_yet

spec fn number_after_t(text: [u8]) -> Int? {
  if text.size > 0 and (text[0] == 'T' or text[0] == 't') {
    text[1..].parse_digits(10)
  } else {
    none
  }
}

pub fn find_scramble(typed: Str, today: time.Date) -> Choice {
  spec as_number = unicode.trim(typed).bytes.parse_digits(10)
  spec as_tide_number = number_after_t(unicode.trim(typed).bytes)
  spec as_date = time.Date.parse(unicode.trim(typed))

  // Whatever opens is what was typed, so no number wraps round, and no daily is seen early.
  claim if succeeds {
    match result {
      :scramble(number) => as_number == some(Int(number)) and number >= 1
      :daily(date) => as_date == some(date) and first_daily <= date <= today
      :tide_scramble(number) => as_tide_number == some(Int(number)) and number >= 1
      :tour(_) | :tide_tour(_) => false
    }
  }

  claim if as_number is some(number) and 1 <= number <= 65_535 { succeeds }
  claim if as_tide_number is some(number) and 1 <= number <= 65_535 { succeeds }
  claim if as_date is some(date) and first_daily <= date <= today { succeeds }

  text = unicode.trim(typed)
  if time.Date.parse(text) is some(date) {
    if date > today { fail Refusal.not_out_yet }
    if date < first_daily { fail Refusal.not_accepted }
    return :daily(date)
  }

  is_tide = text.bytes.first() is some('T' | 't')
  number = text.bytes[Int(is_tide)..].parse_digits(10) else fail Refusal.not_accepted
  if not 1 <= number <= 65_535 { fail Refusal.not_accepted }
  if is_tide { :tide_scramble(u16(number)) } else { :scramble(u16(number)) }
}
