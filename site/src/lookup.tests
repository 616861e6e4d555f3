const today = time.Date { year: 2027, month: 3, day: 1 }

test "every number opens its own scramble" {
  for number in 1..=65_535 {
    expect find_scramble("{number}", today) == :scramble(u16(number))
    for letter in ["T", "t"] {
      expect find_scramble("{letter}{number}", today) == :tide_scramble(u16(number))
    }
  }
}

test "spaces around a number or a date are ignored, and so are zeros before a number" {
  space = each("", " ", "   ", "\t", "\u{a0}")
  zeros = "0".repeat(each(0, 1, 7, 40))
  expect find_scramble("{space}{zeros}120{space}", today) == :scramble(120)
  expect find_scramble("{space}t{zeros}120{space}", today) == :tide_scramble(120)
  expect find_scramble("{space}2027-03-01{space}", today) == :daily(today)
}

test "a date opens its daily from the first day of 2027 up to today" {
  // There are 59 days in January and February.
  for days in -400..400 {
    date = today.plus_days(days) else panic("that's in range")
    if days > 0 {
      expect find_scramble("{date}", today) fails Refusal.not_out_yet
    } else if days >= -59 {
      expect find_scramble("{date}", today) == :daily(date)
    } else {
      expect find_scramble("{date}", today) fails Refusal.not_accepted
    }
  }

  expect find_scramble("9999-12-31", today) fails Refusal.not_out_yet
}

test "nothing else is accepted" {
  numbers = ["0", "000", "65537", "18446744073709551617", "+3", "1e3", "0x10", "1 2", "1,000", "٣"]
  dates = ["20270101", "2027/01/01", "02027-01-01", "2027-02-29", "2027-13-01", "2027-01-01T00:00"]
  tides = ["T", "T0", "T65536", "T 7", "TT7", "T2027-01-01", "7T", "0T7", "Tide scramble 7"]
  for text in numbers[..] + dates + tides + [" ", "Scramble 7"] {
    expect find_scramble(text, today) fails Refusal.not_accepted
  }

  for text in numbers {
    expect find_scramble("T{text}", today) fails Refusal.not_accepted
  }
}
