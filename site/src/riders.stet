// The cyclists, and the clubs that they belong to.

pub table Club | title: Str | member: Str {
  tulips       | "Tulips"   | "Tulip"
  herons       | "Herons"   | "Heron"
  canaries     | "Canaries" | "Canary"
}

// An impatient rider never queues at a raised bridge.
pub data Rider { key id: Int, club: Club, is_impatient: Bool = false }

// Reads riders from their clubs' initials, as in "THc", and numbers them from `first_id`. A small
// letter is an impatient rider.
pub fn from_letters(letters: Str, first_id: Int = 0) -> List<Rider> {
  claim result.size == letters.size and every at, rider in result { rider.id == first_id + at }
  claim every rider: Rider {
    result.count_of(rider) <= Int(first_id <= rider.id < first_id + letters.size)
  }

  List.filled_by(letters.size, i => from_letter(letters[i], first_id + i))
}

fn from_letter(letter: u8, id: Int) -> Rider {
  club: Club = match letter {
    'T' | 't' => :tulips
    'H' | 'h' => :herons
    'C' | 'c' => :canaries
    else => panic("no club has that initial")
  }

  Rider { id, club, is_impatient: letter is 'a'..='z' }
}

pub fn to_letters(riders: [Rider]) -> Text {
  var letters = ""
  for rider in riders { letters.add(letter(rider.club, rider.is_impatient)) }
  letters
}

table letter(club: Club, is_impatient: Bool) -> Str {
  :tulips   | false => "T"
  :tulips   | true  => "t"
  :herons   | false => "H"
  :herons   | true  => "h"
  :canaries | false => "C"
  :canaries | true  => "c"
}

expect to_letters(from_letters("TtHhCc")) == "TtHhCc"

expect from_letters("Hc", first_id: 4)
  == [Rider { id: 4, club: :herons }, Rider { id: 5, club: :canaries, is_impatient: true }]
