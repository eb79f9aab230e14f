// The birth dates that children.csv gives, and the age that a child has by them on a date.

import time

pub type Months = Int where it >= 0

// Days tell which of two children is younger, and whole months choose the ratio.
pub data Age { days: Size, months: Months }

// Returns none if the child wasn't born yet.
pub fn age_on(date: time.Date, born: time.Date) -> Age? {
  claim (result is none) == (time.days_between(born, date) < 0)
  claim if result is some(age) { age.days == time.days_between(born, date) }

  // A month is complete on the day of the month that the child was born.
  claim if result is some(age) {
    age.months == (date.year - born.year) * 12 + date.month - born.month - Int(date.day < born.day)
  }

  days = try Size.of(time.days_between(born, date))
  Age { days, months: born.months_until(date) }
}

// How many children may go by one name. It's 1, unless children.csv repeats the name.
pub type Listings = Int where it >= 1

type Lines = List<Size> where it.size >= 1

// What children.csv says of one name, on all of `lines`. `born` is the latest birth date of those,
// or none if one of them gives no date, and `born_line` is the first line that says so.
pub data Birth { born: time.Date?, born_line: Size, lines: Lines }

// By the key of each child's name.
pub type Births = Map<Text, Birth>

pub fn Birth.new(line: Size, born: time.Date?) -> Birth {
  Birth { born, born_line: line, lines: [line] }
}

pub fn Birth.add_listing(edit self, line: Size, born: time.Date?) {
  @lines.push(line)
  if is_later(born, @born) {
    @born = born
    @born_line = line
  }
}

// An unknown date could be later than any other.
fn is_later(born: time.Date?, other: time.Date?) -> Bool {
  other is some(other_date) and (born is none or born is some(date) and date > other_date)
}

pub fn Birth.listings(self) -> Listings { @lines.size }

pub spec fn Birth.is_sound(self) -> Bool { @born is not none and @listings() == 1 }

// Returns none if the child isn't listed, has no birth date, or has one that's after `date`.
pub fn usable_age(date: time.Date, birth: Birth?) -> Age? { age_on(date, try birth?.born) }
