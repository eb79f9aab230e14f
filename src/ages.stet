// The birth dates that children.csv gives, and the age that a child has by them on a date.

import time

pub type Months = Int where it >= 0

// Days tell which of two children is younger, and whole months choose the ratio.
pub data Age { days: Size, months: Months }

// Returns none if the child wasn't born yet.
pub fn age_on(date: time.Date, born: time.Date) -> Age? {
  claim (result is none) == (time.days_between(born, date) < 0)
  claim if result is some(age) { age.days == time.days_between(born, date) }

  // A month is complete on the day of the month that the child was born.
  claim if result is some(age) {
    age.months == (date.year - born.year) * 12 + date.month - born.month - Int(date.day < born.day)
  }

  days = try Size.of(time.days_between(born, date))
  Age { days, months: born.months_until(date) }
}

// How many children may go by one name. It's 1, unless children.csv repeats the name.
pub type Listings = Int where it >= 1

// The latest birth date that's given for a name, which is on `line`. `born` is none if that row
// doesn't give a date. `other_lines` are those that have the same name.
pub data Birth { line: Size, born: time.Date?, other_lines: List<Size> = [] }

pub fn Birth.listings(self) -> Listings { 1 + @other_lines.size }

pub spec fn Birth.is_sound(self) -> Bool { @born is not none and @listings() == 1 }

// By the key of each child's name.
pub type Births = Map<Text, Birth>

// An unknown date could be later than any other.
pub fn Birth.is_later_than(self, other: Birth) -> Bool {
  other.born is some(other_date) and (@born is none or @born is some(date) and date > other_date)
}

// Returns none if the child isn't listed, has no birth date, or has one that's after `date`.
pub fn usable_age(date: time.Date, birth: Birth?) -> Age? { age_on(date, try birth?.born) }
