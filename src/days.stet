// Sorts the records into days, and each day into its rooms.

part placing

import time
import ./ages { Age, Birth, Births, usable_age }
import ./names { Name }
import ./ratios { Ratios }
import ./records { Entry, Records, Visit }
import ./room { Adult, Child, Room, Shortfall }
import ./rules
import ./spans { Second }

// The rows of one date, by the key of each person's name. No list is empty.
pub data Day {
  date: time.Date,
  attendance: Map<Text, List<Visit>> = Map(),
  shifts: Map<Text, List<Visit>> = Map(),
  breaks: Map<Text, List<Entry>> = Map(),
}

// Returns each date that has a row, in order.
pub fn split_into_days(records: Records) -> List<Day> {
  claim every day in result { rules.is_day_of(day, records) }
  claim every visit in records.attendance {
    any day in result { day.date == visit.entry.date }
  }

  claim every index in 1..result.size { result[index - 1].date < result[index].date }

  var days = Map<time.Date, Day>()
  for done, visit in records.attendance {
    invariant holds_rows(days, records.attendance[..done], [], [])

    day_of(edit days, visit.entry).attendance.get_or_insert(visit.entry.person.key, []).push(visit)
  }

  for done, visit in records.shifts {
    invariant holds_rows(days, records.attendance, records.shifts[..done], [])

    day_of(edit days, visit.entry).shifts.get_or_insert(visit.entry.person.key, []).push(visit)
  }

  for done, entry in records.breaks {
    invariant holds_rows(days, records.attendance, records.shifts, records.breaks[..done])

    day_of(edit days, entry).breaks.get_or_insert(entry.person.key, []).push(entry)
  }

  days.values().sorted_by(day => day.date)
}

// Each of these rows is under its own date and name, and there's nothing else.
spec fn holds_rows(
  days: Map<time.Date, Day>,
  attendance: [Visit],
  shifts: [Visit],
  breaks: [Entry],
) -> Bool {
  (every visit in attendance { days.has(visit.entry.date) })
    and (every visit in shifts { days.has(visit.entry.date) })
    and (every entry in breaks { days.has(entry.date) })
    and every date, day in days {
      day.date == date and every person: Text {
        (day.attendance.get(person) else [])
            == attendance.filter(visit => rules.is_for(visit.entry, date, person))
          and (day.shifts.get(person) else [])
            == shifts.filter(visit => rules.is_for(visit.entry, date, person))
          and (day.breaks.get(person) else [])
            == breaks.filter(entry => rules.is_for(entry, date, person))
      }
    }
}

fn day_of(edit days: Map<time.Date, Day>, entry: Entry) -> edit Day {
  days.get_or_insert_by(entry.date, () => Day { date: entry.date })
}

pub data NamedRoom { name: Name, room: Room = Room { children: [], adults: [] } }

// Returns each room that has a row on this day. Rooms and people are in the order of their names,
// so that the order of the rows can't decide which of two twins is named in the report.
pub fn Day.rooms(self, births: Births) -> List<NamedRoom> {
  claim every named in result { @is_set_out_in(named.room, named.name.key, births) }

  // A room that's left out had no children, and none comes twice.
  claim every room: Text {
    (any named in result { named.name.key == room })
      or every at: Second { rules.head_count(self, births, room, at) == 0 }
  }

  claim every index in 1..result.size { result[index - 1].name.key < result[index].name.key }

  var rooms = @place_children(births)
  @place_adults(edit rooms)

  in_order = rooms.values().sorted_by(named => named.name.key)
  prove every named in in_order {
    rooms.has(named.name.key) and identical(rooms[named.name.key], named)
  }

  in_order
}

pub fn Day.stray_breaks(self) -> List<Entry> {
  claim every pause: Entry { result.has(pause) == rules.is_stray(self, pause) }

  @breaks.keys().flat_map(key => {
    @breaks[key].filter(entry => is_outside_work(entry, @shifts.get(key) else []))
  })
}

// A break outside its adult's working day may have the wrong name or times, or be a floater's. The
// records can't say which, so it's only flagged. A break between two shifts is fine, as some staff
// sign out for their breaks.
fn is_outside_work(entry: Entry, shifts: [Visit]) -> Bool {
  claim result == rules.is_outside_work(entry, shifts)

  is_in_working_day = shifts.any(shift => shift.entry.span.from < entry.span.to)
    and shifts.any(shift => entry.span.from < shift.entry.span.to)
  entry.span.from < entry.span.to and not is_in_working_day
}

fn rooms_visited(visits: [Visit]) -> List<Name> {
  claim result.all_distinct(name => name.key)
  claim every room: Text {
    result.any(name => name.key == room) == has_visited(visits, room)
  }

  var names = visits.map(visit => visit.room).sorted_by(name => name.key)
  names.dedup_by(name => name.key)
  names
}

// `visits` are all of one child's for the day.
fn Day.child_in(self, room: Name, visits: [Visit], birth: Birth?) -> Child {
  require visits.size > 0
  claim every at: Second { result.heads(at) == rules.heads(visits, birth, room.key, at) }
  claim result.name == visits[0].entry.person.shown and result.age == rules.usable_age(@date, birth)

  stays = visits.filter(visit => visit.room.key == room.key).map(visit => visit.entry.span)
  name = visits[0].entry.person.shown
  Child { name, age: usable_age(@date, birth), stays, listings: birth?.listings() else 1 }
}

// `visits` and `breaks` are all of one adult's for the day.
fn adult_in(room: Name, visits: [Visit], breaks: [Entry]) -> Adult {
  require visits.size > 0
  claim every at: Second {
    result.is_on_duty(at) == rules.is_on_duty(visits, breaks, room.key, at)
  }

  // A break always takes the adult off duty, even if its record is doubtful.
  claim every at: Second {
    if result.is_on_duty(at) {
      every entry in breaks { not entry.span.has(at) }
    }
  }

  // Being on duty takes a certain record of this room, and no record of any other.
  claim every at: Second {
    if result.is_on_duty(at) {
      (any visit in visits { visit.entry.span.has(at) and visit.entry.is_certain })
        and every visit in visits { not visit.entry.span.has(at) or visit.room.key == room.key }
    }
  }

  Adult {
    name: visits[0].entry.person.shown,
    shifts: visits
      .filter(visit => visit.room.key == room.key and visit.entry.is_certain)
      .map(visit => visit.entry.span),
    breaks: breaks.map(entry => entry.span),
    elsewhere: visits.filter(visit => visit.room.key != room.key).map(visit => visit.entry.span),
  }
}

pub proof fn no_adult_counts_in_two_rooms(
  a: Name,
  b: Name,
  visits: [Visit],
  breaks: [Entry],
  at: Second,
) {
  require visits.size > 0, a.key != b.key
  claim not (adult_in(a, visits, breaks).is_on_duty(at)
    and adult_in(b, visits, breaks).is_on_duty(at))
}
