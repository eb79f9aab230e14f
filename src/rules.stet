// The spec's rules, stated straight from a day's rows. Only claims use them. `room`, `child`
// and `adult` are the keys of names.

import time
import ./ages { Age, Birth, Births, Months, age_on }
import ./days { Day }
import ./problems { Problem }
import ./ratios { Ratios }
import ./records { Entry, Records, Visit }
import ./room { Shortfall }
import ./spans { Second }

pub spec fn is_for(entry: Entry, date: time.Date, person: Str) -> Bool {
  entry.date == date and entry.person.key == person
}

// Under each name, the day has all of that person's rows for its date, and no others.
pub spec fn is_day_of(day: Day, records: Records) -> Bool {
  every person: Text {
    (day.attendance.get(person) else [])
        == records.attendance.filter(visit => is_for(visit.entry, day.date, person))
      and (day.shifts.get(person) else [])
        == records.shifts.filter(visit => is_for(visit.entry, day.date, person))
      and (day.breaks.get(person) else [])
        == records.breaks.filter(entry => is_for(entry, day.date, person))
  }
}

// A row includes its first time and leaves out its second, so a handoff has no gap and no overlap.
spec fn includes(entry: Entry, at: Second) -> Bool { entry.span.from <= at and at < entry.span.to }

// `visits` are those of one name, which counts once for each child who may have it.
pub spec fn heads(visits: [Visit], birth: Birth?, room: Str, at: Second) -> Int {
  rows = visits.count(visit => visit.room.key == room and includes(visit.entry, at))
  min(rows, birth?.listings() else 1)
}

pub spec fn usable_age(date: time.Date, birth: Birth?) -> Age? {
  if birth?.born is some(born) { age_on(date, born) } else { none }
}

// The break takes some time, and comes before all of its adult's shifts, or after them all.
pub spec fn is_outside_work(pause: Entry, shifts: [Visit]) -> Bool {
  pause.span.from < pause.span.to
    and ((every shift in shifts { pause.span.to <= shift.entry.span.from })
      or (every shift in shifts { shift.entry.span.to <= pause.span.from }))
}

pub spec fn is_stray(day: Day, pause: Entry) -> Bool {
  any adult in day.breaks.keys() {
    (day.breaks.get(adult) else []).has(pause)
      and is_outside_work(pause, day.shifts.get(adult) else [])
  }
}

pub spec fn flags_stray_breaks(problems: [Problem], day: Day) -> Bool {
  every pause: Entry {
    not is_stray(day, pause) or any problem in problems {
      problem.location.sheet is :breaks and problem.location.line == pause.line
    }
  }
}

pub spec fn is_in_staff_file(records: Records, room: Str) -> Bool {
  any shift in records.shifts { shift.room.key == room }
}

// If a child is in a room that staff.csv never names, some problem is about a room's name.
pub spec fn flags_rooms_not_in_staff_file(problems: [Problem], records: Records) -> Bool {
  (any problem in problems { problem.subject is :room_name })
    or (every stay in records.attendance { is_in_staff_file(records, stay.room.key) })
}

// `shifts` and `breaks` are one adult's.
pub spec fn is_on_duty(shifts: [Visit], breaks: [Entry], room: Str, at: Second) -> Bool {
  (any shift in shifts { includes(shift.entry, at) and shift.entry.is_certain })
    and (every shift in shifts { not includes(shift.entry, at) or shift.room.key == room })
    and (every pause in breaks { not includes(pause, at) })
}

pub spec fn heads_of(day: Day, births: Births, child: Str, room: Str, at: Second) -> Int {
  heads(day.attendance.get(child) else [], births.get(child), room, at)
}

pub spec fn is_working(day: Day, adult: Str, room: Str, at: Second) -> Bool {
  is_on_duty(day.shifts.get(adult) else [], day.breaks.get(adult) else [], room, at)
}

pub spec fn head_count(day: Day, births: Births, room: Str, at: Second) -> Int {
  day.attendance.keys().sum(child => heads_of(day, births, child, room, at))
}

pub spec fn duty_count(day: Day, room: Str, at: Second) -> Int {
  day.shifts.keys().count(adult => is_working(day, adult, room, at))
}

pub spec fn is_named(day: Day, child: Str, name: Str) -> Bool {
  any visit in day.attendance.get(child) else [] { visit.entry.person.shown == name }
}

// In whole months, and then in days. A child of unknown age is a newborn.
pub spec fn assumed_age(day: Day, births: Births, child: Str) -> (Months, Size) {
  if usable_age(day.date, births.get(child)) is some(known) {
    (known.months, known.days)
  } else {
    (0, 0)
  }
}

pub spec fn is_youngest(day: Day, births: Births, child: Str, room: Str, at: Second) -> Bool {
  heads_of(day, births, child, room, at) > 0 and every other in day.attendance.keys() {
    heads_of(day, births, other, room, at) == 0
      or assumed_age(day, births, child) <= assumed_age(day, births, other)
  }
}

spec fn ratio_of(day: Day, births: Births, ratios: Ratios, child: Str) -> Int {
  ratios.band_for(assumed_age(day, births, child).0).children_per_adult
}

// There are more children than the adults on duty may supervise at the youngest child's ratio.
pub spec fn is_short(day: Day, births: Births, ratios: Ratios, room: Str, at: Second) -> Bool {
  any child in day.attendance.keys() {
    is_youngest(day, births, child, room, at)
      and head_count(day, births, room, at)
        > duty_count(day, room, at) * ratio_of(day, births, ratios, child)
  }
}

pub spec fn has_figures(
  day: Day,
  births: Births,
  ratios: Ratios,
  room: Str,
  at: Second,
  figures: Shortfall,
) -> Bool {
  figures.children == head_count(day, births, room, at)
    and figures.on_duty.size == duty_count(day, room, at)
    and figures.required * figures.children_per_adult >= figures.children
    and (figures.required - 1) * figures.children_per_adult < figures.children
    and any child in day.attendance.keys() {
      is_youngest(day, births, child, room, at)
        and is_named(day, child, figures.youngest)
        and figures.youngest_age == usable_age(day.date, births.get(child))
        and figures.children_per_adult == ratio_of(day, births, ratios, child)
    }
}
