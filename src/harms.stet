// What must never happen, worded from the rows as they're read. These claims don't use rules.stet
// or the ratio table, so a mistake in those can't excuse it.

part of audit

spec fn is_in(visit: Visit, date: time.Date, room: Str, at: Second) -> Bool {
  visit.entry.date == date and visit.room.key == room and visit.entry.span.has(at)
}

// Every adult who is signed in to the room is on a break, or there are none.
spec fn is_unattended(records: Records, date: time.Date, room: Str, at: Second) -> Bool {
  every shift in records.shifts {
    not is_in(shift, date, room, at) or any pause in records.breaks {
      pause.date == date and pause.person.key == shift.entry.person.key and pause.span.has(at)
    }
  }
}

// Records.read claims that every stay ends within its day.
pub proof fn child_left_alone_is_reported(
  records: Records,
  clock: WallClock,
  stay: Visit,
  at: Second,
) {
  require records.attendance.has(stay), stay.entry.span.to <= clock.day_end(stay.entry.date)
  require stay.entry.span.has(at), is_unattended(records, stay.entry.date, stay.room.key, at)
  claim if split_into_days(records) returns _ and Audit.of(records, clock) returns audit {
    is_listed(audit.shortages, stay.entry.date, stay.room.key, at)
  }

  if split_into_days(records) returns days
      and days.first_where(day => day.date == stay.entry.date) is some(day) {
    unattended_child_is_short(day, records, stay, at)
  }
}

proof fn unattended_child_is_short(day: Day, records: Records, stay: Visit, at: Second) {
  require rules.is_day_of(day, records), day.date == stay.entry.date
  require records.attendance.has(stay), stay.entry.span.has(at)
  require is_unattended(records, day.date, stay.room.key, at)
  claim rules.is_short(day, records.births, records.ratios, stay.room.key, at)

  room = stay.room.key
  prove (day.attendance.get(stay.entry.person.key) else []).has(stay)
  prove rules.heads_of(day, records.births, stay.entry.person.key, room, at) > 0
  prove every child in day.attendance.keys() {
    rules.heads_of(day, records.births, child, room, at) >= 0
  }

  prove rules.head_count(day, records.births, room, at) > 0
  prove every adult in day.shifts.keys() { not rules.is_working(day, adult, room, at) }
  prove rules.duty_count(day, room, at) == 0
  present =
    day.attendance.keys().filter(child => rules.heads_of(day, records.births, child, room, at) > 0)
  prove present.has(stay.entry.person.key)
  if present.min_by(child => rules.assumed_age(day, records.births, child)) is some(youngest) {
    prove rules.is_youngest(day, records.births, youngest, room, at)
  }
}

pub proof fn empty_room_is_not_reported(
  records: Records,
  clock: WallClock,
  date: time.Date,
  room: Str,
  at: Second,
) {
  require every stay in records.attendance { not is_in(stay, date, room, at) }
  claim if split_into_days(records) returns _ and Audit.of(records, clock) returns audit {
    not is_listed(audit.shortages, date, room, at)
  }

  if split_into_days(records) returns days {
    prove every day in days {
      if day.date == date {
        not rules.is_short(day, records.births, records.ratios, room, at)
      }
    } by {
      prove every child in day.attendance.keys() {
        if day.date == date { rules.heads_of(day, records.births, child, room, at) == 0 }
      }
    }
  }
}

// A trusted row has the adult in the room, no row has them elsewhere, and no break of their own
// could cover that second.
spec fn is_at_post(records: Records, adult: Str, date: time.Date, room: Str, at: Second) -> Bool {
  (any shift in records.shifts {
    shift.entry.person.key == adult and shift.entry.is_certain and is_in(shift, date, room, at)
  })
    and (every shift in records.shifts {
      not has_adult(shift.entry, adult, date, at) or shift.room.key == room
    })
    and (every pause in records.breaks { not has_adult(pause, adult, date, at) })
}

spec fn has_adult(entry: Entry, adult: Str, date: time.Date, at: Second) -> Bool {
  entry.person.key == adult and entry.date == date and entry.span.has(at)
}

// No shortage comes from leaving out an adult who was there, whatever breaks the others took, or
// they took at other times.
pub proof fn adults_at_their_posts_all_count(
  records: Records,
  clock: WallClock,
  adults: [Text],
  shortage: Shortage,
  interval: Interval,
  at: Second,
) {
  require shortage.intervals.has(interval), interval.span.has(at)
  require adults.all_distinct(adult => adult)
  require every adult in adults {
    is_at_post(records, adult, shortage.date, shortage.room.key, at)
  }

  claim if split_into_days(records) returns _ and Audit.of(records, clock) returns audit {
    if audit.shortages.has(shortage) { interval.shortfall.on_duty.size >= adults.size }
  }

  if split_into_days(records) returns days {
    prove every day in days {
      if day.date == shortage.date { rules.duty_count(day, shortage.room.key, at) >= adults.size }
    } by {
      if day.date == shortage.date {
        day_counts_adults(day, records, adults, shortage.room.key, at)
      }
    }
  }
}

proof fn day_counts_adults(day: Day, records: Records, adults: [Text], room: Str, at: Second) {
  require rules.is_day_of(day, records), adults.all_distinct(adult => adult)
  require every adult in adults { is_at_post(records, adult, day.date, room, at) }
  claim rules.duty_count(day, room, at) >= adults.size

  working = day.shifts.keys().filter(adult => rules.is_working(day, adult, room, at))
  prove every adult in adults { rules.is_working(day, adult, room, at) }
  prove every adult in adults { working.has(adult) }
  pigeonhole(adults, adult => adult, working)
}

// A room's report has every problem on the rows of someone who is in that room that day. A missing
// sheet is about a room, and not about the adult on whose row it's flagged.
pub proof fn room_is_told_of_its_people(
  whole: Audit,
  records: Records,
  problem: Problem,
  flagged: Visit,
  stay: Visit,
) {
  require whole.problems.has(problem), problem.subject is not :missing_sheet
  require problem.location.line == flagged.entry.line
  require flagged.entry.person.key == stay.entry.person.key, flagged.entry.date == stay.entry.date
  require match problem.location.sheet {
    :attendance => records.attendance.has(flagged) and records.attendance.has(stay)
    :staff => records.shifts.has(flagged) and records.shifts.has(stay)
    :ratios | :children | :breaks => true
  }

  claim whole.for_room(stay.room, records).problems.has(problem)
}

// A child in a room that no adult's row names could really have been in any room, so no report may
// be an all-clear.
pub proof fn misplaced_child_rules_out_all_clears(
  records: Records,
  clock: WallClock,
  stay: Visit,
  room: Name,
) {
  require records.attendance.has(stay)
  require every shift in records.shifts { shift.room.key != stay.room.key }
  claim if Audit.of(records, clock) returns whole {
    whole.problems.size > 0 and whole.for_room(room, records).problems.size > 0
  }
}
