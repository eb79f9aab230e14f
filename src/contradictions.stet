// Finds rows that don't agree with each other, and records that seem to be missing. This only
// flags them: days.stet decides how they count, and each message says what that is.

import ./ages { Birth, Listings, usable_age }
import ./days { Day }
import ./problems { Problem }
import ./records { Entry, Records, Visit }
import ./rules
import ./sheets { Sheet }
import ./spans { Span }
import ./wall_clock { WallClock }

pub fn find_all(records: Records, days: [Day], clock: WallClock) -> List<Problem> {
  claim every day in days { rules.flags_stray_breaks(result, day) }
  claim rules.flags_rooms_not_in_staff_file(result, records)

  var problems = children_without_ages(records) + rooms_not_in_staff_file(records)
  if records.attendance.is_empty() {
    problems.push(Problem.with_file(:attendance, "no child ever signed in"))
  }

  for done, day in days {
    invariant every each in days[..done] { rules.flags_stray_breaks(problems, each) }
    invariant rules.flags_rooms_not_in_staff_file(problems, records)

    for key, visits in day.attendance {
      listings = records.births.get(key)?.listings() else 1
      problems.append(overlapping_visits(:attendance, visits, listings, "Counted in both", clock))
    }

    for _, visits in day.shifts {
      problems.append(overlapping_visits(:staff, visits, 1, "Counted in neither", clock))
    }

    problems.append(day.stray_breaks().map(entry => stray_break(entry)))
    problems.append(rooms_without_children(day))
  }

  problems
}

// Flags each child once, at the first row that's affected.
fn children_without_ages(records: Records) -> List<Problem> {
  var problems = List<Problem>(), flagged = Set<Text>()
  for visit in records.attendance {
    entry = visit.entry
    birth: read Birth? = records.births.get(entry.person.key)
    if usable_age(entry.date, birth) is not none { continue }

    reason = match birth {
      none => "isn't in children.csv, and counts as a newborn"
      some(Birth { born: some(born), born_line, .. }) =>
        "is born on {born} by children.csv line {born_line}, and counts as a newborn before that"
      some(_) => continue  // Its row of children.csv has been flagged already.
    }

    if flagged.add(entry.person.key) {
      message = "{entry.person.shown} {reason}"
      problems.push(Problem.at(:attendance, entry.line, message, :birth_date))
    }
  }

  problems
}

// If a room's name was misspelled, the real room would otherwise pass with a child too few.
fn rooms_not_in_staff_file(records: Records) -> List<Problem> {
  claim rules.flags_rooms_not_in_staff_file(result, records)

  var problems = List<Problem>()
  var accounted_for = Set.of(records.shifts.map(shift => shift.room.key))
  for done, visit in records.attendance {
    invariant (any problem in problems { problem.subject is :room_name })
      or ((every room in accounted_for { rules.is_in_staff_file(records, room) })
        and every stay in records.attendance[..done] { accounted_for.has(stay.room.key) })

    if accounted_for.add(visit.room.key) {
      message =
        "{visit.room.shown} has children, but staff.csv never names it. Check the room's name"
      problems.push(Problem.at(:attendance, visit.entry.line, message, :room_name))
    }
  }

  problems
}

const as_namesakes = "Counted as different children, up to the number that children.csv lists"

// `visits` are those of one name for a day. Those with doubtful times have been flagged already.
fn overlapping_visits(
  sheet: Sheet,
  visits: [Visit],
  listings: Listings,
  if_two_rooms: Str,
  clock: WallClock,
) -> List<Problem> {
  in_order =
    visits.filter(visit => visit.entry.is_certain).sorted_by(visit => visit.entry.span.from)
  var problems = List<Problem>(), last_to_end = 0
  for index in 1..in_order.size {
    earlier = in_order[last_to_end]
    entry = in_order[index].entry
    room = in_order[index].room
    shared = Span { from: entry.span.from, to: min(entry.span.to, earlier.entry.span.to) }
    if shared.from < shared.to {
      (clash, outcome) = if room.key == earlier.room.key {
        ("in {room.shown} twice", if listings == 1 { "Counted once" } else { as_namesakes })
      } else {
        ("in both {room.shown} and {earlier.room.shown}", if_two_rooms)
      }

      when = "on {entry.date} {clock.show_span(entry.date, shared)}"
      message = "{entry.person.shown} is {clash} {when} (see line {earlier.entry.line}). {outcome}"
      problems.push(Problem.at(sheet, entry.line, message))
    }

    if entry.span.to > earlier.entry.span.to { last_to_end = index }
  }

  problems
}

fn stray_break(entry: Entry) -> Problem {
  message = "{entry.person.shown}'s break on {entry.date} is outside their time in the rooms."
    + " Check the name and the times, and remove the row if both are right"
  Problem.at(:breaks, entry.line, message)
}

// If a room's sign-in sheet was left out, the room would otherwise pass as empty.
fn rooms_without_children(day: Day) -> List<Problem> {
  var problems = List<Problem>(), accounted_for = Set<Text>()
  for _, visits in day.attendance {
    for visit in visits { accounted_for.add(visit.room.key) }
  }

  for _, visits in day.shifts {
    for visit in visits {
      if accounted_for.add(visit.room.key) {
        message =
          "{visit.room.shown} had staff on {day.date}, but no child signed in. Is a sheet missing?"
        problems.push(Problem.at(:staff, visit.entry.line, message, :missing_sheet))
      }
    }
  }

  problems
}
