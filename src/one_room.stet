// Chooses the problems that a report on one room lists. `room` is the key of its name.

import time
import ./ages { Births, usable_age }
import ./problems { Problem }
import ./records { Entry, Records, Visit }
import ./rules
import ./sheets { Sheet }

// Only the rows of these two files name a room.
spec fn visits_in(records: Records, sheet: Sheet) -> [Visit] {
  match sheet {
    :attendance => records.attendance
    :staff => records.shifts
    :ratios | :children | :breaks => []
  }
}

spec fn names_other_room(visits: [Visit], line: Size, room: Str) -> Bool {
  any visit in visits { visit.entry.line == line and visit.room.key != room }
}

// The person on this line has a row for the room, on the same date.
spec fn is_here_that_day(visits: [Visit], line: Size, room: Str) -> Bool {
  any visit in visits {
    visit.entry.line == line and has_stay(visits, visit.entry.person.key, visit.entry.date, room)
  }
}

spec fn has_stay(visits: [Visit], person: Str, date: time.Date, room: Str) -> Bool {
  any stay in visits {
    stay.room.key == room and rules.is_for(stay.entry, date, person)
  }
}

// The child on this line has no known age for one of their stays in the room, on any date.
spec fn is_newborn_here(visits: [Visit], births: Births, line: Size, room: Str) -> Bool {
  any visit in visits {
    visit.entry.line == line and has_newborn_stay(visits, births, visit.entry.person.key, room)
  }
}

spec fn has_newborn_stay(visits: [Visit], births: Births, child: Str, room: Str) -> Bool {
  any stay in visits {
    stay.room.key == room
      and stay.entry.person.key == child
      and rules.usable_age(stay.entry.date, births.get(child)) is none
  }
}

// The problem is on another room's row, and has no bearing on this room.
pub spec fn is_left_out(problem: Problem, records: Records, room: Str) -> Bool {
  visits = visits_in(records, problem.location.sheet)
  problem.location.line is some(line)
    and names_other_room(visits, line, room)
    and match problem.subject {
      :row => not is_here_that_day(visits, line, room)
      :birth_date => not is_here_that_day(visits, line, room)
        and not is_newborn_here(visits, records.births, line, room)
      :missing_sheet => true
      :room_name => false  // It could be this room's name, misspelled.
    }
}

pub fn problems_to_list(problems: [Problem], records: Records, room: Str) -> List<Problem> {
  claim result == problems.filter(problem => not is_left_out(problem, records, room))

  attendance = Lines.of(records.attendance, records.births, room)
  staff = Lines.of(records.shifts, records.births, room)
  problems.filter(problem => match problem.location.sheet {
    :attendance => not attendance.leave_out(problem)
    :staff => not staff.leave_out(problem)
    :ratios | :children | :breaks => true
  })
}

// The lines of one file, by what they have to do with the room.
type Lines { elsewhere: Set<Size>, here_that_day: Set<Size>, newborn_here: Set<Size> }

fn Lines.of(visits: [Visit], births: Births, room: Str) -> Lines {
  Lines {
    elsewhere: lines_elsewhere(visits, room),
    here_that_day: lines_here_that_day(visits, room),
    newborn_here: lines_newborn_here(visits, births, room),
  }
}

fn lines_elsewhere(visits: [Visit], room: Str) -> Set<Size> {
  claim every line: Size { result.has(line) == names_other_room(visits, line, room) }

  lines_where(visits, visit => visit.room.key != room)
}

fn lines_here_that_day(visits: [Visit], room: Str) -> Set<Size> {
  claim every line: Size { result.has(line) == is_here_that_day(visits, line, room) }

  var here = Set<(Text, time.Date)>()
  for done, stay in visits {
    invariant every day: (Text, time.Date) {
      here.has(day) == has_stay(visits[..done], day.0, day.1, room)
    }

    if stay.room.key == room { here.add((stay.entry.person.key, stay.entry.date)) }
  }

  lines_where(visits, visit => here.has((visit.entry.person.key, visit.entry.date)))
}

fn lines_newborn_here(visits: [Visit], births: Births, room: Str) -> Set<Size> {
  claim every line: Size {
    result.has(line) == is_newborn_here(visits, births, line, room)
  }

  var newborns = Set<Text>()
  for done, stay in visits {
    invariant every child: Text {
      newborns.has(child) == has_newborn_stay(visits[..done], births, child, room)
    }

    key = stay.entry.person.key
    if stay.room.key == room and usable_age(stay.entry.date, births.get(key)) is none {
      newborns.add(key)
    }
  }

  lines_where(visits, visit => newborns.has(visit.entry.person.key))
}

fn lines_where(visits: [Visit], is_wanted: fn(Visit) -> Bool) -> Set<Size> {
  claim every line: Size {
    result.has(line) == any visit in visits { visit.entry.line == line and is_wanted(visit) }
  }

  var lines = Set<Size>()
  for visit in visits {
    if is_wanted(visit) { lines.add(visit.entry.line) }
  }

  lines
}

fn Lines.leave_out(self, problem: Problem) -> Bool {
  line = problem.location.line else return false
  @elsewhere.has(line) and match problem.subject {
    :row => not @here_that_day.has(line)
    :birth_date => not @here_that_day.has(line) and not @newborn_here.has(line)
    :missing_sheet => true
    :room_name => false
  }
}
