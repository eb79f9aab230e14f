// Turns the text of the five files into records, and flags the rows that are doubtful on their own.
//
// A doubtful row is kept in the form that's worst for staffing. A row that can't be placed at all
// stops the audit, since leaving it out could hide a shortage.

import time
import ./ages { Birth, Births }
import ./names { Name, as_seen }
import ./problems { Problem, in_file_order }
import ./ratios { Band, Ratios }
import ./rows { Row, each_row }
import ./sheets { Layout }
import ./spans { Second, Span }
import ./wall_clock { WallClock }

// A row with two times. If they're doubtful, `span` covers all of the day that the row could mean.
pub data Entry { line: Size, date: time.Date, person: Name, span: Span, is_certain: Bool }

// A child's or an adult's time in a room.
pub data Visit { entry: Entry, room: Name }

pub data Records {
  ratios: Ratios,
  births: Births,
  attendance: List<Visit>,
  shifts: List<Visit>,
  breaks: List<Entry>,
  problems: List<Problem>,
}

// The text of each file.
pub data Files { ratios: Text, children: Text, attendance: Text, staff: Text, breaks: Text }

pub data Unusable { problems: List<Problem> }

// The problems that stop the audit, and the ones that are only flagged in its report.
type Findings { fatal: List<Problem> = [], flagged: List<Problem> = [] }

// No row is doubtful or empty, and each listed name has one birth date.
pub spec fn Records.are_sound(self) -> Bool {
  (every _, birth in @births { birth.is_sound() })
    and (every visit in @attendance { visit.entry.is_sound() })
    and (every visit in @shifts { visit.entry.is_sound() })
    and (every entry in @breaks { entry.is_sound() })
}

spec fn Entry.is_sound(self) -> Bool { @is_certain and @span.from < @span.to }

pub fn Records.read(files: Files, clock: WallClock) -> Records {
  claim if succeeds { result.are_sound() or result.problems.size > 0 }

  // The replay stops at the day's end, so no child may be there after it.
  claim if succeeds {
    every visit in result.attendance { visit.entry.span.to <= clock.day_end(visit.entry.date) }
  }

  var findings = Findings {}
  usable_ratios = read_ratios(files.ratios, edit findings)
  births = read_births(files.children, edit findings)
  attendance = read_visits(:stay, files.attendance, clock, edit findings)
  shifts = read_visits(:shift, files.staff, clock, edit findings)
  breaks = read_breaks(files.breaks, clock, edit findings)
  if not findings.fatal.is_empty() { fail Unusable { problems: in_file_order(findings.fatal) } }

  ratios = usable_ratios else panic("a table that can't be used is a fatal problem")
  Records { ratios, births, attendance, shifts, breaks, problems: findings.flagged }
}

// Matches `typed` as if it were a cell. Returns the room as its first row spells it, looking in
// attendance.csv before staff.csv.
pub fn Records.find_room(self, typed: Str) -> Name? {
  key = Name.of(as_seen(typed)).key
  visit = try (@attendance.first_where(each => each.room.key == key)
    else @shifts.first_where(each => each.room.key == key))
  visit.room
}

fn read_name(row: Row, column: Str) -> Name {
  shown = row.cell(column)
  if shown.is_empty() { fail row.problem("\"{column}\" is blank") }
  Name.of(shown)
}

// Says what's wrong with a cell, as in `"in" is blank`.
fn complaint(row: Row, column: Str, reason: Str) -> Text {
  cell = row.cell(column)
  if cell.is_empty() { "\"{column}\" is blank" } else { "\"{column}\" is {cell}, which {reason}" }
}

const not_a_date = "isn't a date such as 2027-01-31"

fn read_number(row: Row, column: Str, least: Int) -> Int {
  claim if succeeds { result >= least }

  if row.cell(column).to_int() is some(number) and number >= least { return number }
  fail row.problem(complaint(row, column, "isn't a whole number from {least} up"))
}

// Returns none only if it has added a fatal problem.
fn read_ratios(text: Str, edit findings: Findings) -> Ratios? {
  var rows = Map<Int, (Row, Band)>()
  fatal = each_row(:ratios, text, row => {
    band = Band {
      from_months: read_number(row, "from_months", 0),
      children_per_adult: read_number(row, "children_per_adult", 1),
    }

    if rows.get(band.from_months) is some((first, _)) {
      fail row.problem("line {first.line} already gives a ratio for this age")
    }

    rows[band.from_months] = (row, band)
  })

  if not fatal.is_empty() {
    findings.fatal.extend(fatal)
    return none
  }

  by_age = rows.values().sorted_by(((_, band)) => band.from_months)
  for index in 1..by_age.size {
    (row, band) = by_age[index]
    if band.children_per_adult < by_age[index - 1].1.children_per_adult {
      findings.flagged.push(
        row.problem(
          "this ratio is stricter than a younger child's. The youngest child still sets the ratio"
        )
      )
    }
  }

  ratios = Ratios.of(by_age.map(((_, band)) => band))
  if ratios is none {
    message = "there's no row whose \"from_months\" is 0, so the youngest ages have no ratio"
    findings.fatal.push(Problem.with_file(:ratios, message))
  }

  ratios
}

fn read_births(text: Str, edit findings: Findings) -> Births {
  claim findings.flagged.size > 0 or every _, birth in result { birth.is_sound() }

  var births = Births()
  fatal = each_row(:children, text, row => {
    child = read_name(row, "child")
    born = time.Date.parse(row.cell("born"))
    if born is none {
      reason = complaint(row, "born", not_a_date)
      findings.flagged.push(row.problem("{reason}. {child.shown} counts as a newborn"))
    }

    if edit births.get(child.key) is some(birth) {
      findings.flagged.push(
        row.problem(
          "{child.shown} is also on line {birth.born_line}. Both get the younger age, and both"
            + " count while their stays overlap"
        )
      )
      birth.add_listing(row.line, born)
    } else {
      births[child.key] = Birth.new(row.line, born)
    }
  })

  findings.fatal.extend(fatal)
  births
}

// How the report says that a doubtful row is treated.
table if_doubtful(layout: Layout) -> Str {
  :stay  => "counts as present"
  :shift => "isn't counted by this row, or in any other room,"
  :pause => "counts as on a break"
}

fn read_visits(
  layout: Layout,
  text: Str,
  clock: WallClock,
  edit findings: Findings,
) -> List<Visit> {
  claim findings.flagged.size >= old findings.flagged.size
  claim findings.flagged.size > 0 or every visit in result { visit.entry.is_sound() }
  claim every visit in result { visit.entry.span.to <= clock.day_end(visit.entry.date) }

  var visits = List<Visit>()
  fatal = each_row(layout.sheet, text, row => {
    entry = read_entry(row, layout, clock, edit findings.flagged)
    visits.push(Visit { entry, room: read_name(row, "room") })
  })

  findings.fatal.extend(fatal)
  visits
}

fn read_breaks(text: Str, clock: WallClock, edit findings: Findings) -> List<Entry> {
  claim findings.flagged.size >= old findings.flagged.size
  claim findings.flagged.size > 0 or every entry in result { entry.is_sound() }

  var breaks = List<Entry>()
  fatal = each_row(:breaks, text, row => {
    breaks.push(read_entry(row, :pause, clock, edit findings.flagged))
  })

  findings.fatal.extend(fatal)
  breaks
}

fn read_entry(row: Row, layout: Layout, clock: WallClock, edit flagged: List<Problem>) -> Entry {
  claim if succeeds { time.Date.parse(row.cell("date")) == result.date }

  // The row is trusted just if both of its times can be read and are in order.
  claim if succeeds {
    result.is_certain
      == (clock.read(result.date, row.cell(layout.start)) returns from
        and clock.read(result.date, row.cell(layout.end)) returns to
        and from <= to)
  }

  claim if succeeds {
    result.span == widest_span(
      time_in(row, layout.start, result.date, clock),
      time_in(row, layout.end, result.date, clock),
      result.date,
      clock,
    )
  }

  claim if succeeds { result.span.to <= clock.day_end(result.date) }

  // It's flagged unless it's trusted and covers some time.
  claim if succeeds {
    flagged.size == old flagged.size + Int(not result.is_sound())
  }

  claim flagged.size >= old flagged.size

  date = time.Date.parse(row.cell("date")) else fail row.problem(complaint(row, "date", not_a_date))
  person = read_name(row, layout.person)

  var doubts = List<Text>()
  start = read_time(row, layout.start, date, clock, edit doubts)
  end = read_time(row, layout.end, date, clock, edit doubts)
  span = widest_span(start, end, date, clock)
  if start is some(from) and end is some(to) and to < from {
    doubts.push(
      "\"{layout.end}\" is before \"{layout.start}\" (going past midnight takes two rows)"
    )
  }

  if not doubts.is_empty() {
    when = "on {date} {clock.show_span(date, span)}"
    assumed = "{person.shown} {if_doubtful(layout)} {when}"
    flagged.push(row.problem("{doubts.join(", and ")}. {assumed}"))
  } else if span.from == span.to {
    flagged.push(row.problem("the two times are the same, so this row covers no time"))
  }

  Entry { line: row.line, date, person, span, is_certain: doubts.is_empty() }
}

// A time is none if it's blank or can't be read.
fn widest_span(start: Second?, end: Second?, date: time.Date, clock: WallClock) -> Span {
  claim if start is some(from) and end is some(to) and from <= to { result == Span { from, to } }

  // Whatever the true times were, they're inside it. If the two are out of order, either is wrong.
  claim every truth: Span {
    if truth.to <= clock.day_end(date)
        and ((start is none or start == truth.from) and (end is none or end == truth.to)
          or (start is some(from) and end is some(to) and to < from)) {
      result.from <= truth.from and truth.to <= result.to
    }
  }

  if start is some(from) and end is some(to) and to < from {
    return Span { from: 0, to: clock.day_end(date) }
  }

  Span { from: start else 0, to: end else clock.day_end(date) }
}

spec fn time_in(row: Row, column: Str, date: time.Date, clock: WallClock) -> Second? {
  if clock.read(date, row.cell(column)) returns at { at } else { none }
}

// Returns none only if it has added a doubt.
fn read_time(
  row: Row,
  column: Str,
  date: time.Date,
  clock: WallClock,
  edit doubts: List<Text>,
) -> Second? {
  clock.read(date, row.cell(column)) catch reason {
    doubts.push(complaint(row, column, reason.message))
    return none
  }
}
