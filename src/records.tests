import ./fixtures { Rows, utc }
import ./sheets { Sheet }

fn described(problems: [Problem]) -> List<Text> { problems.map(problem => problem.describe()) }

test "the ratio table may be in any order" {
  var findings = Findings {}
  ratios = read_ratios("from_months,children_per_adult\n18,6\n0,4", edit findings)
  expect ratios?.band_for(17).children_per_adult == 4
  expect ratios?.band_for(18).children_per_adult == 6
  expect findings == Findings {}
}

test "a ratio table with a gap, a repeat or a bad number stops the audit" {
  (rows, expected) = each(
    (
      "6,4",
      `ratios.csv: there's no row whose "from_months" is 0, so the youngest ages have no ratio`,
    ),
    ("0,4\n0,5", "ratios.csv line 3: line 2 already gives a ratio for this age"),
    ("0,0", `ratios.csv line 2: "children_per_adult" is 0, which isn't a whole number from 1 up`),
    ("-1,4", `ratios.csv line 2: "from_months" is -1, which isn't a whole number from 0 up`),
    ("0,", `ratios.csv line 2: "children_per_adult" is blank`),
  )

  var findings = Findings {}
  expect read_ratios("from_months,children_per_adult\n{rows}", edit findings) is none
  expect described(findings.fatal) == [expected]
}

test "a ratio that tightens with age is flagged" {
  var findings = Findings {}
  expect read_ratios("from_months,children_per_adult\n18,3\n0,4\n9,4", edit findings) is not none
  expect findings.flagged.map(problem => problem.location.line) == [2]
}

test "a child who is listed twice gets the younger age, in either order" {
  (first, second, expected) = each(
    ("2025-01-01", "2026-01-01", "2026-01-01"),
    ("2026-01-01", "2025-01-01", "2026-01-01"),
    ("2025-01-01", "", ""),
    ("", "2025-01-01", ""),
  )

  var findings = Findings {}
  births = read_births("child,born\nAva Lee,{first}\nAVA  LEE,{second}", edit findings)
  expect births.values().map(birth => birth.born) == [time.Date.parse(expected)]
  expect births.values().map(birth => birth.listings()) == [2]
  expect described(findings.flagged).has(
    "children.csv line 3: AVA LEE is also on line 2. Both get the younger age, and both count"
      + " while their stays overlap"
  )
}

test "a child who is listed three times gets the youngest age, wherever it comes" {
  var rows: List<Text> = ["Ava,2024-01-01", "Ava,2025-01-01"]
  rows.insert(each(0..=2), "Ava,2026-01-01")

  var findings = Findings {}
  births = read_births("child,born\n{rows.join("\n")}", edit findings)
  expect births["ava"].born == time.Date.parse("2026-01-01") and births["ava"].listings() == 3
  expect births["ava"].lines == [2, 3, 4]
}

test "broken CSV in any file stops the audit" {
  var files = Rows {}.files()
  edit text = match each(Sheet.all) {
    :ratios => files.ratios
    :children => files.children
    :attendance => files.attendance
    :staff => files.staff
    :breaks => files.breaks
  }

  text.add("one,two,three,four,five,six")
  expect Records.read(files, utc()) fails Unusable { .. }
}

test "a birth date that can't be read is flagged" {
  var findings = Findings {}
  _ = read_births("child,born\nAva,2026-02-30", edit findings)
  expect described(findings.flagged) == [
    `children.csv line 2: "born" is 2026-02-30, which isn't a date such as 2027-01-31. `
      + "Ava counts as a newborn",
  ]
}

test "a complete row is certain" {
  records = Rows { staff: "2027-01-05,Maria,Red,8:00,1:00 PM" }.records()
  expect records.problems.is_empty()
  [visit] = records.shifts else panic("there's one row")
  expect visit.entry.is_certain and visit.entry.span == Span { from: 8 * 3600, to: 13 * 3600 }
  expect visit.room == Name { key: "red", shown: "Red" }
}

test "a doubtful row covers all of the day that it could mean" {
  (times, from, to) = each(
    ("08:00,", 8, 24),
    (",16:00", 0, 16),
    ("noon,16:00", 0, 16),
    (",", 0, 24),
    ("08:00,04:00", 0, 24),
    ("08:00,4:00", 8, 24),
    ("08:00,12:00 AM", 8, 24),
  )

  records = Rows { attendance: "2027-01-05,Ava,Red,{times}" }.records()
  [visit] = records.attendance else panic("there's one row")
  expect not visit.entry.is_certain
    and visit.entry.span == Span { from: from * 3600, to: to * 3600 }
  expect records.problems.size == 1
}

test "each flag says what was assumed" {
  rows = Rows {
    attendance: "2027-01-05,Ava,Red,08:00,\n2027-01-05,Ben,Red,08:00,08:00",
    staff: "2027-01-05,Maria,Red,,16:00",
    breaks: "2027-01-05,Jon,12:45,01:15",
  }

  expect described(rows.records().problems) == [
    `attendance.csv line 2: "out" is blank. Ava counts as present on 2027-01-05 from 08:00 to 24:00`,
    "attendance.csv line 3: the two times are the same, so this row covers no time",
    `staff.csv line 2: "in" is blank. Maria isn't counted by this row, or in any other room, `
      + `on 2027-01-05 from 00:00 to 16:00`,
    `breaks.csv line 2: "end" is before "start" (going past midnight takes two rows). `
      + "Jon counts as on a break on 2027-01-05 from 00:00 to 24:00",
  ]
}

test "rows with no date, person or room stop the audit, and are all listed" {
  rows = Rows {
    attendance: "1/5/27,Ava,Red,8:00,9:00",
    staff: "2027-01-05,Jon,,8:00,9:00",
    breaks: "2027-01-05,,8:00,9:00",
  }

  _ = rows.records() catch unusable {
    expect described(unusable.problems) == [
      `attendance.csv line 2: "date" is 1/5/27, which isn't a date such as 2027-01-31`,
      `staff.csv line 2: "room" is blank`,
      `breaks.csv line 2: "adult" is blank`,
    ]
    return
  }

  panic("the records were accepted")
}

test "a room is found as a cell would be, and is spelled as on its first row" {
  attendance = "2027-01-06,Ava,Jo's Room,8:00,9:00\n2027-01-05,Ava,JO'S ROOM,8:00,9:00"
  staff = """
    2027-01-04,Jo,jo's room,8:00,9:00
    2027-01-06,Al,Gym,8:00,9:00
    2027-01-05,Al,GYM,8:00,9:00
    """

  records = Rows { attendance, staff }.records()
  for typed in ["jo's room", " JO\u{2019}S \t room ", "Jo's\u{a0}Ro\u{200b}om"] {
    expect records.find_room(typed)?.shown == "Jo's Room"
  }

  expect records.find_room("gym")?.shown == "Gym"
  for typed in ["", " ", "Jo", "Jo's", "Jo'sRoom", "Gym 2", "Gým"] {
    expect records.find_room(typed) is none
  }
}
