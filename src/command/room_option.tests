// Tests the command with --room.

import server/scenarios { CommandResult, run_command }
import /src/fixtures { Rows, five_infants, two_rooms }
import /src/main { expect_report, with_center }

const a_break_each = "2027-01-05,Jo,12:00,12:30\n2027-01-05,Sam,13:00,13:45"

test "--room shows one room's shortages, and keeps the center's days" with scenarios {
  rows = Rows {
    ..two_rooms,
    attendance: "{two_rooms.attendance}\n2027-01-06,Ben,Toddlers,08:00,17:00",
    staff: "{two_rooms.staff}\n2027-01-06,Sam,Toddlers,08:10,17:00",
    breaks: a_break_each,
  }

  expect_report(rows.files(), "--room Infants", 1, """
    2027-01-05 Infants: short from 12:00 to 12:30 (30 min)
      12:00-12:30  required 1, on duty 0; 1 child at 1:4, set by Ava (7 months)

    Audited 2 days (2027-01-05 to 2027-01-06), Infants only.
    Found 1 shortage, 30 min in all.
    """)
}

test "--room ignores capitals and spaces, and is all clear beside a short room" with scenarios {
  rows = Rows {
    ..two_rooms,
    attendance: "2027-01-05,Ava,Blue Room,08:00,17:00\n2027-01-05,Ben,Toddlers,08:00,17:00",
    staff: "2027-01-05,Jo,blue room,08:00,12:00\n2027-01-05,Kim,blue room,12:00,17:00\n"
      + "2027-01-05,Sam,Toddlers,08:00,17:00",
    breaks: "2027-01-05,Sam,13:00,13:45",
  }

  expect_report(rows.files(), "--room ' blue  ROOM'", 0, """
    Audited 1 day (2027-01-05), Blue Room only.
    Blue Room was never short of adults.
    """)
}

test "--room counts the problems that it leaves out" with scenarios {
  rows = Rows {
    ..two_rooms,
    attendance: "2027-01-05,Ava,Infants,08:00,\n2027-01-05,Ben,Toddlers,08:00,",
    staff: "2027-01-05,Jo,Infants,08:00,17:00\n2027-01-05,Sam,Toddlers,,17:00",
  }

  expect_report(rows.files(), "--room Infants", 1, """
    2027-01-05 Infants: short from 17:00 to 24:00 (7 h)
      17:00-24:00  required 1, on duty 0; 1 child at 1:4, set by Ava (7 months)

    Problems in the records
      attendance.csv line 2: "out" is blank. Ava counts as present on 2027-01-05 from 08:00 to 24:00

    Audited 1 day (2027-01-05), Infants only.
    Found 1 shortage, 7 h in all.
    Correct the 1 problem in the records and audit again, as the result may change.
    Left out 2 problems in other rooms.
    """)
}

test "--room lists a break's problem, which names no room" with scenarios {
  breaks = "2027-01-05,Jo,12:00,12:30\n2027-01-05,Lee,10:00,10:15"
  expect_report(Rows { ..two_rooms, breaks }.files(), "--room Toddlers", 3, """
    Problems in the records
      breaks.csv line 3: Lee's break on 2027-01-05 is outside their time in the rooms. Check the name and the times, and remove the row if both are right

    Audited 1 day (2027-01-05), Toddlers only.
    Found no shortages, but the records don't rule them out.
    Correct the 1 problem in the records and audit again, as the result may change.
    """)
}

test "--room with --triage totals just that room" with scenarios {
  rows = Rows {
    ..two_rooms,
    attendance: "2027-01-05,Ava,Infants,08:00,17:00\n2027-01-05,Ben,Toddlers,08:00,",
    staff: "2027-01-05,Jo,Infants,08:00,\n2027-01-05,Sam,Toddlers,08:00,17:00",
    breaks: a_break_each,
  }

  expect_report(rows.files(), "--triage --room infants", 1, """
    2027-01-05 Infants: short from 12:00 to 12:30 (30 min)
      12:00-12:30  required 1, on duty 0; 1 child at 1:4, set by Ava (7 months)

    2027-01-05 Infants: may be short from 08:00 to 12:00 (4 h)
      check staff.csv line 2

    2027-01-05 Infants: may be short from 12:30 to 17:00 (4 h 30 min)
      check staff.csv line 2

    By room
      Infants: 30 min confirmed, 8 h 30 min in doubt

    Check first
      staff.csv line 2: 8 h 30 min in doubt

    Problems in the records
      staff.csv line 2: "out" is blank. Jo isn't counted by this row, or in any other room, on 2027-01-05 from 08:00 to 24:00

    Audited 1 day (2027-01-05), Infants only.
    Found 1 shortage, 9 h in all.
    Of that: 30 min confirmed, 8 h 30 min in doubt.
    Correct the 1 problem in the records and audit again, as the result may change.
    Left out 1 problem in other rooms.
    """)
}

test "--room finds a room that only staff.csv names" with scenarios {
  rows = Rows { ..two_rooms, staff: "{two_rooms.staff}\n2027-01-05,Kim,Gym,09:00,10:00" }
  expect_report(rows.files(), "--room gym", 3, """
    Problems in the records
      staff.csv line 4: Gym had staff on 2027-01-05, but no child signed in. Is a sheet missing?

    Audited 1 day (2027-01-05), Gym only.
    Found no shortages, but the records don't rule them out.
    Correct the 1 problem in the records and audit again, as the result may change.
    """)
}

test "problems that are all in other rooms leave a room all clear" with scenarios {
  rows = Rows { ..two_rooms, staff: "{two_rooms.staff}\n2027-01-05,Kim,Toddlers,09:00," }
  expect_report(rows.files(), each("--room Infants", "--room Infants --triage"), 0, """
    Audited 1 day (2027-01-05), Infants only.
    Infants was never short of adults.
    Left out 1 problem in other rooms.
    """)
}

test "an adult who is also in a room that's left out still counts in neither" with scenarios {
  rows = Rows { ..two_rooms, staff: "{two_rooms.staff}\n2027-01-05,Jo,Toddlers,09:00,10:00" }
  expect_report(rows.files(), "--room Infants --triage", 1, """
    2027-01-05 Infants: may be short from 09:00 to 10:00 (1 h)
      check staff.csv line 2, staff.csv line 4

    By room
      Infants: none confirmed, 1 h in doubt

    Check first
      staff.csv line 2: 1 h in doubt
      staff.csv line 4: 1 h in doubt

    Problems in the records
      staff.csv line 4: Jo is in both Toddlers and Infants on 2027-01-05 from 09:00 to 10:00 (see line 2). Counted in neither

    Audited 1 day (2027-01-05), Infants only.
    Found 1 shortage, 1 h in all.
    Of that: none confirmed, 1 h in doubt.
    Correct the 1 problem in the records and audit again, as the result may change.
    """)
}

test "--room lists the problems of a whole file, the ratios and the children" with scenarios {
  // Line 3 of staff.csv is another room's, which mustn't hide line 3 of other files.
  rows = Rows { ..two_rooms, ratios: "0,4\n18,3", children: "Ava,2026-06-01\nBen,", attendance: "" }

  expect_report(rows.files(), "--room Infants", 3, """
    Problems in the records
      ratios.csv line 3: this ratio is stricter than a younger child's. The youngest child still sets the ratio
      children.csv line 3: "born" is blank. Ben counts as a newborn
      attendance.csv: no child ever signed in
      staff.csv line 2: Infants had staff on 2027-01-05, but no child signed in. Is a sheet missing?

    Audited 1 day (2027-01-05), Infants only.
    Found no shortages, but the records don't rule them out.
    Correct the 4 problems in the records and audit again, as the result may change.
    Left out 1 problem in other rooms.
    """)
}

test "--room lists another room's problem with an adult who is here that day" with scenarios {
  rows = Rows {
    ..two_rooms,
    attendance: "2027-01-05,Ava,Infants,08:00,17:00\n2027-01-05,Ben,Toddlers,08:00,",
    staff: "{two_rooms.staff}\n2027-01-05,Jo,Toddlers,07:00,",
  }

  expect_report(rows.files(), "--room Infants", 1, """
    2027-01-05 Infants: short from 08:00 to 17:00 (9 h)
      08:00-17:00  required 1, on duty 0; 1 child at 1:4, set by Ava (7 months)

    Problems in the records
      staff.csv line 4: "out" is blank. Jo isn't counted by this row, or in any other room, on 2027-01-05 from 07:00 to 24:00

    Audited 1 day (2027-01-05), Infants only.
    Found 1 shortage, 9 h in all.
    Correct the 1 problem in the records and audit again, as the result may change.
    Left out 1 problem in other rooms.
    """)
}

test "--room lists the missing birth date of a child who is here on any day" with scenarios {
  rows = Rows {
    ..two_rooms,
    attendance: """
      {two_rooms.attendance}
      2027-01-05,Cy,Toddlers,08:00,17:00
      2027-01-06,Cy,Infants,08:00,17:00
      """,
    staff: "{two_rooms.staff}\n2027-01-06,Jo,Infants,08:00,17:00",
  }

  expect_report(rows.files(), "--room Infants", 3, """
    Problems in the records
      attendance.csv line 4: Cy isn't in children.csv, and counts as a newborn

    Audited 2 days (2027-01-05 to 2027-01-06), Infants only.
    Found no shortages, but the records don't rule them out.
    Correct the 1 problem in the records and audit again, as the result may change.
    """)
}

test "--room lists a birth date that's too late only if the child is here before it"
    with scenarios {
  rows = Rows {
    ..two_rooms,
    children: "{two_rooms.children}\nEve,2027-01-06\nKit,2027-01-07",
    attendance: """
      {two_rooms.attendance}
      2027-01-05,Eve,Toddlers,08:00,17:00
      2027-01-05,Kit,Toddlers,08:00,17:00
      2027-01-06,Eve,Infants,08:00,17:00
      2027-01-06,Kit,Infants,08:00,17:00
      """,
    staff: "{two_rooms.staff}\n2027-01-06,Jo,Infants,08:00,17:00",
  }

  expect_report(rows.files(), "--room Infants", 3, """
    Problems in the records
      attendance.csv line 5: Kit is born on 2027-01-07 by children.csv line 5, and counts as a newborn before that

    Audited 2 days (2027-01-05 to 2027-01-06), Infants only.
    Found no shortages, but the records don't rule them out.
    Correct the 1 problem in the records and audit again, as the result may change.
    Left out 1 problem in other rooms.
    """)
}

test "--room leaves out its adult's other days, and another room's missing sheet" with scenarios {
  rows = Rows {
    ..two_rooms,
    attendance: "{two_rooms.attendance}\n2027-01-06,Ben,Toddlers,08:00,17:00",
    staff: "{two_rooms.staff}\n2027-01-05,Jo,Gym,17:00,18:00\n2027-01-06,Jo,Toddlers,08:00,",
  }

  expect_report(rows.files(), "--room Infants", 0, """
    Audited 2 days (2027-01-05 to 2027-01-06), Infants only.
    Infants was never short of adults.
    Left out 2 problems in other rooms.
    """)
}

test "a misspelled room doesn't leave the real one all clear" with scenarios {
  attendance = five_infants.attendance.replace(
    "Eli,Infants,08:00,17:00",
    "Eli,Infant,08:00,12:00\n2027-01-05,Eli,infant,12:00,17:00",
  )

  rows = Rows { ..five_infants, attendance, staff: "2027-01-05,Jo,Infants,08:00,17:00" }
  expect_report(rows.files(), each("--room Infants", "--room Infants --triage"), 3, """
    Problems in the records
      attendance.csv line 6: Infant has children, but staff.csv never names it. Check the room's name

    Audited 1 day (2027-01-05), Infants only.
    Found no shortages, but the records don't rule them out.
    Correct the 1 problem in the records and audit again, as the result may change.
    """)
}

test "--room refuses a room that no row names, and shows it as typed" with scenarios {
  typed = each("Nursery", " big  \"Kids\" ", "Bébés", "-1", "")
  with_center(two_rooms.files(), () => {
    expect run_command("--room '{typed}' center") == CommandResult {
      exit_code: 2,
      stderr: "ratio-audit: no row of attendance.csv or staff.csv names the room \"{typed}\"\n",
    }
  })
}

test "another room's unusable row still stops the audit" with scenarios {
  attendance = "2027-01-05,Ava,Infants,08:00,17:00\n,Ben,Toddlers,08:00,17:00"
  with_center(Rows { ..two_rooms, attendance }.files(), () => {
    result = run_command("--room {each("Infants", "Nursery")} center")
    expect result.exit_code == 2 and result.stdout.is_empty()
    expect result.stderr.contains("attendance.csv line 3") and result == run_command("center")
  })
}

test "--room can't be given twice, though --triage can" with scenarios {
  with_center(two_rooms.files(), () => {
    expect run_command("--room Infants center --room {each("Infants", "Toddlers")}")
      == CommandResult {
        exit_code: 2,
        stderr: "ratio-audit: --room was given twice (see --help)\n",
      }

    expect run_command("--triage center --triage") == run_command("--triage center")
  })
}
