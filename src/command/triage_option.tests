// Tests the command with --triage.

import server/scenarios { run_command }
import /src/fixtures { Rows, ava_all_day, five_infants, usual_ratios }
import /src/main { expect_report, with_center }

test "--triage confirms only what a blank sign-out can't explain" with scenarios {
  rows = Rows {
    ..five_infants,
    staff: "2027-01-05,Jo,Infants,07:00,18:00\n2027-01-05,Sam,Infants,07:00,",
    breaks: "2027-01-05,Jo,12:00,12:30",
  }

  expect_report(rows.files(), "--triage", 1, """
    2027-01-05 Infants: short from 12:00 to 12:30 (30 min)
      12:00-12:30  required 2, on duty 0; 5 children at 1:4, set by Ava (7 months)
      check staff.csv line 3

    2027-01-05 Infants: may be short from 08:00 to 12:00 (4 h)
      check staff.csv line 3

    2027-01-05 Infants: may be short from 12:30 to 17:00 (4 h 30 min)
      check staff.csv line 3

    By room
      Infants: 30 min confirmed, 8 h 30 min in doubt

    Check first
      staff.csv line 3: 8 h 30 min in doubt

    Problems in the records
      staff.csv line 3: "out" is blank. Sam isn't counted by this row, or in any other room, on 2027-01-05 from 07:00 to 24:00

    Audited 1 day (2027-01-05).
    Found 1 shortage, 9 h in all.
    Of that: 30 min confirmed, 8 h 30 min in doubt.
    Correct the 1 problem in the records and audit again, as the result may change.
    """)
}

test "--triage confirms all of a sound record, and totals each room" with scenarios {
  rows = Rows {
    ratios: usual_ratios,
    children: "Ava,2026-06-01\nBen,2026-04-10",
    attendance: """
      2027-01-05,Ava,Wobblers,08:00,17:00
      2027-01-06,Ava,WOBBLERS,08:00,17:00
      2027-01-06,Ben,Infants,08:00,12:00
      """,
    staff: """
      2027-01-05,Jo,Wobblers,08:10,17:00
      2027-01-06,Jo,Wobblers,08:00,12:00
      2027-01-06,Sam,Wobblers,12:00,17:00
      2027-01-06,Sam,Infants,08:00:01,12:00
      """,
    breaks: "2027-01-06,Sam,14:00,14:15",
  }

  expect_report(rows.files(), "--triage", 1, """
    2027-01-05 Wobblers: short from 08:00 to 08:10 (10 min)
      08:00-08:10  required 1, on duty 0; 1 child at 1:4, set by Ava (7 months)

    2027-01-06 Infants: short from 08:00 to 08:00:01 (1 s)
      08:00-08:00:01  required 1, on duty 0; 1 child at 1:4, set by Ben (8 months)

    2027-01-06 WOBBLERS: short from 14:00 to 14:15 (15 min)
      14:00-14:15  required 1, on duty 0; 1 child at 1:4, set by Ava (7 months)

    By room
      Infants: 1 s confirmed, none in doubt
      Wobblers: 25 min confirmed, none in doubt

    Audited 2 days (2027-01-05 to 2027-01-06).
    Found 3 shortages, 25 min 1 s in all.
    Of that: 25 min 1 s confirmed, none in doubt.
    """)
}

test "--triage cuts the figures to fit, and skips an adult on a sure break" with scenarios {
  rows = Rows {
    ..five_infants,
    attendance: """
      2027-01-05,Ava,Infants,08:00,17:00
      2027-01-05,Ben,Infants,08:00,17:00
      2027-01-05,Cy,Infants,08:00,17:00
      2027-01-05,Dee,Infants,08:00,17:00
      2027-01-05,Eli,Infants,08:00,
      """,
    breaks: """
      2027-01-05,Sam,15:00,
      2027-01-05,Sam,16:00,16:15
      2027-01-05,Jo,16:10,16:20
      """,
  }

  expect_report(rows.files(), "--triage", 1, """
    2027-01-05 Infants: short from 16:10 to 16:15 (5 min)
      16:10-16:15  required 2, on duty 0; 5 children at 1:4, set by Ava (7 months)
      check attendance.csv line 6

    2027-01-05 Infants: may be short from 15:00 to 16:10 (1 h 10 min)
      check attendance.csv line 6, breaks.csv line 2

    2027-01-05 Infants: may be short from 16:15 to 17:00 (45 min)
      check attendance.csv line 6, breaks.csv line 2

    2027-01-05 Infants: may be short from 18:00 to 24:00 (6 h)
      check attendance.csv line 6

    By room
      Infants: 5 min confirmed, 7 h 55 min in doubt

    Check first
      attendance.csv line 6: 7 h 55 min in doubt
      breaks.csv line 2: 1 h 45 min in doubt

    Problems in the records
      attendance.csv line 6: "out" is blank. Eli counts as present on 2027-01-05 from 08:00 to 24:00
      breaks.csv line 2: "end" is blank. Sam counts as on a break on 2027-01-05 from 15:00 to 24:00

    Audited 1 day (2027-01-05).
    Found 2 shortages, 8 h in all.
    Of that: 5 min confirmed, 7 h 55 min in doubt.
    Correct the 2 problems in the records and audit again, as the result may change.
    """)
}

test "--triage doubts people in two rooms, and totals a row over both" with scenarios {
  rows = Rows {
    ratios: usual_ratios,
    children: "Ava,2026-06-01\nBen,2026-04-10",
    attendance: """
      2027-01-05,Ava,Infants,08:00,15:10
      2027-01-05,Ben,Wobblers,08:00,16:00
      2027-01-05,Ava,Wobblers,15:00,16:00
      """,
    staff: """
      2027-01-05,Jo,Infants,08:00,15:00
      2027-01-05,Sam,Wobblers,08:00,16:00
      2027-01-05,Jo,Wobblers,12:00,12:30
      """,
    breaks: "2027-01-05,Sam,12:00,12:40",
  }

  expect_report(rows.files(), "--triage", 1, """
    2027-01-05 Wobblers: short from 12:30 to 12:40 (10 min)
      12:30-12:40  required 1, on duty 0; 1 child at 1:4, set by Ben (8 months)

    2027-01-05 Infants: may be short from 12:00 to 12:30 (30 min)
      check staff.csv line 2, staff.csv line 4

    2027-01-05 Infants: may be short from 15:00 to 15:10 (10 min)
      check attendance.csv line 2, attendance.csv line 4

    2027-01-05 Wobblers: may be short from 12:00 to 12:30 (30 min)
      check staff.csv line 2, staff.csv line 4

    By room
      Infants: none confirmed, 40 min in doubt
      Wobblers: 10 min confirmed, 30 min in doubt

    Check first
      staff.csv line 2: 1 h in doubt
      staff.csv line 4: 1 h in doubt
      attendance.csv line 2: 10 min in doubt
      attendance.csv line 4: 10 min in doubt

    Problems in the records
      attendance.csv line 4: Ava is in both Wobblers and Infants on 2027-01-05 from 15:00 to 15:10 (see line 2). Counted in both
      staff.csv line 4: Jo is in both Wobblers and Infants on 2027-01-05 from 12:00 to 12:30 (see line 2). Counted in neither

    Audited 1 day (2027-01-05).
    Found 3 shortages, 1 h 20 min in all.
    Of that: 10 min confirmed, 1 h 10 min in doubt.
    Correct the 2 problems in the records and audit again, as the result may change.
    """)
}

test "--triage doubts ages and repeated names" with scenarios {
  rows = Rows {
    ratios: usual_ratios,
    children: """
      Fay,2023-06-01
      Gus,2023-04-10
      Hal,2023-03-02
      Ivy,2023-02-20
      Kit,
      Lou,2025-03-01
      Lou,2023-01-10
      Ned,2025-04-01
      """,
    attendance: """
      2027-01-05,Fay,Preschool,08:00,17:00
      2027-01-05,Gus,Preschool,08:00,17:00
      2027-01-05,Hal,Preschool,08:00,17:00
      2027-01-05,Ivy,Preschool,08:00,17:00
      2027-01-05,Kit,Preschool,08:00,10:00
      2027-01-05,Max,Preschool,09:30,11:00
      2027-01-05,Lou,Preschool,13:00,16:00
      2027-01-05,Lou,Preschool,14:00,15:30
      2027-01-05,Ned,Preschool,13:00,16:00
      """,
    staff: "2027-01-05,Jo,Preschool,08:05,17:00",
  }

  expect_report(rows.files(), "--triage", 1, """
    2027-01-05 Preschool: short from 08:00 to 08:05 (5 min)
      08:00-08:05  required 2, on duty 0; 5 children at 1:4, set by Kit (age unknown)
      check children.csv line 6

    2027-01-05 Preschool: may be short from 08:05 to 11:00 (2 h 55 min)
      check children.csv line 6, attendance.csv line 7

    2027-01-05 Preschool: may be short from 14:00 to 15:30 (1 h 30 min)
      check children.csv line 7, children.csv line 8

    By room
      Preschool: 5 min confirmed, 4 h 25 min in doubt

    Check first
      children.csv line 6: 1 h 55 min in doubt
      children.csv line 7: 1 h 30 min in doubt
      children.csv line 8: 1 h 30 min in doubt
      attendance.csv line 7: 1 h 30 min in doubt

    Problems in the records
      children.csv line 6: "born" is blank. Kit counts as a newborn
      children.csv line 8: Lou is also on line 7. Both get the younger age, and both count while their stays overlap
      attendance.csv line 7: Max isn't in children.csv, and counts as a newborn
      attendance.csv line 9: Lou is in Preschool twice on 2027-01-05 from 14:00 to 15:30 (see line 8). Counted as different children, up to the number that children.csv lists

    Audited 1 day (2027-01-05).
    Found 2 shortages, 4 h 30 min in all.
    Of that: 5 min confirmed, 4 h 25 min in doubt.
    Correct the 4 problems in the records and audit again, as the result may change.
    """)
}

test "--triage checks every line of a name that's listed three times" with scenarios {
  rows = Rows {
    ratios: usual_ratios,
    children: "Lou,2023-01-10\nLou,2026-06-01\nLou,2025-03-01",
    attendance: "2027-01-05,Lou,Mixed,08:00,12:00",
    staff: "2027-01-05,Jo,Mixed,08:10,12:00",
  }

  expect_report(rows.files(), "--triage", 1, """
    2027-01-05 Mixed: short from 08:00 to 08:10 (10 min)
      08:00-08:10  required 1, on duty 0; 1 child at 1:4, set by Lou (7 months)
      check children.csv line 2, children.csv line 3, children.csv line 4

    By room
      Mixed: 10 min confirmed, none in doubt

    Problems in the records
      children.csv line 3: Lou is also on line 2. Both get the younger age, and both count while their stays overlap
      children.csv line 4: Lou is also on line 3. Both get the younger age, and both count while their stays overlap

    Audited 1 day (2027-01-05).
    Found 1 shortage, 10 min in all.
    Of that: 10 min confirmed, none in doubt.
    Correct the 2 problems in the records and audit again, as the result may change.
    """)
}

test "--triage adds nothing if there's no shortage" with scenarios {
  rows = Rows {
    ..five_infants,
    staff: """
      2027-01-05,Jo,Infants,07:00,18:00
      2027-01-05,Sam,Infants,07:00,18:00
      2027-01-05,Flo,Infants,13:00,12:00
      """,
    breaks: "2027-01-05,Pat,12:00,12:30",
  }

  expect_report(rows.files(), "--triage", 3, """
    Problems in the records
      staff.csv line 4: "out" is before "in" (going past midnight takes two rows). Flo isn't counted by this row, or in any other room, on 2027-01-05 from 00:00 to 24:00
      breaks.csv line 2: Pat's break on 2027-01-05 is outside their time in the rooms. Check the name and the times, and remove the row if both are right

    Audited 1 day (2027-01-05).
    Found no shortages, but the records don't rule them out.
    Correct the 2 problems in the records and audit again, as the result may change.
    """)
}

test "--triage takes a table that tightens with age as written" with scenarios {
  rows = Rows {
    ratios: "0,4\n18,2",
    children: """
      Ava,2026-06-01
      Fay,2025-03-01
      Gus,2025-02-01
      Hal,2025-01-01
      Ivy,2024-12-01
      """,
    attendance: """
      2027-01-05,Fay,Mixed,08:00,12:00
      2027-01-05,Gus,Mixed,08:00,12:00
      2027-01-05,Hal,Mixed,08:00,12:00
      2027-01-05,Ivy,Mixed,11:00,12:00
      2027-01-05,Ava,Mixed,09:00,
      """,
    staff: "2027-01-05,Jo,Mixed,08:00,24:00",
    breaks: "2027-01-05,Jo,10:00,noon",
  }

  expect_report(rows.files(), "--triage", 1, """
    2027-01-05 Mixed: short from 08:00 to 09:00 (1 h)
      08:00-09:00  required 2, on duty 1 (Jo); 3 children at 1:2, set by Fay (22 months)

    2027-01-05 Mixed: short from 11:00 to 12:00 (1 h)
      11:00-12:00  required 2, on duty 0; 5 children at 1:4, set by Ava (7 months)
      check attendance.csv line 6, breaks.csv line 2

    2027-01-05 Mixed: may be short from 10:00 to 11:00 (1 h)
      check attendance.csv line 6, breaks.csv line 2

    2027-01-05 Mixed: may be short from 12:00 to 24:00 (12 h)
      check attendance.csv line 6, breaks.csv line 2

    By room
      Mixed: 2 h confirmed, 13 h in doubt

    Check first
      attendance.csv line 6: 13 h in doubt
      breaks.csv line 2: 13 h in doubt

    Problems in the records
      ratios.csv line 3: this ratio is stricter than a younger child's. The youngest child still sets the ratio
      attendance.csv line 6: "out" is blank. Ava counts as present on 2027-01-05 from 09:00 to 24:00
      breaks.csv line 2: "end" is noon, which isn't a time such as 07:45, 16:30:15 or 4:30 PM. Jo counts as on a break on 2027-01-05 from 10:00 to 24:00

    Audited 1 day (2027-01-05).
    Found 2 shortages, 15 h in all.
    Of that: 2 h confirmed, 13 h in doubt.
    Correct the 3 problems in the records and audit again, as the result may change.
    """)
}

test "--triage judges dozens of doubts at once" with scenarios {
  names = List.filled_by(36, index => "Child {(index + 1).zero_pad(2)}")
  rows = Rows {
    ratios: usual_ratios,
    children: names.map(name => "{name},2023-01-05").join("\n"),
    attendance: "2027-01-05,Child 01,Preschool,08:00,17:00\n"
      + names[1..].map(name => "2027-01-05,{name},Preschool,08:00,").join("\n"),
    staff: "Jo Sam Flo Pat".words()
      .map(name => "2027-01-05,{name},Preschool,08:15,18:00")
      .join("\n"),
  }

  places = List.filled_by(35, index => "attendance.csv line {index + 3}")
  problems = List.filled_by(35, index => {
    "{places[index]}: \"out\" is blank. {names[index + 1]} counts as present on 2027-01-05"
      + " from 08:00 to 24:00"
  })

  expect_report(rows.files(), "--triage", 1, """
    2027-01-05 Preschool: short from 08:00 to 08:15 (15 min)
      08:00-08:15  required 4, on duty 0; 36 children at 1:10, set by Child 01 (48 months)
      check {places.join(", ")}

    2027-01-05 Preschool: may be short from 18:00 to 24:00 (6 h)
      check {places.join(", ")}

    By room
      Preschool: 15 min confirmed, 6 h in doubt

    Check first
      {places.map(place => "{place}: 6 h in doubt").join("\n  ")}

    Problems in the records
      {problems.join("\n  ")}

    Audited 1 day (2027-01-05).
    Found 2 shortages, 6 h 15 min in all.
    Of that: 15 min confirmed, 6 h in doubt.
    Correct the 35 problems in the records and audit again, as the result may change.
    """)
}

test "a room's total is spelled as in its earliest shortage, even one in doubt" with scenarios {
  attendance = "2027-01-06,Ava,BLUE,8:00,9:00\n2027-01-05,Ava,blue,23:00,\n2027-01-04,Ava,Red,,"
  with_center(Rows { attendance }.files(), () => {
    expect run_command("--triage center").stdout.contains("""
      By room
        blue: 1 h confirmed, 1 h in doubt
        Red: none confirmed, 24 h in doubt
      """)
  })
}

test "--triage changes neither an all-clear nor a refusal" with scenarios {
  (staff, exit_code) = each(("2027-01-05,Jo,Red,8:00,16:00", 0), (",Jo,Red,8:00,16:00", 2))
  with_center(Rows { attendance: ava_all_day, staff }.files(), () => {
    result = run_command("--triage center")
    expect result.exit_code == exit_code and result == run_command("center")
  })
}
