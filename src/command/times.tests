// Tests the command on the ways that times are written, and on the nights when the clocks change.

import server/scenarios { CommandResult, run_command }
import /src/fixtures { Rows, ava_all_day, five_infants, jo_all_day, one_infant }
import /src/main { expect_report, with_center }
import /src/records { Files }

test "a time may have the narrow space that phones and browsers put before PM" with scenarios {
  staff = "2027-01-05,Jo,Red,8:00\u{202f}AM,4:00\u{202f}PM"
  expect_report(Rows { attendance: ava_all_day, staff }.files(), "", 0, """
    Audited 1 day (2027-01-05).
    No room was ever short of adults.
    """)
}

test "an afternoon shift with no PM doesn't cover the morning" with scenarios {
  rows = Rows { ..five_infants, staff: "{jo_all_day}\n2027-01-05,Sam,Infants,1:00,5:00 PM" }
  expect_report(rows.files(), "", 1, """
    2027-01-05 Infants: short from 08:00 to 17:00 (9 h)
      08:00-17:00  required 2, on duty 1 (Jo); 5 children at 1:4, set by Ava (7 months)

    Problems in the records
      staff.csv line 3: "in" is 1:00, which could be morning or afternoon, so it needs AM or PM. Sam isn't counted by this row, or in any other room, on 2027-01-05 from 00:00 to 17:00

    Audited 1 day (2027-01-05).
    Found 1 shortage, 9 h in all.
    Correct the 1 problem in the records and audit again, as the result may change.
    """)
}

test "a break that could be morning or afternoon lasts all day" with scenarios {
  expect_report(Rows { ..five_infants, breaks: "2027-01-05,Sam,1:00,1:30" }.files(), "", 1, """
    2027-01-05 Infants: short from 08:00 to 17:00 (9 h)
      08:00-17:00  required 2, on duty 1 (Jo); 5 children at 1:4, set by Ava (7 months)

    Problems in the records
      breaks.csv line 2: "start" is 1:00, which could be morning or afternoon, so it needs AM or PM, and "end" is 1:30, which could be morning or afternoon, so it needs AM or PM. Sam counts as on a break on 2027-01-05 from 00:00 to 24:00

    Audited 1 day (2027-01-05).
    Found 1 shortage, 9 h in all.
    Correct the 1 problem in the records and audit again, as the result may change.
    """)
}

test "a child who could have left in the morning or the afternoon stays until midnight"
    with scenarios {
  attendance =
    five_infants.attendance.replace("Ava,Infants,08:00,17:00", "Ava,Infants,8:00,5:59:59")
  expect_report(Rows { ..five_infants, attendance }.files(), "", 1, """
    2027-01-05 Infants: short from 18:00 to 24:00 (6 h)
      18:00-24:00  required 1, on duty 0; 1 child at 1:4, set by Ava (7 months)

    Problems in the records
      attendance.csv line 2: "out" is 5:59:59, which could be morning or afternoon, so it needs AM or PM. Ava counts as present on 2027-01-05 from 08:00 to 24:00

    Audited 1 day (2027-01-05).
    Found 1 shortage, 6 h in all.
    Correct the 1 problem in the records and audit again, as the result may change.
    """)
}

test "a night's times are all clear if they leave no doubt, and other columns are ignored"
    with scenarios {
  staff = """
    2027-01-05,Jo,Infants,0:30,01:00
    2027-01-05,Flo,Infants,1:00 AM,6:00
    2027-01-05,Sam,Infants,6:00,1:00 PM
    """

  attendance = "date,child,room,in,out,initials,notes 2\n2027-01-05,Ava,Infants,0:30,13:00,JL,\n"
  expect_report(Files { ..Rows { ..five_infants, staff }.files(), attendance }, "", 0, """
    Audited 1 day (2027-01-05).
    No room was ever short of adults.
    """)
}

test "a noon arrival typed as 12:00 AM doesn't cover the morning" with scenarios {
  rows = Rows { ..one_infant, staff: "2027-01-05,Jo,Infants,12:00 AM,5:00 PM" }
  expect_report(rows.files(), "", 1, """
    2027-01-05 Infants: short from 08:00 to 17:00 (9 h)
      08:00-17:00  required 1, on duty 0; 1 child at 1:4, set by Ava (7 months)

    Problems in the records
      staff.csv line 2: "in" is 12:00 AM, which could be meant for midday, so it needs PM or the 24-hour clock. Jo isn't counted by this row, or in any other room, on 2027-01-05 from 00:00 to 17:00

    Audited 1 day (2027-01-05).
    Found 1 shortage, 9 h in all.
    Correct the 1 problem in the records and audit again, as the result may change.
    """)
}

test "a lunch break typed with AM lasts all day" with scenarios {
  with_center(Rows { ..five_infants, breaks: "2027-01-05,Sam,12:00 AM,12:30 AM" }.files(), () => {
    result = run_command("center")
    expect result.exit_code == 1
      and result.stdout.contains("Sam counts as on a break on 2027-01-05 from 00:00 to 24:00")
  })
}

test "a.m. and p.m. are read, and so is a note of several lines" with scenarios {
  rows = Rows {
    ..one_infant,
    attendance: "2027-01-05,Ava,Infants,8:00 a.m.,5:00 P.M",
    staff: "2027-01-05,Jo,Infants,8:00 A.M.,4:30 p.m.",
  }

  children = "child,born,notes\nAva,2026-06-01,\"Allergies:\nnuts, eggs, milk\"\n"
  expect_report(Files { ..rows.files(), children }, "", 1, """
    2027-01-05 Infants: short from 16:30 to 17:00 (30 min)
      16:30-17:00  required 1, on duty 0; 1 child at 1:4, set by Ava (7 months)

    Audited 1 day (2027-01-05).
    Found 1 shortage, 30 min in all.
    """)
}

test "a fraction of a second, a word after a time and a break of no length are each flagged"
    with scenarios {
  staff = """
    2027-01-05,Jo,Infants,08:00,17:00
    2027-01-05,Sam,Infants,08:00:00.5,12:00
    2027-01-05,Flo,Infants,13:00,17:00 sharp
    """

  expect_report(
    Rows { ..one_infant, staff, breaks: "2027-01-05,Jo,12:00,12:00" }.files(),
    "",
    3,
    """
      Problems in the records
        staff.csv line 3: "in" is 08:00:00.5, which isn't a time such as 07:45, 16:30:15 or 4:30 PM. Sam isn't counted by this row, or in any other room, on 2027-01-05 from 00:00 to 12:00
        staff.csv line 4: "out" is 17:00 sharp, which ends with something other than AM, PM or the zone that was in use. Flo isn't counted by this row, or in any other room, on 2027-01-05 from 13:00 to 24:00
        breaks.csv line 2: the two times are the same, so this row covers no time

      Audited 1 day (2027-01-05).
      Found no shortages, but the records don't rule them out.
      Correct the 3 problems in the records and audit again, as the result may change.
      """,
  )
}

test "a shortage that runs past midnight is two, one under each date" with scenarios {
  rows = Rows {
    ..one_infant,
    attendance: "2027-01-05,Ava,Night,20:00,24:00\n2027-01-06,Ava,Night,00:00,06:00",
    staff: "2027-01-05,Jo,Night,20:00,23:50\n2027-01-06,Sam,Night,00:05:30,06:00",
  }

  expect_report(rows.files(), "", 1, """
    2027-01-05 Night: short from 23:50 to 24:00 (10 min)
      23:50-24:00  required 1, on duty 0; 1 child at 1:4, set by Ava (7 months)

    2027-01-06 Night: short from 00:00 to 00:05:30 (5 min 30 s)
      00:00-00:05:30  required 1, on duty 0; 1 child at 1:4, set by Ava (7 months)

    Audited 2 days (2027-01-05 to 2027-01-06).
    Found 2 shortages, 15 min 30 s in all.
    """)
}

test "a gap is found in the hour that's repeated when the clocks go back" with scenarios {
  rows = Rows {
    attendance: "2026-10-31,Ava,Red,20:00,24:00\n2026-11-01,Ava,Red,00:00,06:00",
    staff: """
      2026-10-31,Jo,Red,20:00,24:00
      2026-11-01,Jo,Red,0:00,01:30 EDT
      2026-11-01,Al,Red,01:30 EST,6:00
      """,
  }

  with_center(rows.files(), () => {
    expect run_command("TZ=EST5EDT,M3.2.0,M11.1.0 center").stdout == """
      2026-11-01 Red: short from 01:30 EDT to 01:30 EST (1 h)
        01:30 EDT-01:30 EST  required 1, on duty 0; 1 child at 1:2, set by Ava (5 months)

      Audited 2 days (2026-10-31 to 2026-11-01).
      Found 1 shortage, 1 h in all.

      """
  })
}

test "a handoff at midnight is all clear where the clocks skip midnight" with scenarios {
  rows = Rows {
    attendance: "2026-09-05,Ava,Red,20:00,24:00\n2026-09-06,Ava,Red,00:00,06:00",
    staff: "2026-09-05,Jo,Red,20:00,24:00\n2026-09-06,Al,Red,00:00,06:00",
  }

  // This is Chile's rule.
  with_center(rows.files(), () => {
    expect run_command("TZ=CLT4CLST,M9.1.6/24,M4.1.6/24 center") == CommandResult {
      exit_code: 0,
      stdout: "Audited 2 days (2026-09-05 to 2026-09-06).\nNo room was ever short of adults.\n",
    }
  })
}
