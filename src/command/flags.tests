// Tests the command on problems that are flagged, such as doubtful names and stray breaks.

import server/scenarios { run_command }
import /src/fixtures { Rows, ava_all_day, five_infants, one_infant }
import /src/main { expect_report, with_center }
import /src/records { Files }

test "a problem in the records is never all clear, and can't hold a terminal escape"
    with scenarios {
  staff = "2027-01-05,Maria,Red,08:00,16:00\n2027-01-05,Jon,Red,08:00,\u{1b}c"
  with_center(Rows { attendance: ava_all_day, staff }.files(), () => {
    result = run_command("center")
    expect result.exit_code == 3
    expect result.stdout.starts_with("Problems in the records\n  staff.csv line 3: \"out\" is c,")
    expect result.stdout.contains("Found no shortages, but the records don't rule them out.")
  })
}

test "records with no attendance are never all clear" with scenarios {
  expect_report(Rows { ..one_infant, attendance: "", staff: "" }.files(), "", 3, """
    Problems in the records
      attendance.csv: no child ever signed in

    Found no shortages, but the records don't rule them out.
    Correct the 1 problem in the records and audit again, as the result may change.
    """)
}

test "two children with one name both count" with scenarios {
  names = ["Ava", "Bo", "Cy", "Emma", "Emma"]
  rows = Rows {
    ratios: "0,4",
    children: "Ava,2026-06-01\nBo,2026-06-02\nCy,2026-06-03\nEmma,2026-06-04\nEmma,2026-08-01",
    attendance: names.map(name => "2027-01-05,{name},Red,8:00,16:00").join("\n"),
    staff: "2027-01-05,Maria,Red,8:00,16:00",
  }

  expect_report(rows.files(), "", 1, """
    2027-01-05 Red: short from 08:00 to 16:00 (8 h)
      08:00-16:00  required 2, on duty 1 (Maria); 5 children at 1:4, set by Emma (5 months)

    Problems in the records
      children.csv line 6: Emma is also on line 5. Both get the younger age, and both count while their stays overlap
      attendance.csv line 6: Emma is in Red twice on 2027-01-05 from 08:00 to 16:00 (see line 5). Counted as different children, up to the number that children.csv lists

    Audited 1 day (2027-01-05).
    Found 1 shortage, 8 h in all.
    Correct the 2 problems in the records and audit again, as the result may change.
    """)
}

const ava_and_ben_apart = "{ava_all_day}\n2027-01-05,Ben,Blue,08:00,16:00"

test "an invisible character doesn't let one adult cover two rooms" with scenarios {
  staff = "2027-01-05,Jo,Red,08:00,16:00\n2027-01-05,Jo\u{200b},Blue,08:00,16:00"
  with_center(Rows { attendance: ava_and_ben_apart, staff }.files(), () => {
    result = run_command("center")
    expect result.exit_code == 1 and result.stdout.contains("Jo is in both Blue and Red")
  })
}

test "nor does another keyboard's apostrophe, hyphen or capital" with scenarios {
  (one, other) = each(("O'Neil", "O\u{2019}Neil"), ("Jo-Ann", "Jo\u{2011}Ann"), ("Işık", "IŞIK"))
  staff = "2027-01-05,{one},Red,08:00,16:00\n2027-01-05,{other},Blue,08:00,16:00"
  with_center(Rows { attendance: ava_and_ben_apart, staff }.files(), () => {
    result = run_command("center")
    expect result.exit_code == 1 and result.stdout.contains("{other} is in both Blue and Red")
  })
}

test "a name that's typed three ways in a spreadsheet's export is one adult" with scenarios {
  staff = "\u{feff},,,,,\r\nOut,In,Initials,Room,Adult,Date\r\n"
    + "17:00,08:00,JO,In\u{200b}fants,Jo-Ann O'Neil,2027-01-05\r\n,,,,,\r\n"
    + "10:00,09:00,JO,Infants,Jo-Ann\u{a0}O'Neil,2027-01-05\r\n"
  rows = Rows { ..one_infant, breaks: "2027-01-05,jo\u{2011}ann  O\u{2019}NEIL,12:00,12:30" }
  expect_report(Files { ..rows.files(), staff }, "", 1, """
    2027-01-05 Infants: short from 12:00 to 12:30 (30 min)
      12:00-12:30  required 1, on duty 0; 1 child at 1:4, set by Ava (7 months)

    Problems in the records
      staff.csv line 5: Jo-Ann O'Neil is in Infants twice on 2027-01-05 from 09:00 to 10:00 (see line 3). Counted once

    Audited 1 day (2027-01-05).
    Found 1 shortage, 30 min in all.
    Correct the 1 problem in the records and audit again, as the result may change.
    """)
}

test "rooms whose names differ only at the end don't share their adults" with scenarios {
  attendance = """
    2027-01-05,Ava,Young Toddler Room (east),08:00,17:00
    2027-01-05,Ben,Young Toddler Room (west),08:00,17:00
    """

  staff = "2027-01-05,Jo,Young Toddler Room (east),07:00,18:00"
  expect_report(Rows { ..five_infants, attendance, staff }.files(), "", 1, """
    2027-01-05 Young Toddler Room (west): short from 08:00 to 17:00 (9 h)
      08:00-17:00  required 1, on duty 0; 1 child at 1:4, set by Ben (8 months)

    Problems in the records
      attendance.csv line 3: Young Toddler Room (west) has children, but staff.csv never names it. Check the room's name

    Audited 1 day (2027-01-05).
    Found 1 shortage, 9 h in all.
    Correct the 1 problem in the records and audit again, as the result may change.
    """)
}

test "a break under a misspelt name is flagged, and takes no adult from any room" with scenarios {
  rows = Rows {
    attendance: "2027-01-05,Ava,Red,8:00,16:00\n2027-01-05,Ben,Blue,8:00,16:00",
    staff: """
      2027-01-05,Maria,Red,8:00,16:00
      2027-01-05,Jo,Blue,8:00,16:00
      2027-01-05,Al,Blue,8:00,16:00
      """,
    breaks: "2027-01-05,Mraia,12:00,12:30",
  }

  expect_report(rows.files(), "", 3, """
    Problems in the records
      breaks.csv line 2: Mraia's break on 2027-01-05 is outside their time in the rooms. Check the name and the times, and remove the row if both are right

    Audited 1 day (2027-01-05).
    Found no shortages, but the records don't rule them out.
    Correct the 1 problem in the records and audit again, as the result may change.
    """)
}

test "a floater's break after her time in the rooms is flagged, and makes no shortage"
    with scenarios {
  rows = Rows {
    ..five_infants,
    staff: "{five_infants.staff}\n2027-01-05,Flo,Infants,12:00,13:00",
    breaks: "2027-01-05,Jo,12:00,13:00\n2027-01-05,Flo,13:00,13:30",
  }

  expect_report(rows.files(), "", 3, """
    Problems in the records
      breaks.csv line 3: Flo's break on 2027-01-05 is outside their time in the rooms. Check the name and the times, and remove the row if both are right

    Audited 1 day (2027-01-05).
    Found no shortages, but the records don't rule them out.
    Correct the 1 problem in the records and audit again, as the result may change.
    """)
}

test "the break of someone who is in no room adds nothing to a real shortage" with scenarios {
  rows = Rows { ..five_infants, breaks: "2027-01-05,Sam,12:00,12:30\n2027-01-05,Pat,12:15,12:45" }
  expect_report(rows.files(), "", 1, """
    2027-01-05 Infants: short from 12:00 to 12:30 (30 min)
      12:00-12:30  required 2, on duty 1 (Jo); 5 children at 1:4, set by Ava (7 months)

    Problems in the records
      breaks.csv line 3: Pat's break on 2027-01-05 is outside their time in the rooms. Check the name and the times, and remove the row if both are right

    Audited 1 day (2027-01-05).
    Found 1 shortage, 30 min in all.
    Correct the 1 problem in the records and audit again, as the result may change.
    """)
}
