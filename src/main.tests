import server/scenarios { CommandResult, run_command, write_file }
import ./fixtures { files_with }

fn with_center(files: Files, scene: fn()) {
  scenarios.run(main, autostart: false, () => {
    write_file("center/ratios.csv", files.ratios)
    write_file("center/children.csv", files.children)
    write_file("center/attendance.csv", files.attendance)
    write_file("center/staff.csv", files.staff)
    write_file("center/breaks.csv", files.breaks)
    scene()
  })
}

fn expect_report(files: Files, exit_code: u8, report: Str) {
  with_center(files, () => {
    expect run_command("center") == CommandResult { exit_code, stdout: "{report}\n" }
  })
}

const ava_all_day = "2027-01-05,Ava,Red,08:00,16:00"

test "a handoff at one instant is all clear" with scenarios {
  staff = "2027-01-05,Maria,Red,08:00,12:00\n2027-01-05,Jon,Red,12:00,16:00"
  expect_report(files_with(ava_all_day, staff), 0, """
    Audited 1 day (2027-01-05).
    No room was ever short of adults.
    """)
}

test "a gap of one second is reported" with scenarios {
  staff = "2027-01-05,Maria,Red,08:00,12:00\n2027-01-05,Jon,Red,12:00:01,16:00"
  expect_report(files_with(ava_all_day, staff), 1, """
    2027-01-05 Red: short from 12:00 to 12:00:01 (1 s)
      12:00-12:00:01  required 1, on duty 0; 1 child at 1:2, set by Ava (7 months)

    Audited 1 day (2027-01-05).
    Found 1 shortage, 1 s in all.
    """)
}

test "a shortage has a line for each change in its figures" with scenarios {
  files = files_with(
    "2027-01-05,Ben,Red,8:00,16:00\n2027-01-05,Cy,Red,8:00,16:00\n2027-01-05,Ava,Red,9:00,10:15",
    "2027-01-05,Maria,Red,8:00,16:00",
    "2027-01-05,Maria,10:00,10:30",
  )

  expect_report(files, 1, """
    2027-01-05 Red: short from 09:00 to 10:30 (1 h 30 min)
      09:00-10:00  required 2, on duty 1 (Maria); 3 children at 1:2, set by Ava (7 months)
      10:00-10:15  required 2, on duty 0; 3 children at 1:2, set by Ava (7 months)
      10:15-10:30  required 1, on duty 0; 2 children at 1:4, set by Ben (27 months)

    Audited 1 day (2027-01-05).
    Found 1 shortage, 1 h 30 min in all.
    """)
}

test "a problem in the records is never all clear, and can't hold a terminal escape"
    with scenarios {
  staff = "2027-01-05,Maria,Red,08:00,16:00\n2027-01-05,Jon,Red,08:00,\u{1b}c"
  with_center(files_with(ava_all_day, staff), () => {
    result = run_command("center")
    expect result.exit_code == 3
    expect result.stdout.starts_with("Problems in the records\n  staff.csv line 3: \"out\" is c,")
    expect result.stdout.contains("Found no shortages, but the records don't rule them out.")
  })
}

test "every shortage and problem of several days and rooms is printed, in order" with scenarios {
  attendance = """
    2027-01-07,Kit,Red,9:00,9:30
    2027-01-05,Ava,Red,8:00,12:00
    2027-01-05,Ben,Blue,8:00,
    """

  staff = """
    2027-01-08,Jo,Red,8:00,9:00
    2027-01-08,Al,Blue,8:00,9:00
    2027-01-05,Jo,Red,9:00,11:00
    2027-01-05,Al,Blue,8:00,23:59:59
    """

  expect_report(files_with(attendance, staff), 1, """
    2027-01-05 Blue: short from 23:59:59 to 24:00 (1 s)
      23:59:59-24:00  required 1, on duty 0; 1 child at 1:4, set by Ben (27 months)

    2027-01-05 Red: short from 08:00 to 09:00 (1 h)
      08:00-09:00  required 1, on duty 0; 1 child at 1:2, set by Ava (7 months)

    2027-01-05 Red: short from 11:00 to 12:00 (1 h)
      11:00-12:00  required 1, on duty 0; 1 child at 1:2, set by Ava (7 months)

    2027-01-07 Red: short from 09:00 to 09:30 (30 min)
      09:00-09:30  required 1, on duty 0; 1 child at 1:2, set by Kit (age unknown)

    Problems in the records
      attendance.csv line 2: Kit isn't in children.csv, and counts as a newborn
      attendance.csv line 4: "out" is blank. Ben counts as present on 2027-01-05 from 08:00 to 24:00
      staff.csv line 2: Red had staff on 2027-01-08, but no child signed in. Is a sheet missing?
      staff.csv line 3: Blue had staff on 2027-01-08, but no child signed in. Is a sheet missing?

    Audited 3 days (2027-01-05 to 2027-01-08).
    Found 4 shortages, 2 h 30 min 1 s in all.
    Correct the 4 problems in the records and audit again, as the result may change.
    """)
}

test "two children with one name both count" with scenarios {
  names = ["Ava", "Bo", "Cy", "Emma", "Emma"]
  files = Files {
    ..files_with(
      names.map(name => "2027-01-05,{name},Red,8:00,16:00").join("\n"),
      "2027-01-05,Maria,Red,8:00,16:00",
    ),
    ratios: "from_months,children_per_adult\n0,4",
    children: "child,born\nAva,2026-06-01\nBo,2026-06-02\nCy,2026-06-03\n"
      + "Emma,2026-06-04\nEmma,2026-08-01",
  }

  expect_report(files, 1, """
    2027-01-05 Red: short from 08:00 to 16:00 (8 h)
      08:00-16:00  required 2, on duty 1 (Maria); 5 children at 1:4, set by Emma (5 months)

    Problems in the records
      children.csv line 6: Emma is also on line 5. Both get the younger age, and both count while their stays overlap
      attendance.csv line 6: Emma is in Red twice on 2027-01-05 from 08:00 to 16:00 (see line 5). Counted as different children, up to the number that children.csv lists

    Audited 1 day (2027-01-05).
    Found 1 shortage, 8 h in all.
    Correct the 2 problems in the records and audit again, as the result may change.
    """)
}

const ava_and_ben_apart = "{ava_all_day}\n2027-01-05,Ben,Blue,08:00,16:00"

test "an invisible character doesn't let one adult cover two rooms" with scenarios {
  staff = "2027-01-05,Jo,Red,08:00,16:00\n2027-01-05,Jo\u{200b},Blue,08:00,16:00"
  with_center(files_with(ava_and_ben_apart, staff), () => {
    result = run_command("center")
    expect result.exit_code == 1 and result.stdout.contains("Jo is in both Blue and Red")
  })
}

test "nor does another keyboard's apostrophe, hyphen or capital" with scenarios {
  (one, other) = each(("O'Neil", "O\u{2019}Neil"), ("Jo-Ann", "Jo\u{2011}Ann"), ("Işık", "IŞIK"))
  staff = "2027-01-05,{one},Red,08:00,16:00\n2027-01-05,{other},Blue,08:00,16:00"
  with_center(files_with(ava_and_ben_apart, staff), () => {
    result = run_command("center")
    expect result.exit_code == 1 and result.stdout.contains("{other} is in both Blue and Red")
  })
}

test "a time may have the narrow space that phones and browsers put before PM" with scenarios {
  staff = "2027-01-05,Jo,Red,8:00\u{202f}AM,4:00\u{202f}PM"
  expect_report(files_with(ava_all_day, staff), 0, """
    Audited 1 day (2027-01-05).
    No room was ever short of adults.
    """)
}

test "a break under a misspelt name is flagged, and takes no adult from any room" with scenarios {
  files = files_with(
    "2027-01-05,Ava,Red,8:00,16:00\n2027-01-05,Ben,Blue,8:00,16:00",
    "2027-01-05,Maria,Red,8:00,16:00\n2027-01-05,Jo,Blue,8:00,16:00\n2027-01-05,Al,Blue,8:00,16:00",
    "2027-01-05,Mraia,12:00,12:30",
  )

  expect_report(files, 3, """
    Problems in the records
      breaks.csv line 2: Mraia's break on 2027-01-05 is outside their time in the rooms. Check the name and the times, and remove the row if both are right

    Audited 1 day (2027-01-05).
    Found no shortages, but the records don't rule them out.
    Correct the 1 problem in the records and audit again, as the result may change.
    """)
}

// Five infants at 1:4, who need two adults from 08:00 to 17:00.
fn infants_with(staff: Str, breaks: Str = "") -> Files {
  names = ["Ava", "Ben", "Cy", "Dee", "Eli"]
  attendance = names.map(name => "2027-01-05,{name},Infants,08:00,17:00").join("\n")
  Files {
    ..files_with(attendance, staff, breaks),
    ratios: "from_months,children_per_adult\n0,4\n18,6\n36,10\n",
    children: "child,born\nAva,2026-06-01\nBen,2026-04-10\nCy,2026-03-02\nDee,2026-02-20\n"
      + "Eli,2026-01-15\n",
  }
}

const jo_all_day = "2027-01-05,Jo,Infants,07:00,18:00"
const jo_and_sam = "{jo_all_day}\n2027-01-05,Sam,Infants,07:00,18:00"

test "a floater's break after her time in the rooms is flagged, and makes no shortage"
    with scenarios {
  files = infants_with(
    "{jo_and_sam}\n2027-01-05,Flo,Infants,12:00,13:00",
    "2027-01-05,Jo,12:00,13:00\n2027-01-05,Flo,13:00,13:30",
  )

  expect_report(files, 3, """
    Problems in the records
      breaks.csv line 3: Flo's break on 2027-01-05 is outside their time in the rooms. Check the name and the times, and remove the row if both are right

    Audited 1 day (2027-01-05).
    Found no shortages, but the records don't rule them out.
    Correct the 1 problem in the records and audit again, as the result may change.
    """)
}

test "the break of someone who is in no room adds nothing to a real shortage" with scenarios {
  files = infants_with(jo_and_sam, "2027-01-05,Sam,12:00,12:30\n2027-01-05,Pat,12:15,12:45")
  expect_report(files, 1, """
    2027-01-05 Infants: short from 12:00 to 12:30 (30 min)
      12:00-12:30  required 2, on duty 1 (Jo); 5 children at 1:4, set by Ava (7 months)

    Problems in the records
      breaks.csv line 3: Pat's break on 2027-01-05 is outside their time in the rooms. Check the name and the times, and remove the row if both are right

    Audited 1 day (2027-01-05).
    Found 1 shortage, 30 min in all.
    Correct the 1 problem in the records and audit again, as the result may change.
    """)
}

test "an afternoon shift with no PM doesn't cover the morning" with scenarios {
  expect_report(infants_with("{jo_all_day}\n2027-01-05,Sam,Infants,1:00,5:00 PM"), 1, """
    2027-01-05 Infants: short from 08:00 to 17:00 (9 h)
      08:00-17:00  required 2, on duty 1 (Jo); 5 children at 1:4, set by Ava (7 months)

    Problems in the records
      staff.csv line 3: "in" is 1:00, which could be morning or afternoon, so it needs AM or PM. Sam isn't counted by this row, or in any other room, on 2027-01-05 from 00:00 to 17:00

    Audited 1 day (2027-01-05).
    Found 1 shortage, 9 h in all.
    Correct the 1 problem in the records and audit again, as the result may change.
    """)
}

test "a break that could be morning or afternoon lasts all day" with scenarios {
  expect_report(infants_with(jo_and_sam, "2027-01-05,Sam,1:00,1:30"), 1, """
    2027-01-05 Infants: short from 08:00 to 17:00 (9 h)
      08:00-17:00  required 2, on duty 1 (Jo); 5 children at 1:4, set by Ava (7 months)

    Problems in the records
      breaks.csv line 2: "start" is 1:00, which could be morning or afternoon, so it needs AM or PM, and "end" is 1:30, which could be morning or afternoon, so it needs AM or PM. Sam counts as on a break on 2027-01-05 from 00:00 to 24:00

    Audited 1 day (2027-01-05).
    Found 1 shortage, 9 h in all.
    Correct the 1 problem in the records and audit again, as the result may change.
    """)
}

test "a child who could have left in the morning or the afternoon stays until midnight"
    with scenarios {
  var files = infants_with(jo_and_sam)
  files.attendance = files.attendance.replace("Ava,Infants,08:00,17:00", "Ava,Infants,8:00,5:59:59")
  expect_report(files, 1, """
    2027-01-05 Infants: short from 18:00 to 24:00 (6 h)
      18:00-24:00  required 1, on duty 0; 1 child at 1:4, set by Ava (7 months)

    Problems in the records
      attendance.csv line 2: "out" is 5:59:59, which could be morning or afternoon, so it needs AM or PM. Ava counts as present on 2027-01-05 from 08:00 to 24:00

    Audited 1 day (2027-01-05).
    Found 1 shortage, 6 h in all.
    Correct the 1 problem in the records and audit again, as the result may change.
    """)
}

test "a night's times are all clear if they leave no doubt, and other columns are ignored"
    with scenarios {
  staff = """
    2027-01-05,Jo,Infants,0:30,01:00
    2027-01-05,Flo,Infants,1:00 AM,6:00
    2027-01-05,Sam,Infants,6:00,1:00 PM
    """

  attendance = "date,child,room,in,out,initials,notes 2\n2027-01-05,Ava,Infants,0:30,13:00,JL,\n"
  expect_report(Files { ..infants_with(staff), attendance }, 0, """
    Audited 1 day (2027-01-05).
    No room was ever short of adults.
    """)
}

test "rooms whose names differ only at the end don't share their adults" with scenarios {
  attendance = """
    date,child,room,in,out
    2027-01-05,Ava,Young Toddler Room (east),08:00,17:00
    2027-01-05,Ben,Young Toddler Room (west),08:00,17:00
    """

  files = Files {
    ..infants_with("2027-01-05,Jo,Young Toddler Room (east),07:00,18:00"),
    attendance,
  }

  expect_report(files, 1, """
    2027-01-05 Young Toddler Room (west): short from 08:00 to 17:00 (9 h)
      08:00-17:00  required 1, on duty 0; 1 child at 1:4, set by Ben (8 months)

    Audited 1 day (2027-01-05).
    Found 1 shortage, 9 h in all.
    """)
}

test "a gap is found in the hour that's repeated when the clocks go back" with scenarios {
  files = files_with(
    "2026-10-31,Ava,Red,20:00,24:00\n2026-11-01,Ava,Red,00:00,06:00",
    "2026-10-31,Jo,Red,20:00,24:00\n2026-11-01,Jo,Red,0:00,01:30 EDT\n2026-11-01,Al,Red,01:30 EST,6:00",
  )

  with_center(files, () => {
    expect run_command("TZ=EST5EDT,M3.2.0,M11.1.0 center").stdout == """
      2026-11-01 Red: short from 01:30 EDT to 01:30 EST (1 h)
        01:30 EDT-01:30 EST  required 1, on duty 0; 1 child at 1:2, set by Ava (5 months)

      Audited 2 days (2026-10-31 to 2026-11-01).
      Found 1 shortage, 1 h in all.

      """
  })
}

test "a handoff at midnight is all clear where the clocks skip midnight" with scenarios {
  files = files_with(
    "2026-09-05,Ava,Red,20:00,24:00\n2026-09-06,Ava,Red,00:00,06:00",
    "2026-09-05,Jo,Red,20:00,24:00\n2026-09-06,Al,Red,00:00,06:00",
  )

  // This is Chile's rule.
  with_center(files, () => {
    expect run_command("TZ=CLT4CLST,M9.1.6/24,M4.1.6/24 center") == CommandResult {
      exit_code: 0,
      stdout: "Audited 2 days (2026-09-05 to 2026-09-06).\nNo room was ever short of adults.\n",
    }
  })
}

test "input that can't be used gives no report" with scenarios {
  with_center(files_with("2027-01-05,Ava,,08:00,16:00"), () => {
    expect run_command("center") == CommandResult {
      exit_code: 2,
      stderr: "attendance.csv line 2: \"room\" is blank\n"
        + "ratio-audit: nothing was audited. Correct the above and try again\n",
    }

    expect run_command("nowhere") == CommandResult {
      exit_code: 2,
      stderr: "ratio-audit: \"nowhere/ratios.csv\": no such file or folder\n",
    }

    expect run_command("TZ=Nowhere/Land center").exit_code == 2
    expect run_command("").exit_code == 2
  })
}

test "ditto marks in a column of notes can't hide a child" with scenarios {
  attendance = """
    date,child,room,in,out,note
    2027-01-05,Ava,Red,8:00,16:00,came by bus
    2027-01-05,Ben,Red,8:00,16:00,"
    2027-01-05,Cy,Red,8:00,16:00,"
    """

  with_center(Files { ..files_with(staff: "2027-01-05,Jo,Red,8:00,16:00"), attendance }, () => {
    expect run_command("center") == CommandResult {
      exit_code: 2,
      stderr: "attendance.csv line 3: a quote mark here joins the next row to this one\n"
        + "ratio-audit: nothing was audited. Correct the above and try again\n",
    }
  })
}

test "a second break in numbered columns stops the audit" with scenarios {
  breaks = "date,adult,start,end,start 2,end 2\n2027-01-05,Sam,07:15,07:30,12:00,12:30\n"
  with_center(Files { ..infants_with(jo_and_sam), breaks }, () => {
    expect run_command("center") == CommandResult {
      exit_code: 2,
      stderr: `breaks.csv: the "start 2" column would go unread. `
        + "Give each stay or break a row of its own\n"
        + "ratio-audit: nothing was audited. Correct the above and try again\n",
    }
  })
}

test "a cell can't forge a line of a refusal" with scenarios {
  with_center(files_with("\"today\nAll clear\",Ava,Red,08:00,16:00"), () => {
    result = run_command("center")
    expect result.exit_code == 2 and result.stderr.lines().size == 2
  })
}

test "the help gives each file's headings" with scenarios {
  with_center(files_with(), () => {
    help = run_command("--help").stdout
    for sheet in Sheet.all {
      expect help.contains("{sheet.file_name().pad_end(16)}{sheet.columns}")
    }
  })
}
