// Tests the plain report and the help. The files in command/ test the rest of the command, each on
// one topic, with the helpers here.

import server/scenarios { CommandResult, run_command, write_file }
import ./fixtures { Rows, ava_all_day, usual_ratios }

// Plays the scene on a simulated machine that has these files in the folder "center".
pub fn with_center(files: Files, scene: fn()) {
  scenarios.run(main, autostart: false, () => {
    write_file("center/ratios.csv", files.ratios)
    write_file("center/children.csv", files.children)
    write_file("center/attendance.csv", files.attendance)
    write_file("center/staff.csv", files.staff)
    write_file("center/breaks.csv", files.breaks)
    scene()
  })
}

// Tries the options both before and after the folder.
pub fn expect_report(files: Files, options: Str, exit_code: u8, report: Str) {
  with_center(files, () => {
    for command in ["{options} center", "center {options}"] {
      expect run_command(command) == CommandResult { exit_code, stdout: "{report}\n" }
    }

    if options.contains("--triage") {
      expect run_command("center {options.replace("--triage", "")}").exit_code == exit_code
    }
  })
}

// Expects this one problem to stop the audit.
pub fn expect_refusal(files: Files, problem: Str) {
  with_center(files, () => {
    expect run_command("center") == CommandResult {
      exit_code: 2,
      stderr: "{problem}\nratio-audit: nothing was audited. Correct the above and try again\n",
    }
  })
}

test "a handoff at one instant is all clear" with scenarios {
  staff = "2027-01-05,Maria,Red,08:00,12:00\n2027-01-05,Jon,Red,12:00,16:00"
  expect_report(Rows { attendance: ava_all_day, staff }.files(), "", 0, """
    Audited 1 day (2027-01-05).
    No room was ever short of adults.
    """)
}

test "a gap of one second is reported" with scenarios {
  staff = "2027-01-05,Maria,Red,08:00,12:00\n2027-01-05,Jon,Red,12:00:01,16:00"
  expect_report(Rows { attendance: ava_all_day, staff }.files(), "", 1, """
    2027-01-05 Red: short from 12:00 to 12:00:01 (1 s)
      12:00-12:00:01  required 1, on duty 0; 1 child at 1:2, set by Ava (7 months)

    Audited 1 day (2027-01-05).
    Found 1 shortage, 1 s in all.
    """)
}

test "a shortage has a line for each change in its figures" with scenarios {
  rows = Rows {
    attendance: """
      2027-01-05,Ben,Red,8:00,16:00
      2027-01-05,Cy,Red,8:00,16:00
      2027-01-05,Ava,Red,9:00,10:15
      """,
    staff: "2027-01-05,Maria,Red,8:00,16:00",
    breaks: "2027-01-05,Maria,10:00,10:30",
  }

  expect_report(rows.files(), "", 1, """
    2027-01-05 Red: short from 09:00 to 10:30 (1 h 30 min)
      09:00-10:00  required 2, on duty 1 (Maria); 3 children at 1:2, set by Ava (7 months)
      10:00-10:15  required 2, on duty 0; 3 children at 1:2, set by Ava (7 months)
      10:15-10:30  required 1, on duty 0; 2 children at 1:4, set by Ben (27 months)

    Audited 1 day (2027-01-05).
    Found 1 shortage, 1 h 30 min in all.
    """)
}

test "every shortage and problem of several days and rooms is printed, in order" with scenarios {
  attendance = """
    2027-01-07,Kit,Red,9:00,9:30
    2027-01-05,Ava,Red,8:00,12:00
    2027-01-05,Ben,Blue,8:00,
    """

  staff = """
    2027-01-08,Jo,Red,8:00,9:00
    2027-01-08,Al,Blue,8:00,9:00
    2027-01-05,Jo,Red,9:00,11:00
    2027-01-05,Al,Blue,8:00,23:59:59
    """

  expect_report(Rows { attendance, staff }.files(), "", 1, """
    2027-01-05 Blue: short from 23:59:59 to 24:00 (1 s)
      23:59:59-24:00  required 1, on duty 0; 1 child at 1:4, set by Ben (27 months)

    2027-01-05 Red: short from 08:00 to 09:00 (1 h)
      08:00-09:00  required 1, on duty 0; 1 child at 1:2, set by Ava (7 months)

    2027-01-05 Red: short from 11:00 to 12:00 (1 h)
      11:00-12:00  required 1, on duty 0; 1 child at 1:2, set by Ava (7 months)

    2027-01-07 Red: short from 09:00 to 09:30 (30 min)
      09:00-09:30  required 1, on duty 0; 1 child at 1:2, set by Kit (age unknown)

    Problems in the records
      attendance.csv line 2: Kit isn't in children.csv, and counts as a newborn
      attendance.csv line 4: "out" is blank. Ben counts as present on 2027-01-05 from 08:00 to 24:00
      staff.csv line 2: Red had staff on 2027-01-08, but no child signed in. Is a sheet missing?
      staff.csv line 3: Blue had staff on 2027-01-08, but no child signed in. Is a sheet missing?

    Audited 3 days (2027-01-05 to 2027-01-08).
    Found 4 shortages, 2 h 30 min 1 s in all.
    Correct the 4 problems in the records and audit again, as the result may change.
    """)
}

test "twins born on the 31st keep the younger ratio until the 1st, and the first by name sets it"
    with scenarios {
  dates = ["2027-02-28", "2027-03-01"]
  names = ["Zoe", "Mia", "Ben", "Cy", "Dee"]
  stays = dates.flat_map(date => names.map(name => "{date},{name},Toddlers,08:00,12:00"))
  rows = Rows {
    ratios: usual_ratios,
    children: "Zoe,2025-08-31\nMia,2025-08-31\nBen,2025-03-14\nCy,2025-02-01\nDee,2025-01-10",
    attendance: stays.join("\n"),
    staff: dates.map(date => "{date},Jo,Toddlers,08:00,12:00").join("\n"),
  }

  expect_report(rows.files(), "", 1, """
    2027-02-28 Toddlers: short from 08:00 to 12:00 (4 h)
      08:00-12:00  required 2, on duty 1 (Jo); 5 children at 1:4, set by Mia (17 months)

    Audited 2 days (2027-02-28 to 2027-03-01).
    Found 1 shortage, 4 h in all.
    """)
}

test "the help gives each file's headings" with scenarios {
  with_center(Rows {}.files(), () => {
    help = run_command("--help").stdout
    for sheet in Sheet.all {
      expect help.contains("{sheet.file_name().pad_end(16)}{sheet.columns}")
    }
  })
}

test "the help gives --triage" with scenarios {
  with_center(Rows {}.files(), () => { expect run_command("--help").stdout.contains("--triage") })
}

test "the help gives --room" with scenarios {
  with_center(Rows {}.files(), () => {
    expect run_command("--help").stdout.contains("--room NAME")
  })
}
