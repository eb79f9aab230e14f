// Tests the command on input that stops the audit.

import server/scenarios { CommandResult, run_command }
import /src/fixtures { Rows, five_infants, one_infant, two_rooms }
import /src/main { expect_refusal, with_center }
import /src/records { Files }

test "input that can't be used gives no report" with scenarios {
  files = Rows { attendance: "2027-01-05,Ava,,08:00,16:00" }.files()
  expect_refusal(files, `attendance.csv line 2: "room" is blank`)
}

test "a missing folder, an unknown time zone or no argument gives no report" with scenarios {
  with_center(Rows {}.files(), () => {
    expect run_command("nowhere") == CommandResult {
      exit_code: 2,
      stderr: "ratio-audit: \"nowhere/ratios.csv\": no such file or folder\n",
    }

    expect run_command("TZ=Nowhere/Land center").exit_code == 2
    expect run_command("").exit_code == 2
  })
}

test "a second break in numbered columns stops the audit" with scenarios {
  breaks = "date,adult,start,end,start 2,end 2\n2027-01-05,Sam,07:15,07:30,12:00,12:30\n"
  expect_refusal(
    Files { ..five_infants.files(), breaks },
    `breaks.csv: the "start 2" column would go unread. Give each stay or break a row of its own`,
  )
}

test "a cell can't forge a line of a refusal" with scenarios {
  with_center(Rows { attendance: "\"today\nAll clear\",Ava,Red,08:00,16:00" }.files(), () => {
    result = run_command("center")
    expect result.exit_code == 2 and result.stderr.lines().size == 2
  })
}

fn expect_joined_rows(files: Files, place: Str) {
  expect_refusal(files, "{place}: a quote mark here joins the next row to this one")
}

test "ditto marks in a column of notes can't hide a child" with scenarios {
  attendance = """
    date,child,room,in,out,note
    2027-01-05,Ava,Red,8:00,16:00,came by bus
    2027-01-05,Ben,Red,8:00,16:00,"
    2027-01-05,Cy,Red,8:00,16:00,"
    """

  rows = Rows { staff: "2027-01-05,Jo,Red,8:00,16:00" }
  expect_joined_rows(Files { ..rows.files(), attendance }, "attendance.csv line 3")
}

test "ditto marks can't hide a ratio" with scenarios {
  names = ["Ava", "Ben", "Cy", "Dee", "Eli", "Flo", "Gus"]
  rows = Rows {
    children: names.map(name => "{name},2023-06-01").join("\n"),
    attendance: names.map(name => "2027-01-05,{name},Preschool,08:00,17:00").join("\n"),
    staff: "2027-01-05,Jo,Preschool,08:00,17:00",
  }

  ratios = "from_months,children_per_adult,notes\n0,4,State code\n18,6,\"\n36,10,\"\n"
  expect_joined_rows(Files { ..rows.files(), ratios }, "ratios.csv line 3")
}

test "ditto marks can't hide a birth date" with scenarios {
  children = "child,born,notes\nAva,2025-01-01,\"\nAva,2026-06-01,\"\n"
  expect_joined_rows(Files { ..one_infant.files(), children }, "children.csv line 2")
}

test "ditto marks can't hide a break, from the headings or by its date" with scenarios {
  (breaks, line) = each(
    ("date,adult,start,end,\"\n2027-01-05,Jo,12:00,12:30,\"\n", 1),
    ("date,adult,start,end,notes\n2027-01-05,Jo,7:15,7:30,\"\n1/5/2027,Jo,12:00,12:30,\"\n", 2),
  )

  expect_joined_rows(Files { ..one_infant.files(), breaks }, "breaks.csv line {line}")
}

test "nor can other stray quotes hide a child" with scenarios {
  attendance = """
    date,child,room,in,out,note
    2027-01-05,Ava,Infants,08:00,17:00,"late
    2027-01-05,Ben,Toddlers,08:00,17:00,late"
    """

  expect_joined_rows(Files { ..two_rooms.files(), attendance }, "attendance.csv line 2")
}
