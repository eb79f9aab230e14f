import ./days { split_into_days }
import ./fixtures { Rows }
import ./records { Records }

const noon = 12 * 3600

// Rows are parted by "; ", and have no date. Ava is 7 months old, and Ben to Fay are over 2.
fn records_with(
  attendance: Str,
  staff: Str,
  breaks: Str = "",
  bands: Str = "0,2\n12,4",
) -> Records {
  Rows {
    ratios: bands,
    children: "Ava,2026-06-01\nBlank,\nUnborn,2027-01-06\nTwice,2026-05-01\nTwice,2026-06-01\n"
      + ["Ben", "Cy", "Dee", "Eli", "Fay"].map(name => "{name},2024-10-01\n").join(""),
    attendance: dated(attendance),
    staff: dated(staff),
    breaks: dated(breaks),
  }.records()
}

fn dated(rows: Str) -> Text {
  if rows.is_empty() { "" } else { "2027-01-05,{rows.replace("; ", "\n2027-01-05,")}" }
}

fn in_red(names: Str) -> Text {
  names.words().map(name => "{name},Red,8:00,16:00").join("; ")
}

fn is_confirmed(records: Records) -> Bool {
  days = split_into_days(records)
  Roster.of(days[0], records.births, "red").is_surely_short(records.ratios, noon)
}

test "a child with doubtful times, or in two rooms, may be absent" {
  doubtful = each(
    "Fay,Red,8:00,",
    "Fay,Red,early,16:00",
    "Fay,Red,16:00,8:00",
    "Fay,Red,8:00,16:00; Fay,Blue,11:00,13:00",
    "Fay,Red,8:00,16:00; Fay,Blue,11:00,",
    "Twice,Red,8:00,16:00; Twice,Blue,8:00,16:00",
  )

  expect not is_confirmed(records_with(doubtful, ""))
  expect not is_confirmed(records_with("{doubtful}; {in_red("Ben Cy Dee Eli")}", in_red("Jo")))
  expect is_confirmed(records_with("{doubtful}; {in_red("Ava Ben Cy")}", in_red("Jo")))
}

test "a trusted stay holds beside a doubtful one in its room, or one elsewhere at another time" {
  other = each("Fay,Red,9:00,", "Fay,Blue,,12:00", "Fay,Blue,12:00:01,")
  expect is_confirmed(records_with("{in_red("Fay")}; {other}", ""))
}

test "an adult who could be there may be on duty, once, unless they're surely on a break" {
  staff = each("Jo,Red,8:00,", "Jo,Red,8:00,; Jo,Red,,", "Jo,Red,8:00,16:00; Jo,Blue,8:00,16:00")
  expect not is_confirmed(records_with(in_red("Ben"), staff, each("", "Jo,11:00,")))
  expect is_confirmed(records_with(in_red("Ben"), staff, "Jo,11:00,; Jo,12:00,12:30"))
  expect is_confirmed(records_with(in_red("Ava Ben Cy"), staff))
}

test "a child of doubtful age may be any age, which can't make another child older" {
  name = each("Blank", "Unborn", "Unlisted", "Twice", "Twice Twice")
  expect not is_confirmed(records_with(in_red("{name} Ben Cy Dee"), in_red("Jo")))
  expect is_confirmed(records_with(in_red("{name} Ben Cy Dee Eli"), in_red("Jo")))
  expect is_confirmed(records_with(in_red("{name} Ava Ben"), in_red("Jo")))
}

test "a younger child who may be there may loosen the ratio, but then counts too" {
  baby = "{each("Ava", "Blank")},Red,8:00,"
  (staff, bands) = (in_red("Jo"), "0,1\n6,4\n12,2")
  expect not is_confirmed(records_with("{baby}; {in_red("Ben Cy Dee")}", staff, "", bands))
  expect is_confirmed(records_with("{baby}; {in_red("Ben Cy Dee Eli")}", staff, "", bands))
}

test "the largest ratio doesn't overflow" {
  expect not is_confirmed(records_with(in_red("Ben"), in_red("Jo Al"), "", "0,{Int.max_value()}"))
}

fn to_check(records: Records) -> Text {
  days = split_into_days(records)
  rows = Roster.of(days[0], records.births, "red").rows_to_check(noon)
  rows
    .sorted_by(row => row.order())
    .map(row => "{row.sheet.name} {row.line else panic("it's a row")}")
    .join(", ")
}

test "doubtful stays and breaks are checked if they could cover the moment" {
  stays = "Ben,Red,8:00,16:00; Ben,Red,9:00,; Ben,Red,,12:00; Cy,Blue,8:00,"
  breaks = "Ben,13:00,; Ben,11:00,; Cy,11:00,"
  expect to_check(records_with(stays, stays, breaks)) == "attendance 3, staff 3, breaks 3"
  expect to_check(records_with(stays, "", breaks)) == "attendance 3"
}

test "stays in several rooms are all checked, except an adult's who is surely on a break" {
  stays = "Ben,Red,8:00,16:00; Ben,Red,9:00,15:00; Ben,Blue,8:00,; Ben,Blue,7:00,8:00"
  expect to_check(records_with("", stays)) == "staff 2, staff 3, staff 4"
  expect to_check(records_with(stays, stays, "Ben,12:00,12:30; Ben,11:00,"))
    == "attendance 2, attendance 3, attendance 4"
}

test "a doubtful age is checked in children.csv, or else in the child's stays" {
  (attendance, expected) = each(
    ("Blank,Red,8:00,16:00", "children 3"),
    ("Unborn,Red,8:00,", "children 4, attendance 2"),
    ("Twice,Red,8:00,16:00; Twice,Red,8:00,16:00", "children 5, children 6"),
    ("Max,Red,8:00,; Max,Red,8:00,16:00; Max,Red,7:00,8:00", "attendance 2, attendance 3"),
    ("Blank,Red,8:00,12:00; Max,Blue,8:00,16:00", ""),
  )

  expect to_check(records_with(attendance, "")) == expected
}
