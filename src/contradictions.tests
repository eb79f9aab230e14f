import ./days { split_into_days }
import ./fixtures { Rows, utc }

fn found(attendance: Str, staff: Str = "", breaks: Str = "") -> List<Text> {
  records = Rows { attendance, staff, breaks }.records()
  find_all(records, split_into_days(records), utc()).map(problem => problem.describe())
}

const two_rooms = "2027-01-05,Ava,Red,8:00,16:00\n2027-01-05,Ben,Blue,8:00,16:00"

// What's found when staff.csv names both rooms, by sound rows of another day that follow these.
fn found_in_known_rooms(attendance: Str, staff: Str = "", breaks: Str = "") -> List<Text> {
  other_day = "\n2027-02-01,Ben,Red,8:00,9:00\n2027-02-01,Cy,Blue,8:00,9:00"
  found(attendance + other_day, staff + other_day, breaks)
}

test "moving between rooms at one instant is no contradiction" {
  staff = "2027-01-05,Jo,Blue,12:00,16:00\n2027-01-05,Jo,Red,8:00,12:00"
  expect found(two_rooms, staff).is_empty()
}

test "an adult in two rooms is flagged for each overlap" {
  staff =
    "2027-01-05,Jo,Red,8:00,16:00\n2027-01-05,Jo,Blue,9:00,10:00\n2027-01-05,Jo,Red,15:00,17:00"
  expect found(two_rooms, staff) == [
    "staff.csv line 3: Jo is in both Blue and Red on 2027-01-05 from 09:00 to 10:00 (see line 2)."
      + " Counted in neither",
    "staff.csv line 4: Jo is in Red twice on 2027-01-05 from 15:00 to 16:00 (see line 2)."
      + " Counted once",
  ]
}

test "a child in two rooms is flagged" {
  expect found_in_known_rooms("{two_rooms}\n2027-01-05,Ava,Blue,15:00,17:00") == [
    "attendance.csv line 4: Ava is in both Blue and Red on 2027-01-05 from 15:00 to 16:00"
      + " (see line 2). Counted in both",
  ]
}

test "a child who isn't listed, or isn't born yet, is flagged once" {
  attendance = """
    2026-05-30,Ava,Red,8:00,9:00
    2026-05-31,Ava,Red,8:00,9:00
    2027-01-05,Kit,Red,8:00,9:00
    2027-01-06,Kit,Red,8:00,9:00
    """

  expect found_in_known_rooms(attendance) == [
    "attendance.csv line 2: Ava is born on 2026-06-01 by children.csv line 2,"
      + " and counts as a newborn before that",
    "attendance.csv line 4: Kit isn't in children.csv, and counts as a newborn",
  ]
}

test "a child may come on the day they're born" {
  expect found_in_known_rooms("2026-06-01,Ava,Red,8:00,9:00").is_empty()
}

const split_shift = "2027-01-05,Jo,Red,8:00,12:00\n2027-01-05,Jo,Red,13:00,16:00"

test "a break during a shift or between two is fine" {
  expect found_in_known_rooms(
    two_rooms,
    split_shift,
    "2027-01-05,Jo,{each("9:00,9:15", "12:00,13:00")}",
  ).is_empty()
}

test "a break with the wrong name, day or time is flagged" {
  (date, name, start, end) = each(
    ("2027-01-05", "Joe", "09:00", "09:15"),
    ("2027-01-06", "Jo", "09:00", "09:15"),
    ("2027-01-05", "Jo", "02:00", "02:15"),
    ("2027-01-05", "Jo", "07:45", "08:00"),
    ("2027-01-05", "Jo", "16:00", "16:15"),
  )

  expect found_in_known_rooms(two_rooms, split_shift, "{date},{name},{start},{end}") == [
    "breaks.csv line 2: {name}'s break on {date} is outside their time in the rooms."
      + " Check the name and the times, and remove the row if both are right",
  ]
}

test "missing attendance is flagged" {
  expect found("") == ["attendance.csv: no child ever signed in"]
  expect found_in_known_rooms("2027-01-05,Ben,Blue,8:00,16:00", split_shift) == [
    "staff.csv line 2: Red had staff on 2027-01-05, but no child signed in. Is a sheet missing?",
  ]
}

test "a room that staff.csv never names is flagged once, as its first row spells it" {
  attendance = "2027-01-06,Ben,BLUE,8:00,9:00\n{two_rooms}\n2027-01-06,Ava,Red,8:00,9:00"
  expect found(attendance, "2027-01-05,Jo,RED,8:00,") == [
    "attendance.csv line 2: BLUE has children, but staff.csv never names it. Check the room's name",
  ]
}
