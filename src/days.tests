import ./fixtures { Rows }

// Lists each room of each day, with its children's ages and the adults on duty at 10:00.
fn rooms_at_ten(rows: Rows) -> List<Text> {
  records = rows.records()
  split_into_days(records).flat_map(day => day.rooms(records.births).map(named => {
    children = named.room.children.map(child => "{child.name} {child.age?.months else -1}")
    adults = named.room.adults.filter(adult => adult.is_on_duty(10 * 3600)).map(adult => adult.name)
    "{day.date} {named.name.shown}: {(children + adults).join(", ")}"
  }))
}

test "days, rooms and people come in order, with each day's ages" {
  attendance = """
    2027-02-01,Ben,Red,8:00,12:00
    2027-02-01,Ava,Red,8:00,12:00
    2027-01-31,Ava,Red,8:00,12:00
    2027-01-31,Ben,Blue,8:00,12:00
    """

  expect rooms_at_ten(Rows { attendance })
    == ["2027-01-31 Blue: Ben 27", "2027-01-31 Red: Ava 7", "2027-02-01 Red: Ava 8, Ben 28"]
}

test "two rows for one person make one person, however the names are typed" {
  rows = Rows {
    attendance: "2027-01-05,Ava,Red,8:00,12:00\n2027-01-05,AVA,red,9:00,12:00",
    staff: "2027-01-05,Maria,RED,8:00,12:00\n2027-01-05,maria,Red,8:00,12:00",
  }

  expect rooms_at_ten(rows) == ["2027-01-05 Red: Ava 7, Maria"]
}

test "a non-breaking space doesn't make a second adult" {
  staff = "2027-01-05,Jo Lee,Red,8:00,12:00\n2027-01-05,Jo\u{a0}Lee,Red,8:00,12:00"
  expect rooms_at_ten(Rows { staff }) == ["2027-01-05 Red: Jo Lee"]
}

test "a child in two rooms counts in both, and an adult in neither" {
  rows = Rows {
    attendance: "2027-01-05,Ava,Red,8:00,12:00\n2027-01-05,Ava,Blue,9:00,12:00",
    staff: "2027-01-05,Maria,Red,8:00,12:00\n2027-01-05,Maria,Blue,9:00,{each("11:00", "")}",
  }

  expect rooms_at_ten(rows) == ["2027-01-05 Blue: Ava 7", "2027-01-05 Red: Ava 7"]
}

test "a break affects only its own adult and day" {
  rows = Rows {
    staff: "2027-01-05,Jon,Red,8:00,12:00\n2027-01-05,Maria,Red,8:00,12:00",
    breaks: "2027-01-05,jon,9:45,10:15\n2027-01-06,Maria,9:45,10:15",
  }

  expect rooms_at_ten(rows) == ["2027-01-05 Red: Maria"]
}

test "an adult whose break is outside their working day still counts" {
  times = each("02:00,02:15", "12:00,12:15", "12:00,12:00")
  rows = Rows { staff: "2027-01-05,Jon,Red,8:00,12:00", breaks: "2027-01-05,Jon,{times}" }
  expect rooms_at_ten(rows) == ["2027-01-05 Red: Jon"]
}

test "a child who isn't listed, or isn't born yet, has no age" {
  rows = Rows { attendance: "2026-05-31,Ava,Red,8:00,12:00\n2026-05-31,Kit,Red,8:00,12:00" }
  expect rooms_at_ten(rows) == ["2026-05-31 Red: Ava -1, Kit -1"]
}
