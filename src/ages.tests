fn months_old(born: Str, date: Str) -> Int? {
  age_on(try time.Date.parse(date), try time.Date.parse(born))?.months
}

test "a child gets a month older on the day of the month that they were born" {
  expect months_old("2026-01-05", "2026-01-05") == 0
  expect months_old("2026-01-05", "2027-01-04") == 11
  expect months_old("2026-01-05", "2027-01-05") == 12
  expect months_old("0001-01-01", "9999-12-31") == 119_987
}

test "if a month lacks that day, the child gets older on the 1st of the next" {
  expect months_old("2024-02-29", "2026-02-28") == 23
  expect months_old("2024-02-29", "2026-03-01") == 24
  expect months_old("2025-10-31", "2027-04-30") == 17
  expect months_old("2025-10-31", "2027-05-01") == 18
}

test "a child who isn't born yet has no age" {
  expect months_old("2027-01-06", "2027-01-05") is none
}

test "a repeated name keeps its latest date, and the first line that gives it" {
  (dates, born, born_line) = each(
    (["2024-01-01", "2026-01-01", "2025-01-01"], "2026-01-01", 3),
    (["2026-01-01", "2024-01-01", "2026-01-01"], "2026-01-01", 2),
    (["2024-01-01", "", "2026-01-01"], "", 3),
    (["", "2024-01-01", ""], "", 2),
  )

  var birth = Birth.new(2, time.Date.parse(dates[0]))
  birth.add_listing(3, time.Date.parse(dates[1]))
  birth.add_listing(4, time.Date.parse(dates[2]))
  expect birth == Birth { born: time.Date.parse(born), born_line, lines: [2, 3, 4] }
}
