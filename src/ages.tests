fn months_old(born: Str, date: Str) -> Int? {
  age_on(try time.Date.parse(date), try time.Date.parse(born))?.months
}

test "a child gets a month older on the day of the month that they were born" {
  expect months_old("2026-01-05", "2026-01-05") == 0
  expect months_old("2026-01-05", "2027-01-04") == 11
  expect months_old("2026-01-05", "2027-01-05") == 12
  expect months_old("0001-01-01", "9999-12-31") == 119_987
}

test "if a month lacks that day, the child gets older on the 1st of the next" {
  expect months_old("2024-02-29", "2026-02-28") == 23
  expect months_old("2024-02-29", "2026-03-01") == 24
  expect months_old("2025-10-31", "2027-04-30") == 17
  expect months_old("2025-10-31", "2027-05-01") == 18
}

test "a child who isn't born yet has no age" {
  expect months_old("2027-01-06", "2027-01-05") is none
}
