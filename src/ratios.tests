fn months_old(born: Str, date: Str) -> Int? {
  age_on(try time.Date.parse(date), try time.Date.parse(born))?.months
}

test "a child gets a month older on the day of the month that they were born" {
  expect months_old("2026-01-05", "2026-01-05") == 0
  expect months_old("2026-01-05", "2027-01-04") == 11
  expect months_old("2026-01-05", "2027-01-05") == 12
  expect months_old("0001-01-01", "9999-12-31") == 119_987
}

test "if a month lacks that day, the child gets older on the 1st of the next" {
  expect months_old("2024-02-29", "2026-02-28") == 23
  expect months_old("2024-02-29", "2026-03-01") == 24
  expect months_old("2025-10-31", "2027-04-30") == 17
  expect months_old("2025-10-31", "2027-05-01") == 18
}

test "a child who isn't born yet has no age" {
  expect months_old("2027-01-06", "2027-01-05") is none
}

test "a band runs from its age until the next, whatever the order of the table" {
  ratios = Ratios.of([
    Band { from_months: 36, children_per_adult: 10 },
    Band { from_months: 0, children_per_adult: 4 },
    Band { from_months: 18, children_per_adult: 6 },
  ]) else panic("the table starts at 0")

  (months, expected) = each((0, 4), (17, 4), (18, 6), (35, 6), (36, 10), (200, 10))
  expect ratios.band_for(months).children_per_adult == expected
}

test "a table has to cover newborns" {
  expect Ratios.of([]) is none
  expect Ratios.of([Band { from_months: 1, children_per_adult: 4 }]) is none
}

test "the adults required round up" {
  (children, expected) = each((0, 0), (1, 1), (4, 1), (5, 2), (8, 2), (9, 3))
  expect adults_required(children, 4) == expected
  expect adults_required(2, Int.max_value()) == 1
}
