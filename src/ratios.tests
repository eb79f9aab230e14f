test "a band runs from its age until the next, whatever the order of the table" {
  ratios = Ratios.of([
    Band { from_months: 36, children_per_adult: 10 },
    Band { from_months: 0, children_per_adult: 4 },
    Band { from_months: 18, children_per_adult: 6 },
  ]) else panic("the table starts at 0")

  (months, expected) = each((0, 4), (17, 4), (18, 6), (35, 6), (36, 10), (200, 10))
  expect ratios.band_for(months).children_per_adult == expected
}

test "a table has to cover newborns" {
  expect Ratios.of([]) is none
  expect Ratios.of([Band { from_months: 1, children_per_adult: 4 }]) is none
}

test "the adults required round up" {
  (children, expected) = each((0, 0), (1, 1), (4, 1), (5, 2), (8, 2), (9, 3))
  expect adults_required(children, 4) == expected
  expect adults_required(2, Int.max_value()) == 1
}
