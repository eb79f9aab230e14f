fn described(problems: [Problem]) -> List<Text> { problems.map(problem => problem.describe()) }

test "the ratio table may be in any order" {
  var findings = Findings {}
  ratios = read_ratios("from_months,children_per_adult\n18,6\n0,4", edit findings)
  expect ratios?.band_for(17).children_per_adult == 4
  expect ratios?.band_for(18).children_per_adult == 6
  expect findings == Findings {}
}

test "a ratio table with a gap, a repeat or a bad number stops the audit" {
  (rows, expected) = each(
    (
      "6,4",
      `ratios.csv: there's no row whose "from_months" is 0, so the youngest ages have no ratio`,
    ),
    ("0,4\n0,5", "ratios.csv line 3: line 2 already gives a ratio for this age"),
    ("0,0", `ratios.csv line 2: "children_per_adult" is 0, which isn't a whole number from 1 up`),
    ("-1,4", `ratios.csv line 2: "from_months" is -1, which isn't a whole number from 0 up`),
    ("0,", `ratios.csv line 2: "children_per_adult" is blank`),
  )

  var findings = Findings {}
  expect read_ratios("from_months,children_per_adult\n{rows}", edit findings) is none
  expect described(findings.fatal) == [expected]
}

test "a ratio that tightens with age is flagged" {
  var findings = Findings {}
  expect read_ratios("from_months,children_per_adult\n18,3\n0,4\n9,4", edit findings) is not none
  expect findings.flagged.map(problem => problem.line) == [2]
}

test "a child who is listed twice gets the younger age, in either order" {
  (first, second, expected) = each(
    ("2025-01-01", "2026-01-01", "2026-01-01"),
    ("2026-01-01", "2025-01-01", "2026-01-01"),
    ("2025-01-01", "", ""),
    ("", "2025-01-01", ""),
  )

  var findings = Findings {}
  births = read_births("child,born\nAva Lee,{first}\nAVA  LEE,{second}", edit findings)
  expect births.values().map(birth => birth.born) == [time.Date.parse(expected)]
  expect described(findings.flagged).has(
    "children.csv line 3: AVA LEE is also on line 2. They count as one child, of the younger age"
  )
}

test "a birth date that can't be read is flagged" {
  var findings = Findings {}
  _ = read_births("child,born\nAva,2026-02-30", edit findings)
  expect described(findings.flagged) == [
    `children.csv line 2: "born" is 2026-02-30, which isn't a date such as 2027-01-31. `
      + "Ava counts as a newborn",
  ]
}
