// Turns the text of the five files into records, and flags the rows that are doubtful on their own.
//
// A doubtful row is kept in the form that's worst for staffing. A row that can't be placed at all
// stops the audit, since leaving it out could hide a shortage.

import time
import unicode
import ./ratios { Band, Ratios }
import ./sheets { Problem, Row, Sheet }

// Two names with the same key mean the same person or room.
pub data Name { key: Text, shown: Text }

// `born` is none if the row doesn't give a date.
pub data Birth { line: Size, born: time.Date? }

// The problems that stop the audit, and the ones that are only flagged in its report.
type Findings { fatal: List<Problem> = [], flagged: List<Problem> = [] }

fn read_name(row: Row, column: Str) -> Name {
  shown = row.cell(column).words().list().join(" ")
  if shown.is_empty() { fail row.problem("\"{column}\" is blank") }
  Name { key: unicode.name_key(shown), shown }
}

// Says what's wrong with a cell, as in `"in" is blank`.
fn complaint(row: Row, column: Str, reason: Str) -> Text {
  cell = row.cell(column)
  if cell.is_empty() { "\"{column}\" is blank" } else { "\"{column}\" is {cell}, which {reason}" }
}

const not_a_date = "isn't a date such as 2027-01-31"

fn read_number(row: Row, column: Str, least: Int) -> Int {
  claim if succeeds { result >= least }

  if row.cell(column).to_int() is some(number) and number >= least { return number }
  fail row.problem(complaint(row, column, "isn't a whole number from {least} up"))
}

// Returns none only if it has added a fatal problem.
fn read_ratios(text: Str, edit findings: Findings) -> Ratios? {
  var rows = Map<Int, (Row, Band)>()
  fatal = Sheet.ratios.each_row(text, row => {
    band = Band {
      from_months: read_number(row, "from_months", 0),
      children_per_adult: read_number(row, "children_per_adult", 1),
    }

    if rows.get(band.from_months) is some((first, _)) {
      fail row.problem("line {first.line} already gives a ratio for this age")
    }

    rows[band.from_months] = (row, band)
  })

  if not fatal.is_empty() {
    findings.fatal.extend(fatal)
    return none
  }

  by_age = rows.values().sorted_by(((_, band)) => band.from_months)
  for index in 1..by_age.size {
    (row, band) = by_age[index]
    if band.children_per_adult < by_age[index - 1].1.children_per_adult {
      findings.flagged.push(
        row.problem(
          "this ratio is stricter than a younger child's. The youngest child still sets the ratio"
        )
      )
    }
  }

  ratios = Ratios.of(by_age.map(((_, band)) => band))
  if ratios is none {
    message = "there's no row whose \"from_months\" is 0, so the youngest ages have no ratio"
    findings.fatal.push(Problem { sheet: :ratios, line: none, message })
  }

  ratios
}

// Returns each child's birth by the key of their name.
fn read_births(text: Str, edit findings: Findings) -> Map<Text, Birth> {
  var births = Map<Text, Birth>()
  fatal = Sheet.children.each_row(text, row => {
    child = read_name(row, "child")
    birth = Birth { line: row.line, born: time.Date.parse(row.cell("born")) }
    if birth.born is none {
      reason = complaint(row, "born", not_a_date)
      findings.flagged.push(row.problem("{reason}. {child.shown} counts as a newborn"))
    }

    edit kept = births.get_or_insert(child.key, birth)
    if kept.line != birth.line {
      findings.flagged.push(
        row.problem(
          "{child.shown} is also on line {kept.line}. They count as one child, of the younger age"
        )
      )
      if birth.is_later_than(kept) { kept = birth }
    }
  })

  findings.fatal.extend(fatal)
  births
}

// An unknown date could be later than any other.
fn Birth.is_later_than(self, other: Birth) -> Bool {
  other.born is some(other_date) and (@born is none or @born is some(date) and date > other_date)
}
