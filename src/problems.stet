// Where something is in the five files, and what can be wrong there.

import ./sheets { Sheet }

// A row, by the line on which it begins. `line` is none for the whole file.
pub data Location { sheet: Sheet, line: Size? }

pub type RowLocation = Location where it.line is not none

// By file, and then by line. The whole file comes before its rows.
pub fn Location.order(self) -> (Int, Size) { (Int(@sheet), @line else 0) }

pub fn Location.describe(self) -> Text {
  if @line is some(line) { "{@sheet.file_name()} line {line}" } else { @sheet.file_name() }
}

// What a problem is about, which decides the rooms that it bears on. Any subject but `row` may
// affect many rows, and is flagged on just one of them.
pub type Subject = row | birth_date | missing_sheet | room_name

pub data Problem { location: Location, message: Text, subject: Subject = :row }

pub fn Problem.at(
  sheet: Sheet,
  line: Size,
  take message: Text,
  subject: Subject = :row,
) -> Problem {
  Problem { location: Location { sheet, line }, message, subject }
}

pub fn Problem.with_file(sheet: Sheet, take message: Text) -> Problem {
  Problem { location: Location { sheet, line: none }, message }
}

pub fn Problem.describe(self) -> Text { "{@location.describe()}: {@message}" }

pub fn in_file_order(problems: [Problem]) -> List<Problem> {
  problems.sorted_by(problem => problem.location.order())
}
