// Reads the rows of one CSV file by its headings, and refuses a file where any could go unread.

import csv
import time
import unicode
import ./names { as_seen }
import ./problems { Problem }
import ./sheets { Layout, Sheet }

// The cells have been through `as_seen`, and are in the order of the sheet's columns.
pub data Row { sheet: Sheet, line: Size, cells: List<Text> }

pub fn Row.cell(self, column: Str) -> Str {
  position = @sheet.columns.split(',').list().find(column) else panic("the sheet has that column")
  @cells[position]
}

pub fn Row.problem(self, message: Str) -> Problem { Problem.at(@sheet, @line, message) }

// Passes each row that isn't blank to `handle`. Returns the problems that `handle` failed with, and
// any that leave part of the file unread.
pub fn each_row(sheet: Sheet, text: Str, handle: fn(Row) fails Problem) -> List<Problem> {
  var problems = List<Problem>(), reader = SheetReader.new(sheet, text)
  {
    headings = reader.read_headings()
    if numbered_time_problem(sheet, headings) is some(problem) { problems.push(problem) }

    positions = find_columns(sheet, headings)
    while reader.next_row(positions) is some(row) {
      handle(row) catch problem { problems.push(problem) }
    }
  } catch problem {
    problems.push(problem)
  }

  problems
}

// Reads a file's headings and then its rows, and fails with a Problem wherever the CSV is broken.
// `width` is the number of headings, once they've been read.
type SheetReader { sheet: Sheet, source: csv.Reader, line_end: Ascii, width: Size? = none }

fn SheetReader.new(sheet: Sheet, text: Str) -> SheetReader {
  // A lone CR in a cell is a space, unless nothing else parts the file's lines.
  line_end: Ascii = if text.trim().has('\n') { '\n' } else { '\r' }
  SheetReader { sheet, source: csv.reader(text, ','), line_end }
}

fn SheetReader.read_headings(edit self) -> List<Text> {
  if not @advance_past_blanks() { return [] }

  @width = @source.row.size
  @source.row.map(cell => as_seen(cell))
}

// Returns the cells at these positions, or none at the end of the file.
fn SheetReader.next_row(edit self, positions: [Size]) -> Row? {
  if not @advance_past_blanks() { return none }
  if @source.row.size != @width { fail @broken_csv(@source.line, :wrong_cell_count) }

  cells = positions.map(position => as_seen(@source.row[position]))
  Row { sheet: @sheet, line: @source.line, cells }
}

// Returns false if only blank rows were left.
fn SheetReader.advance_past_blanks(edit self) -> Bool {
  while @advance() {
    if @source.row.any(cell => not as_seen(cell).is_empty()) { return true }
  }

  false
}

// Moves on by one row as it was typed, so it refuses several that quotes have made into one.
// Returns false at the end of the file.
fn SheetReader.advance(edit self) -> Bool {
  has_row = @source.next() catch e { fail @broken_csv(e.line, e.kind) }
  if has_row and @has_joined_rows() {
    message = "a quote mark here joins the next row to this one"
    fail Problem.at(@sheet, @source.line, message)
  }

  has_row
}

fn SheetReader.broken_csv(self, line: Size, kind: csv.ErrorKind) -> Problem {
  Problem.at(@sheet, line, "{kind.message()}")
}

// Ditto marks are recognized anywhere. Other stray quotes are only inferred, from lines that look
// like whole rows, so that's left to rows that are as wide as the headings.
fn SheetReader.has_joined_rows(self) -> Bool {
  cells = @source.row
  cells.any(cell => runs_on_from_ditto(cell, @line_end))
    or (cells.size == @width and joins_dated_rows(@sheet, cells))
}

// Two ditto marks make one quoted cell of the lines between them. Its opening quote stands alone,
// where a real note's has words after it.
fn runs_on_from_ditto(cell: Str, line_end: Ascii) -> Bool {
  cell.cut(line_end) is (first_line, some(_)) and as_seen(first_line.cut(',').0).is_empty()
}

// Other stray quotes can join rows too. A real note may have several lines, but they don't each
// have a date and a whole row's commas.
fn joins_dated_rows(sheet: Sheet, cells: [Text]) -> Bool {
  if not (cells.any(cell => cell.has('\n')) and sheet.columns.split(',').has("date")) {
    return false
  }

  dated_rows = cells.join(",").lines().count(line => {
    line.count(",") >= cells.size - 1
      and line.split(',').any(cell => time.Date.parse(as_seen(cell)) is not none)
  })

  dated_rows > 1
}

// Other headings may repeat, but a second "start" could hold a break that would go unread.
fn find_columns(sheet: Sheet, headings: [Text]) -> List<Size> {
  lowered = headings.map(heading => heading.lower_ascii())
  sheet.columns.split(',').map(column => {
    if lowered.count(heading => heading == column) > 1 {
      fail Problem.with_file(sheet, "there's more than one \"{column}\" column")
    }

    lowered.find_where(heading => heading == column) else {
      message = "there's no \"{column}\" column. The first line should be {sheet.columns}"
      fail Problem.with_file(sheet, message)
    }
  })
}

fn numbered_time_problem(sheet: Sheet, headings: [Text]) -> Problem? {
  heading = try headings.first_where(each => is_numbered_time(sheet, each))
  message = "the \"{heading}\" column would go unread. Give each stay or break a row of its own"
  Problem.with_file(sheet, message)
}

// A heading such as "start 2" or "Out (2)" is for a second break or stay in the same row.
fn is_numbered_time(sheet: Sheet, heading: Str) -> Bool {
  Layout.all.any(layout => {
    layout.sheet == sheet
      and (is_numbered(heading, layout.start) or is_numbered(heading, layout.end))
  })
}

fn is_numbered(heading: Str, column: Str) -> Bool {
  heading.lower_ascii().strip_prefix(column) is some(rest) and is_numbering(rest.char_list())
}

fn is_numbering(characters: [Char]) -> Bool {
  characters.any(character => unicode.is_digit(character)) and characters.all(character => {
    unicode.is_digit(character) or character == ' ' or unicode.is_punctuation_or_symbol(character)
  })
}
