fn read_children(text: Str) -> List<Text> {
  var found = List<Text>()
  problems = each_row(:children, text, row => {
    if row.cell("child") == "?" { fail row.problem("who?") }
    found.push("{row.line} {row.cell("child")} {row.cell("born")}")
  })

  found + problems.map(problem => problem.describe())
}

test "a spreadsheet's export is read by its headings" {
  text = "\u{feff}Born, Allergies, Child\r\n2026-06-01,nuts,\" Lee, Ava \"\r\n,,\r\n\r\n,,Ben\r\n"
  expect read_children(text) == ["2 Lee, Ava 2026-06-01", "5 Ben "]
}

test "other columns may share a heading" {
  expect read_children("child,initials,born,initials\nAva,JK,x,JK") == ["2 Ava x"]
}

test "a blank row is skipped, even before the headings or with too few cells" {
  expect read_children(",\nchild,born\nAva,x\n \n") == ["3 Ava x"]
}

test "a line break in a cell is a space, and counts as a line" {
  expect read_children("child,born\n\"Ava\nLee\",x\nBen,y") == ["2 Ava Lee x", "4 Ben y"]
}

test "a lone CR in a cell is only a space, even just after the opening quote" {
  expect read_children("child,born\n\"\rxJo\",x\nBen,y") == ["2 xJo x", "3 Ben y"]
}

test "a row that's refused doesn't stop the others" {
  expect read_children("child,born\n?,\nAva,x\n?,")
    == ["3 Ava x", "children.csv line 2: who?", "children.csv line 4: who?"]
}

test "a missing column is named" {
  expect read_children(each("", "name,born\nAva,2026-06-01"))
    == [`children.csv: there's no "child" column. The first line should be child,born`]
}

test "broken CSV is reported with its line" {
  expect read_children("child,born\nLee, Ava,2026-06-01")
    == ["children.csv line 2: a row has a different number of cells than the header"]
}

// What a person might type as a note, knowing nothing of CSV's quoting.
table Note | typed: Str {
  blank    | ""
  word     | "late"
  ditto    | "\""
  opening  | "\"late"
  closing  | "late\""
  quoted   | "\"late\""
}

// Returns the file's lines, with one more column at `position`.
fn with_notes(sheet: Sheet, position: Size, notes: [Text]) -> Text {
  headings: List<Text> = sheet.columns.split(',').map(column => copy column)
  var rows: List<List<Text>> = [headings]
  for _ in notes {
    rows.push(headings.map(column => if column == "date" { "2027-01-05" } else { "x" }))
  }

  for index, edit row in rows {
    row.insert(position % (headings.size + 1), if index == 0 { "note" } else { notes[index - 1] })
  }

  rows.map(row => row.join(",")).join("\n")
}

// Returns none if the file is refused.
fn rows_read(sheet: Sheet, text: Str) -> Int? {
  var count = 0
  problems = each_row(sheet, text, _ => { count += 1 })
  if problems.is_empty() { count } else { none }
}

test "every row that was typed is read, or else the file is refused" {
  sheet = each(Sheet.attendance, :staff, :breaks)
  position: Size = each(0..=5)
  for first in Note.all {
    for second in Note.all {
      for third in Note.all {
        notes: List<Text> = [first.typed, second.typed, third.typed]
        expect rows_read(sheet, with_notes(sheet, position, notes)) is none | some(3)
      }
    }
  }
}

// Returns the headings and three rows, with one more column on each side.
fn grid_of(sheet: Sheet) -> List<List<Text>> {
  headings: List<Text> = "by,{sheet.columns},note".split(',').map(column => copy column)
  List.filled_by(4, row => if row == 0 { headings } else { List.filled(headings.size, "x") })
}

test "ditto marks in any cells of two rows are refused at the first, in every file" {
  sheet = each(Sheet.all)
  (spaces, line_end) = (each("", "  ", "\t\u{a0}\u{200b}"), each("\n", "\r\n"))
  plain = grid_of(sheet)
  width = plain[0].size
  for second in width..plain.size * width {
    for first in 0..second - second % width {
      var grid = copy plain
      grid[first / width][first % width] = "\"{spaces}"
      grid[second / width][second % width] = "\""
      problems = each_row(sheet, grid.map(row => row.join(",")).join(line_end), _ => {})
      expect problems.map(problem => (Int(problem.location.line else 0), problem.message))
        == [(first / width + 1, "a quote mark here joins the next row to this one")]
    }
  }
}

test "so are those that join blank rows, or lines that end in a lone CR" {
  text = each("child,born\n\"\n\"\nAva,x", "\"\n\"\nchild,born", "child,born,\"\rAva,x,\"")
  expect rows_read(:children, text) is none
}

test "other stray quotes that leave too few cells are reported as that" {
  text = "date,adult,start,end,note\n2027-01-05,Jo,\"8:00,9:00,\n2027-01-05,Al,8:00,9:00,late\""
  expect each_row(:breaks, text, _ => {}).map(problem => problem.describe())
    == ["breaks.csv line 2: a row has a different number of cells than the header"]
}

test "a spreadsheet's note of several lines is no reason to refuse a file" {
  note =
    each("late\nagain", "a, b, c, d, e, f\ng, h, i, j, k, l", "Ill since\n2027-01-04, with a cold")
  sheet = each(Sheet.all)
  expect rows_read(sheet, with_notes(sheet, each(0..=5), ["\"{note}\"", ""])) == 2
}

test "nor is a note of one line, or one whose opening quote has anything after it" {
  note = each("", " ", ", late", " late\n", "late,\r\n\r\n,", "\"\"\nagain", ".\n")
  sheet = each(Sheet.all)
  expect rows_read(sheet, with_notes(sheet, 0, ["\"{note}\"", ""])) == 2
  expect rows_read(sheet, with_notes(sheet, 0, ["", ""]).replace("note", "\"{note}\"")) == 2
}

table Filler | text: Str {
  nothing    | ""
  space      | " "
  initials   | "Initials"
  lower_case | "initials"
}

type Width = Int where 1 <= it <= 8

test "other columns and blank rows never change what's read" (
  columns: List<(Size, Filler)>,
  blank_rows: List<(Size, Width)>,
) {
  var rows: List<List<Text>> = [["child", "born"], ["Ava", "x"], ["Ben", ""]]
  for (place, filler) in columns {
    for edit row in rows { row.insert(place % (row.size + 1), filler.text) }
  }

  for (place, width) in blank_rows {
    rows.insert(place % (rows.size + 1), List.filled(width, " "))
  }

  line_of_ava = 1 + (rows.find_where(row => row.has("Ava")) else panic("she has a row"))
  line_of_ben = 1 + (rows.find_where(row => row.has("Ben")) else panic("he has a row"))
  expect read_children(rows.map(row => row.join(",")).join("\n"))
    == ["{line_of_ava} Ava x", "{line_of_ben} Ben "]
}

// Reading only the first could leave out a second stay or break.
test "a heading that's needed can't be repeated" {
  sheet = each(Sheet.all)
  for column in sheet.columns.split(',') {
    expect rows_read(sheet, "{sheet.columns}, {column.upper_ascii()}") is none
  }
}

test "a row that isn't blank needs a cell for each heading" {
  expect rows_read(:children, "child,born,note\n{each("Ava", "Ava,x", "Ava,x,,", ",,,x")}") is none
}

// Lists what's wrong with a file that has no rows, and these headings before the ones it needs.
fn problems_with(sheet: Sheet, headings: [Str]) -> List<Text> {
  text = headings.map(heading => "\"{heading}\",").join("") + sheet.columns
  each_row(sheet, text, _ => {}).map(problem => problem.describe())
}

fn unread(sheet: Sheet, heading: Str) -> Text {
  "{sheet.name}.csv: the \"{heading}\" column would go unread."
    + " Give each stay or break a row of its own"
}

table holds_times(sheet: Sheet, heading: Str) -> Bool {
  :attendance or :staff | "in" or "out"    => true
  :breaks               | "start" or "end" => true
  _                     | _                => false
}

test "a numbered heading is refused just if the file has its times under that word" {
  sheet = each(Sheet.all)
  for word in Sheet.all.map(other => other.columns).join(",").split(',') {
    for number in ["2", " 1", " 10", "_2", " (2)", "#2", ".1", " - 3:", " 2.1", " – 2", "（２）"] {
      for heading in ["{word}{number}", "{word.upper_ascii()}{number}"] {
        expected: List<Text> = if holds_times(sheet, word) { [unread(sheet, heading)] } else { [] }
        expect problems_with(sheet, [heading]) == expected
      }
    }
  }
}

test "any punctuation may go with the number, but a letter makes it another heading" {
  for code in u8('!')..=u8('~') {
    if code == '"' { continue }

    mark = Char(code)
    for heading in ["in{mark}2", "out 2{mark}", "in {mark}{mark}2"] {
      expect problems_with(:staff, [heading]).is_empty() == code.is_letter()
    }

    expect problems_with(:staff, ["in{mark}"]).is_empty() == not code.is_digit()
  }
}

test "the first numbered heading is named, as it looks" {
  headings = ["notes 2", " Out\u{a0}\u{200b}(2) ", "in 2"]
  expect problems_with(:attendance, headings) == [unread(:attendance, "Out (2)")]
}

test "headings that only look like numbered times are ignored" {
  heading =
    each("notes 2", "initials", "initials 2", "in 2 hours", "outing 2", "time in 2", "2 in", "2")
  expect problems_with(:attendance, [heading]).is_empty()
}

test "a file whose times are all numbered is also told which heading it lacks" {
  problems = each_row(:breaks, "date,adult,start 1,end 1,start 2,end 2", _ => {})
  expect problems.map(problem => problem.describe()) == [
    unread(:breaks, "start 1"),
    `breaks.csv: there's no "start" column. The first line should be date,adult,start,end`,
  ]
}
