// Tests that records which look the same to the director get the same audit, however they were
// typed or exported.

import unicode
import ./audit { Audit }
import ./fixtures { utc }
import ./records { Files, Records }
import ./report
import ./sheets { Sheet }

// Jo is in two rooms for an hour, and takes a break, so every cell matters to the report.
table lines_of(sheet: Sheet) -> Str {
  :ratios     => "0,1\n12,4"
  :children   => "Ava Lee,2026-06-01\nBen,2024-10-01"
  :attendance => "2027-01-05,Ava Lee,Red Room,8:00 AM,4:00 PM\n2027-01-05,Ben,Blue,9:00,10:00 UTC"
  :staff      => "2027-01-05,Jo Kim,Red Room,8:00 AM,4:00 PM\n2027-01-05,Jo Kim,Blue,9:00,10:00"
  :breaks     => "2027-01-05,Jo Kim,12:00 PM,12:30 PM"
}

// The first row is the headings.
type Grid = List<List<Text>>

fn grid_of(sheet: Sheet) -> Grid {
  "{sheet.columns}\n{lines_of(sheet)}".lines().map(line => line.split(',').map(cell => copy cell))
}

fn csv_text(grid: Grid) -> Text {
  grid.map(row => row.map(cell => "\"{cell.replace("\"", "\"\"")}\"").join(",")).join("\n")
}

// Audits the records above, with `text` in place of one file.
fn report_with(sheet: Sheet, text: Str) -> Text {
  texts = Sheet.all.map(other => if other == sheet { copy text } else { csv_text(grid_of(other)) })
  [ratios, children, attendance, staff, breaks] = texts else panic("there are five sheets")
  files = Files { ratios, children, attendance, staff, breaks }
  report.render(Audit.of(Records.read(files, utc()), utc()), utc())
}

fn usual_report() -> Text { report_with(:ratios, csv_text(grid_of(:ratios))) }

// Retypes each cell in turn, headings included.
fn expect_same_report(retype: fn(Str) -> Text) {
  usual = usual_report()
  expect usual.contains("Found 3 shortages, 2 h 30 min in all.\nCorrect the 1 problem")

  for sheet in Sheet.all {
    for row, cells in grid_of(sheet) {
      for column, cell in cells {
        var grid = grid_of(sheet)
        grid[row][column] = retype(cell)
        expect report_with(sheet, csv_text(grid)) == usual
      }
    }
  }
}

fn characters_where(is_wanted: fn(Char) -> Bool) -> List<Char> {
  var found = List<Char>()
  for code in 0..0x11_0000 {
    if Char.of(u32(code)) is some(character) and is_wanted(character) { found.push(character) }
  }

  found
}

const spaces = characters_where(character => character.is_space())

const invisibles = characters_where(character => {
  unicode.is_default_ignorable(character) and unicode.category(character) is not :unassigned
    or unicode.category(character) is :control and not character.is_space()
})

test "any kind of space is a space, and extra ones don't matter" {
  // A line break moves the later rows down, so rows.tests has that case.
  space = each(spaces.filter(character => character != '\n'))
  expect_same_report(cell => cell.replace(" ", "{space}"))
  expect_same_report(cell => "{space}{cell.replace(" ", " {space}")}{space}")
}

test "no invisible character matters, anywhere in any cell" (choice: Size, place: Size) {
  invisible = invisibles[choice % invisibles.size]
  expect_same_report(cell => {
    at = place % (cell.size + 1)
    "{cell[..at]}{invisible}{cell[at..]}"
  })
}

test "a name that shows as nothing is blank" {
  var grid = grid_of(:staff)
  grid[1][each(1, 2)] = (spaces + invisibles).map(character => "{character}").join("")
  expect report_with(:staff, csv_text(grid)) fails _
}
