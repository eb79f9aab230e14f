// The five CSV files that the director supplies, and the problems that can be found in them.

import csv
import unicode

pub table Sheet | columns: Str {
  ratios        | "from_months,children_per_adult"
  children      | "child,born"
  attendance    | "date,child,room,in,out"
  staff         | "date,adult,room,in,out"
  breaks        | "date,adult,start,end"
}

pub fn Sheet.file_name(self) -> Text { "{@name}.csv" }

// `line` is none if the problem is with the whole file.
pub data Problem { sheet: Sheet, line: Size?, message: Text }

pub fn Problem.describe(self) -> Text {
  place = if @line is some(line) { " line {line}" } else { "" }
  "{@sheet.file_name()}{place}: {@message}"
}

pub fn in_file_order(problems: [Problem]) -> List<Problem> {
  problems.sorted_by(problem => (Int(problem.sheet), problem.line else 0))
}

// The cells are trimmed, and are in the order of the sheet's columns.
pub data Row { sheet: Sheet, line: Size, cells: List<Text> }

pub fn Row.cell(self, column: Str) -> Str {
  position = @sheet.columns.split(',').list().find(column) else panic("the sheet has that column")
  @cells[position]
}

pub fn Row.problem(self, message: Str) -> Problem {
  Problem { sheet: @sheet, line: @line, message }
}

// Passes each row that isn't blank to `handle`. Returns the problems that `handle` failed with, and
// any that made the rest of the file unreadable.
pub fn Sheet.each_row(self, text: Str, handle: fn(Row) fails Problem) -> List<Problem> {
  var problems = List<Problem>()
  {
    var reader = csv.named_reader(text, ',')
    reader.rename_columns(name => name.trim().lower_ascii())
    positions = @find_columns(reader.names)
    while reader.next() {
      if reader.row.all(cell => cell.is_blank()) { continue }
      cells: List<Text> = positions.map(position => copy unicode.trim(reader.row[position]))
      handle(Row { sheet: self, line: reader.line, cells }) catch problem { problems.push(problem) }
    }
  } catch e {
    problems.push(match e {
      Problem(problem) => problem
      csv.ParseError(bad) => Problem {
        sheet: self,
        line: bad.line,
        message: "{bad.kind.message()}",
      }
    })
  }

  problems
}

fn Sheet.find_columns(self, headings: [Text]) -> List<Size> {
  @columns.split(',').map(column => {
    headings.find_where(heading => heading == column) else fail Problem {
      sheet: self,
      line: none,
      message: "there's no \"{column}\" column. The first line should be {@columns}",
    }
  })
}
