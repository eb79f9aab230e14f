// The five CSV files that the director supplies, and their headings.

pub table Sheet | columns: Str {
  ratios        | "from_months,children_per_adult"
  children      | "child,born"
  attendance    | "date,child,room,in,out"
  staff         | "date,adult,room,in,out"
  breaks        | "date,adult,start,end"
}

pub fn Sheet.file_name(self) -> Text { "{@name}.csv" }

// The kinds of row that have two times, each with its file and the headings of its parts.
pub table Layout | sheet: Sheet | person: Str | start: Str | end: Str {
  stay           | :attendance  | "child"     | "in"       | "out"
  shift          | :staff       | "adult"     | "in"       | "out"
  pause          | :breaks      | "adult"     | "start"    | "end"
}
