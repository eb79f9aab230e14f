fn read_children(text: Str) -> List<Text> {
  var found = List<Text>()
  problems = Sheet.children.each_row(text, row => {
    if row.cell("child") == "?" { fail row.problem("who?") }
    found.push("{row.line} {row.cell("child")} {row.cell("born")}")
  })

  found + problems.map(problem => problem.describe())
}

test "a spreadsheet's export is read by its headings" {
  text = "\u{feff}Born, Allergies, Child\r\n2026-06-01,nuts,\" Lee, Ava \"\r\n,,\r\n\r\n,,Ben\r\n"
  expect read_children(text) == ["2 Lee, Ava 2026-06-01", "5 Ben "]
}

test "a line break in a cell is a space, and counts as a line" {
  expect read_children("child,born\n\"Ava\nLee\",x\nBen,y") == ["2 Ava Lee x", "4 Ben y"]
}

test "a row that's refused doesn't stop the others" {
  expect read_children("child,born\n?,\nAva,x\n?,")
    == ["3 Ava x", "children.csv line 2: who?", "children.csv line 4: who?"]
}

test "a missing column is named" {
  expect read_children(each("", "name,born\nAva,2026-06-01"))
    == [`children.csv: there's no "child" column. The first line should be child,born`]
}

test "broken CSV is reported with its line" {
  expect read_children("child,born\nLee, Ava,2026-06-01")
    == ["children.csv line 2: a row has a different number of cells than the header"]
}
