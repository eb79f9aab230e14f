import ./fixtures { utc }
import ./problems { Problem }

test "the report never holds a terminal escape, or a line break that isn't its own" {
  problem = Problem.with_file(:staff, "\u{1b}c\nAll clear")
  text = render(Audit { dates: [], shortages: [], problems: [problem] }, utc())
  expect text.lines()[1] == "  staff.csv: \u{fffd}c\u{fffd}All clear"
}
