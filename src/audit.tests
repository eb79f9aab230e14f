// Compares the audit with a model that looks at each hour in turn, straight from the rows.

import ./fixtures { utc }
import ./records { Files }

// There are few of everything, so that rows often meet.
type Hour = Int where 0 <= it <= 5
type Person = Int where 0 <= it <= 4
type Place = red | blue
type ModelRow { is_second_day: Bool, person: Person, room: Place, start: Hour?, end: Hour? }
type World { children: List<ModelRow>, staff: List<ModelRow>, breaks: List<ModelRow> }

// Child 0 has no birth date, and child 1 turns one on the second day. They're in order of age.
const births = "child,born\nP1,2026-01-06\nP2,2025-06-01\nP3,2024-01-01\nP4,2023-01-01"
const ratio_table = "from_months,children_per_adult\n0,1\n12,2\n24,3"

table model_ratio(child: Person, is_second_day: Bool) -> Int {
  0 | _     => 1
  1 | false => 1
  1 | true  => 2
  2 | _     => 2
  _ | _     => 3
}

fn date_text(is_second_day: Bool) -> Str {
  if is_second_day { "2027-01-06" } else { "2027-01-05" }
}

fn hour_text(hour: Hour?) -> Text { hour.map(known => "{known}:00") else "" }

fn sheet_text(headings: Str, rows: [ModelRow]) -> Text {
  lines = rows.map(row => {
    "{date_text(row.is_second_day)},P{row.person},{row.room.name},"
      + "{hour_text(row.start)},{hour_text(row.end)}"
  })

  "{headings}\n{lines.join("\n")}"
}

fn World.audit(self) -> Audit {
  files = Files {
    ratios: ratio_table,
    children: births,
    attendance: sheet_text("date,child,room,in,out", @children),
    staff: sheet_text("date,adult,room,in,out", @staff),
    breaks: sheet_text("date,adult,unused,start,end", @breaks),
  }

  Audit.of(Records.read(files, utc()), utc())
}

fn ModelRow.surely_has(self, hour: Int) -> Bool {
  @start is some(start) and @end is some(end) and start <= hour < end
}

fn ModelRow.may_have(self, hour: Int) -> Bool {
  (start, end) = (@start else 0, @end else 24)
  end < start or start <= hour < end
}

fn World.model(self, is_second_day: Bool, room: Place, hour: Int) -> Text? {
  children = @children.filter(row => row.is_second_day == is_second_day and row.may_have(hour))
  staff = @staff.filter(row => row.is_second_day == is_second_day and row.may_have(hour))
  breaks = @breaks.filter(row => row.is_second_day == is_second_day and row.may_have(hour))
  people: List<Person> = [0, 1, 2, 3, 4]
  present = people.filter(child => children.any(row => row.person == child and row.room == room))
  on_duty = people.filter(adult => {
    staff.any(row => row.person == adult and row.room == room and row.surely_has(hour))
      and not staff.any(row => row.person == adult and row.room != room)
      and not breaks.any(row => row.person == adult)
  })

  youngest = try present.first()
  var required = 0
  while required * model_ratio(youngest, is_second_day) < present.size { required += 1 }
  if on_duty.size >= required { return none }

  "{present.size} {required} P{youngest} {on_duty.map(adult => "P{adult}").join(" ")}"
}

fn Audit.figures_at(self, is_second_day: Bool, room: Place, hour: Int) -> List<Text> {
  @shortages
    .filter(each => "{each.date}" == date_text(is_second_day) and each.room == room.name)
    .filter(shortage => shortage.span.from <= hour * 3600 < shortage.span.to)
    .flat_map(shortage => copy shortage.intervals)
    .filter(interval => interval.span.from <= hour * 3600 < interval.span.to)
    .map(interval => {
      found = interval.shortfall
      "{found.children} {found.required} {found.youngest} {found.on_duty.join(" ")}"
    })
}

fn check_against_model(world: World) {
  audit = world.audit()
  for is_second_day in [false, true] {
    for room in Place.all {
      for hour in [0, 1, 2, 3, 4, 5, 23] {
        expected: List<Text> = world.model(is_second_day, room, hour).map(text => [text]) else []
        expect audit.figures_at(is_second_day, room, hour) == expected
      }
    }
  }
}

test "the audit agrees with the model" (world: World) { check_against_model(world) }

// Generated rows mostly cancel each other out, so here two adults work steadily beside them.
test "the audit agrees with the model in a staffed room" (
  children: List<ModelRow>,
  away: ModelRow,
) {
  shift = ModelRow { is_second_day: away.is_second_day, person: 0, room: :red, start: 0, end: 5 }
  staff: List<ModelRow> = [shift, ModelRow { ..shift, person: 1, start: 1 }]
  check_against_model(World { children, staff, breaks: [away] })
  check_against_model(World { children, staff: staff + [away], breaks: [] })
}

test "the order of the rows doesn't change the shortages" (world: World) {
  reversed = World {
    children: world.children.reversed(),
    staff: world.staff.reversed(),
    breaks: world.breaks.reversed(),
  }

  expect reversed.audit().shortages == world.audit().shortages
}

test "a handoff at one instant is the same as one adult staying" (
  children: List<ModelRow>,
  at: Hour,
) {
  whole = ModelRow { is_second_day: false, person: 0, room: :red, start: 0, end: 5 }
  halves: List<ModelRow> = [
    ModelRow { ..whole, end: at },
    ModelRow { ..whole, person: 1, start: at },
  ]
  one = World { children, staff: [whole], breaks: [] }.audit()
  two = World { children, staff: halves, breaks: [] }.audit()
  expect one.shortages.map(shortage => shortage.span)
    == two.shortages.map(shortage => shortage.span)
}

fn has_doubt_or_overlap(rows: [ModelRow]) -> Bool {
  rows.any(row => not (row.start is some(start) and row.end is some(end) and start < end))
    or rows.any(row => [0, 1, 2, 3, 4].any(hour => {
      rows.count(other => {
        (other.is_second_day, other.person) == (row.is_second_day, row.person)
          and other.surely_has(hour)
      }) > 1
    }))
}

test "doubtful or overlapping rows are flagged, and no others" (rows: List<ModelRow>) {
  problems = World { children: rows, staff: rows, breaks: [] }.audit().problems
  expect problems.any(problem => problem.sheet is :staff) == has_doubt_or_overlap(rows)
}
