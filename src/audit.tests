// Compares the audit with a model that looks at each part of a day in turn, straight from the rows.

import tzdata
import ./fixtures { Rows }
import ./problems { Location }
import ./report
import ./sheets { Sheet }

// Rows are for `date` and the day before it. On `date`, the clocks go back by `hours_gained`.
table Season | zone: Str          | date: Str    | hours_gained: Int {
  utc        | "UTC"              | "2027-01-06" | 0
  spring     | "America/New_York" | "2027-03-14" | -1
  fall       | "America/New_York" | "2026-11-01" | 1
}

// Rows begin and end only at these times, which are the day's ends and some that are a second
// apart. Nothing changes in the slot from one mark to the next.
const mark_texts: List<Text> = [
  "0:00", "0:00:01", "0:59:59", "03:00", "03:00:01", "03:00:02", "23:59:59", "24:00",
]

const mark_seconds = [0, 1, 3599, 10_800, 10_801, 10_802, 86_399, 86_400]
const last_mark = 7

// There are few of everything, so that rows often meet.
type Mark = Int where 0 <= it <= last_mark
type Person = Int where 0 <= it <= 4
type Place = blue | red
type ModelRow { is_second_day: Bool, person: Person, room: Place, start: Mark?, end: Mark? }

type World {
  season: Season,
  children: List<ModelRow> = [],
  staff: List<ModelRow> = [],
  breaks: List<ModelRow> = [],
}

const ratio_table = "0,1\n12,2\n24,3"

// Child 0 has no birth date, and child 1 turns one on the second day. They're in order of age.
// Two children are named P3, one of whom is the oldest of all.
fn Season.births(self) -> Text {
  lines = [(1, 12), (2, 19), (3, 36), (3, 60), (4, 48)].map(((child, months)) => {
    "P{child},{@day(true).plus_months(-months) else panic("that's a date")}"
  })

  lines.join("\n")
}

table model_ratio(child: Person, is_second_day: Bool) -> Int {
  0 | _     => 1
  1 | false => 1
  1 | true  => 2
  2 | _     => 2
  _ | _     => 3
}

fn Season.day(self, is_second_day: Bool) -> time.Date {
  time.Date.parse(@date)?.plus_days(if is_second_day { 0 } else { -1 }) else panic("that's a date")
}

fn Season.clock(self) -> WallClock {
  WallClock { zone: tzdata.load(@zone) else panic("that's a zone") }
}

fn Season.second_of(self, is_second_day: Bool, mark: Int) -> Int {
  is_after_change = is_second_day and mark_seconds[mark] >= 3 * 3600
  mark_seconds[mark] + if is_after_change { @hours_gained * 3600 } else { 0 }
}

fn mark_text(mark: Mark?) -> Str {
  if mark is some(known) { mark_texts[known] } else { "" }
}

fn Season.sheet_text(self, rows: [ModelRow]) -> Text {
  lines = rows.map(row => {
    "{@day(row.is_second_day)},P{row.person},{row.room.name},"
      + "{mark_text(row.start)},{mark_text(row.end)}"
  })

  lines.join("\n")
}

fn World.records(self) -> Records {
  var files = Rows {
    ratios: ratio_table,
    children: @season.births(),
    attendance: @season.sheet_text(@children),
    staff: @season.sheet_text(@staff),
  }.files()

  // The model's breaks have a room, which goes in a column that the audit ignores.
  files.breaks = "date,adult,unused,start,end\n{@season.sheet_text(@breaks)}"
  Records.read(files, @season.clock())
}

fn World.audit(self) -> Audit { Audit.of(@records(), @season.clock()) }

fn ModelRow.surely_has(self, slot: Int) -> Bool {
  @start is some(start) and @end is some(end) and start <= slot < end
}

fn ModelRow.widest(self) -> (Int, Int) {
  (start, end) = (@start else 0, @end else last_mark)
  if end < start { (0, last_mark) } else { (start, end) }
}

fn ModelRow.may_have(self, slot: Int) -> Bool { @widest().0 <= slot < @widest().1 }

// It lasts some time, and all of its adult's rows that day are before it, or else all are after it.
fn World.is_stray(self, pause: ModelRow) -> Bool {
  shifts =
    @staff.filter(row => (row.is_second_day, row.person) == (pause.is_second_day, pause.person))
  (start, end) = pause.widest()
  start < end
    and (shifts.all(row => row.widest().1 <= start) or shifts.all(row => end <= row.widest().0))
}

// Returns none if the room has enough adults.
fn World.figures(self, is_second_day: Bool, room: Place, slot: Int) -> Text? {
  children = @children.filter(row => row.is_second_day == is_second_day and row.may_have(slot))
  staff = @staff.filter(row => row.is_second_day == is_second_day and row.may_have(slot))
  breaks = @breaks.filter(row => row.is_second_day == is_second_day and row.may_have(slot))
  people: List<Person> = [0, 1, 2, 3, 4]
  present = people.filter(child => children.any(row => row.person == child and row.room == room))
  on_duty = people.filter(adult => {
    staff.any(row => row.person == adult and row.room == room and row.surely_has(slot))
      and not staff.any(row => row.person == adult and row.room != room)
      and not breaks.any(row => row.person == adult)
  })

  youngest = try present.first()
  has_namesakes = children.count(row => row.person == 3 and row.room == room) > 1
  heads = present.size + if has_namesakes { 1 } else { 0 }
  var required = 0
  while required * model_ratio(youngest, is_second_day) < heads { required += 1 }
  if on_duty.size >= required { return none }

  "{heads} {required} {on_duty.size} P{youngest} {on_duty.map(adult => "P{adult}").join(" ")}"
}

// A shortage as the model sees it, with the start and the figures of each interval.
type Stretch { place: Text, from: Int, to: Int, changes: List<(Int, Text)> }

fn World.stretches(self, is_second_day: Bool, room: Place) -> List<Stretch> {
  place = "{@season.day(is_second_day)} {room.name}"
  var stretches = List<Stretch>(), before: Text? = none
  for slot in 0..last_mark {
    now = @figures(is_second_day, room, slot)
    if now is some(figures) {
      from = @season.second_of(is_second_day, slot)
      if before is none {
        stretches.push(Stretch { place, from, to: from, changes: [] })
      }

      edit stretch = stretches[stretches.size - 1]
      stretch.to = @season.second_of(is_second_day, slot + 1)
      if now != before { stretch.changes.push((from, figures)) }
    }

    before = now
  }

  stretches
}

fn Shortage.stretch(self) -> Stretch {
  // Each interval ends where the next begins, or with the shortage.
  expect @intervals.map(interval => interval.span.to)
    == @intervals[1..].map(interval => interval.span.from) + [@span.to]

  changes = @intervals.map(interval => {
    found = interval.shortfall
    figures = "{found.children} {found.required} {found.on_duty.size} {found.youngest} "
      + found.on_duty.join(" ")
    (Int(interval.span.from), figures)
  })

  Stretch { place: "{@date} {@room.shown}", from: @span.from, to: @span.to, changes }
}

fn check_against_model(world: World) {
  expected = [false, true].flat_map(is_second_day => {
    Place.all.flat_map(room => world.stretches(is_second_day, room))
  })

  expect world.audit().shortages.map(shortage => shortage.stretch()) == expected
}

const whole_day = ModelRow { is_second_day: true, person: 1, room: :red, start: 0, end: last_mark }

test "the audit agrees with the model" (world: World) { check_against_model(world) }

// Generated rows mostly cancel each other out, so here two adults work steadily beside them.
test "the audit agrees with the model in a staffed room" (
  season: Season,
  children: List<ModelRow>,
  away: ModelRow,
) {
  shift = ModelRow { ..whole_day, is_second_day: away.is_second_day, person: 0 }
  staff: List<ModelRow> = [shift, ModelRow { ..shift, person: 1, start: 1 }]
  check_against_model(World { season, children, staff, breaks: [away] })
  check_against_model(World { season, children, staff: staff + [away] })
}

test "the report has each shortage, interval, adult and problem of the audit" (
  world: World,
  crowd: Bool,
) {
  // A crowd is five children with three adults.
  everyone = List.filled_by(if crowd { 5 } else { 0 }, person => ModelRow { ..whole_day, person })
  children = world.children + everyone
  audit = World { ..world, children, staff: world.staff + everyone.first_items(3) }.audit()
  clock = world.season.clock()
  text = report.render(audit, clock)
  var lines = text.lines().filter(line => not line.is_empty()).reversed()
  for shortage in audit.shortages {
    when = clock.show_span(shortage.date, shortage.span)
    expect lines.pop() is some(line)
      and line.starts_with("{shortage.date} {shortage.room.shown}: short {when} (")
    for interval in shortage.intervals {
      (from, to) = (interval.span.from, interval.span.to)
      found = interval.shortfall
      expect lines.pop() is some(line)
        and line.starts_with("  {clock.show(shortage.date, from)}-{clock.show(shortage.date, to)} ")
        and line.contains("required {found.required}, on duty {found.on_duty.size}")
        and line.cut(';').0.contains(found.on_duty.join(", "))
        and line.contains("; {found.children} child")
        and line.contains("at 1:{found.children_per_adult}, set by {found.youngest} (")
    }
  }

  expect audit.problems.all(problem => lines.any(line => line == "  {problem.describe()}"))
  expect text.contains("No room was ever short")
    == (audit.shortages.is_empty() and audit.problems.is_empty())
}

test "a row with any two times agrees with the model, and is flagged unless they're in order" {
  season = each(Season.all)
  marks: List<Mark?> = [none, 0, 1, 2, 3, 4, 5, 6, 7]
  day_before = ModelRow { ..whole_day, is_second_day: false }  // So staff.csv names the room.
  for start in marks {
    for end in marks {
      row = ModelRow { ..whole_day, start, end }
      for (sheet, world) in [
        (Sheet.attendance, World { season, children: [row], staff: [day_before] }),
        (Sheet.staff, World { season, children: [whole_day], staff: [row] }),
        (Sheet.breaks, World { season, children: [whole_day], staff: [whole_day], breaks: [row] }),
      ] {
        check_against_model(world)
        expect world.flags(sheet, 0) == not row.is_in_order()
      }
    }
  }
}

test "the order of the rows doesn't change the shortages" (world: World) {
  reversed = World {
    season: world.season,
    children: world.children.reversed(),
    staff: world.staff.reversed(),
    breaks: world.breaks.reversed(),
  }

  expect reversed.audit().shortages == world.audit().shortages
}

test "a handoff at one instant is the same as one adult staying" (
  season: Season,
  children: List<ModelRow>,
  at: Mark,
) {
  halves: List<ModelRow> = [
    ModelRow { ..whole_day, end: at },
    ModelRow { ..whole_day, person: 0, start: at },
  ]
  one = World { season, children, staff: [whole_day] }.audit()
  two = World { season, children, staff: halves }.audit()
  expect one.shortages.map(shortage => shortage.span)
    == two.shortages.map(shortage => shortage.span)
}

fn World.flags(self, sheet: Sheet, index: Int) -> Bool {
  @audit().problems.any(problem => problem.location == Location { sheet, line: index + 2 })
}

fn ModelRow.is_in_order(self) -> Bool {
  @start is some(start) and @end is some(end) and start < end
}

test "a break is flagged just if it's doubtful or outside its adult's working day" (world: World) {
  for index, pause in world.breaks {
    expect world.flags(:breaks, index) == (not pause.is_in_order() or world.is_stray(pause))
  }
}

fn has_doubt_or_overlap(rows: [ModelRow]) -> Bool {
  rows.any(row => not row.is_in_order()) or rows.any(row => [0, 1, 2, 3, 4, 5, 6].any(slot => {
    rows.count(other => {
      (other.is_second_day, other.person) == (row.is_second_day, row.person)
        and other.surely_has(slot)
    }) > 1
  }))
}

test "doubtful or overlapping rows are flagged, and no others" (
  season: Season,
  rows: List<ModelRow>,
) {
  problems = World { season, children: rows, staff: rows }.audit().problems
  expect problems.any(problem => problem.location.sheet is :staff) == has_doubt_or_overlap(rows)
}

// Generated rows nearly always include a doubtful one, which would hide a missed overlap.
test "of any three stays of one person, an overlap is flagged and nothing else" {
  var stays = List<ModelRow>()
  for start in 2..6 {
    for end in start + 1..=6 { stays.push(ModelRow { ..whole_day, start, end }) }
  }

  first = each(stays)
  for second in stays {
    for third in stays {
      rows: List<ModelRow> = [first, ModelRow { ..second, room: :blue }, third]
      problems = World { season: :utc, children: rows, staff: rows }.audit().problems
      for sheet in [Sheet.attendance, :staff] {
        expect problems.any(problem => problem.location.sheet == sheet)
          == has_doubt_or_overlap(rows)
      }
    }
  }
}

test "a room that staff.csv never names is flagged on its first row, and no other is" (
  world: World,
) {
  first_lines = Place.all
    .filter(room => world.staff.all(row => row.room != room))
    .filter_map(room => world.children.find_where(row => row.room == room).map(index => index + 2))
  flagged = world.audit().problems.filter(each => each.message.ends_with("Check the room's name"))
  expect flagged.map(each => each.location)
    == first_lines.sorted().map(line => Location { sheet: :attendance, line })
}

fn World.leaves_out(self, problem: Problem, room: Place) -> Bool {
  line = problem.location.line else return false
  rows = match problem.location.sheet {
    :attendance => @children
    :staff => @staff
    :ratios | :children | :breaks => return false
  }

  flagged = rows[line - 2]
  if problem.message.ends_with("Check the room's name") { return false }
  if problem.message.ends_with("Is a sheet missing?") { return flagged.room != room }

  stays = rows.filter(row => row.person == flagged.person and row.room == room)
  if problem.message.ends_with("counts as a newborn") { return stays.is_empty() }
  stays.all(row => row.is_second_day != flagged.is_second_day)
}

test "one room's audit has the model's shortages there, and just the problems that bear on it" (
  world: World,
  room: Place,
) {
  records = world.records()
  name = records.find_room(room.name) else {
    expect (world.children + world.staff).all(row => row.room != room)
    return
  }

  whole = world.audit()
  audit = whole.for_room(name, records)
  expect audit.dates == whole.dates
  expect audit.shortages.map(shortage => shortage.stretch())
    == world.stretches(false, room) + world.stretches(true, room)
  expect audit.problems == whole.problems.filter(each => not world.leaves_out(each, room))
  expect audit.only?.left_out == whole.problems.count(each => world.leaves_out(each, room))
}
