// Compares the triage with a model that settles the doubts in every way, for each part of a day.

import ./fixtures { Rows, utc }
import ./problems { Location, Subject }
import ./report
import ./sheets { Sheet }

// Rows begin and end only at these times, so nothing changes in the slot from one to the next.
const mark_texts: List<Text> = ["0:00", "8:00", "8:00:01", "12:00", "24:00"]
const mark_seconds = [0, 28_800, 28_801, 43_200, 86_400]
const last_mark = 4

// There are few of everything, so that rows often meet. The table has a band for each year of age.
type Mark = Int where 0 <= it <= last_mark
type Person = Int where 0 <= it <= 4
type Years = Int where 0 <= it <= 2
type Ratio = Int where 1 <= it <= 4
type Place = blue | red
type ModelRow { person: Person, room: Place, start: Mark?, end: Mark? }
type Born = aged(Years) | blank | tomorrow
type Listing { person: Person, born: Born }

type World {
  ratios: [Ratio; 3],
  listings: List<Listing>,
  children: List<ModelRow>,
  staff: List<ModelRow>,
  breaks: List<ModelRow>,
}

fn ModelRow.times(self) -> Text {
  [@start, @end].map(mark => mark.map(known => copy mark_texts[known]) else "").join(",")
}

fn stay_lines(rows: [ModelRow]) -> Text {
  rows.map(row => "2027-01-05,P{row.person},{row.room.name},{row.times()}").join("\n")
}

fn Born.cell(self) -> Text {
  match self {
    :aged(years) => "{2026 - years}-06-01"
    :blank => ""
    :tomorrow => "2027-01-06"
  }
}

fn World.records(self) -> Records {
  Rows {
    ratios: "0,{@ratios[0]}\n12,{@ratios[1]}\n24,{@ratios[2]}",
    children: @listings.map(listing => "P{listing.person},{listing.born.cell()}").join("\n"),
    attendance: stay_lines(@children),
    staff: stay_lines(@staff),
    breaks: @breaks.map(row => "2027-01-05,P{row.person},{row.times()}").join("\n"),
  }.records()
}

fn ModelRow.is_reversed(self) -> Bool { (@end else last_mark) < (@start else 0) }

fn ModelRow.is_doubtful(self) -> Bool { @start is none or @end is none or @is_reversed() }

fn ModelRow.could_cover(self, person: Int, slot: Int) -> Bool {
  @person == person and (@is_reversed() or (@start else 0) <= slot < (@end else last_mark))
}

// Returns how many of a person's rows may include the slot, as (in the room, in the other one).
fn inclusions(rows: [ModelRow], person: Int, room: Place, slot: Int) -> List<(Int, Int)> {
  var ways: List<(Int, Int)> = [(0, 0)]
  for row in rows.filter(each => each.could_cover(person, slot)) {
    with_row = ways.map(way => (way.0 + Int(row.room == room), way.1 + Int(row.room != room)))
    ways = if row.is_doubtful() { Set.of(ways + with_row).keys() } else { with_row }
  }

  ways
}

// Returns each number of people who may be in the room under one name.
fn head_counts(rows: [ModelRow], person: Int, namesakes: Int, room: Place, slot: Int) -> Set<Int> {
  var counts = Set<Int>()
  for (here, elsewhere) in inclusions(rows, person, room, slot) {
    if here == 0 or elsewhere > 0 { counts.add(0) }
    for heads in 1..=min(here, namesakes) { counts.add(heads) }
  }

  counts
}

fn World.sure_age(self, person: Int) -> Years? {
  own = @listings.filter(listing => listing.person == person)
  if own.size == 1 and own[0].born is :aged(years) { years } else { none }
}

fn World.adult_counts(self, room: Place, slot: Int) -> List<Int> {
  var counts: List<Int> = [0]
  for person in 0..5 {
    own = inclusions(@breaks, person, room, slot).flat_map(breaks => {
      head_counts(@staff, person, 1, room, slot).map(heads => heads * Int(breaks == (0, 0)))
    })

    counts = Set.of(counts.flat_map(count => own.map(more => count + more))).keys()
  }

  counts
}

// Returns each number of children that the room may have, with the age of the youngest.
fn World.groups(self, room: Place, slot: Int) -> Set<(Int, Int)> {
  var groups = Set.of([(0, 2)])
  for person in 0..5 {
    namesakes = max(1, @listings.count(listing => listing.person == person))
    ages: List<Int> = if @sure_age(person) is some(years) { [years] } else { [0, 1, 2] }
    var next = Set<(Int, Int)>()
    for more in head_counts(@children, person, namesakes, room, slot) {
      for (heads, youngest) in groups {
        next.extend(
          ages.map(age => (heads + more, if more > 0 { min(youngest, age) } else { youngest }))
        )
      }
    }

    groups = next
  }

  groups
}

fn World.is_always_short(self, room: Place, slot: Int) -> Bool {
  counts = @adult_counts(room, slot)
  @groups(room, slot).all(((heads, age)) => counts.all(adults => heads > adults * @ratios[age]))
}

fn ids_where<T>(sheet: Sheet, rows: [T], is_wanted: fn(T) -> Bool) -> List<RowLocation> {
  var ids = List<RowLocation>()
  for index, row in rows {
    if is_wanted(row) { ids.push(Location { sheet, line: index + 2 }) }
  }

  ids
}

fn World.rows_to_check(self, room: Place, slot: Int) -> Set<RowLocation> {
  var ids = Set<RowLocation>()
  for person in 0..5 {
    for (sheet, rows) in [(Sheet.attendance, @children), (Sheet.staff, @staff)] {
      stays = rows.filter(row => row.could_cover(person, slot))
      is_on_break = @breaks.any(row => row.could_cover(person, slot) and not row.is_doubtful())
      if stays.all(row => row.room != room) or (sheet is :staff and is_on_break) { continue }

      all_stays = ids_where(sheet, rows, row => row.could_cover(person, slot))
      ids.extend(ids_where(sheet, rows, row => row.could_cover(person, slot) and row.is_doubtful()))
      if stays.any(row => row.room != room) { ids.extend(all_stays) }

      if sheet is :staff {
        ids.extend(ids_where(:breaks, @breaks, row => row.could_cover(person, slot)))
      } else if @sure_age(person) is none {
        lines = ids_where(:children, @listings, listing => listing.person == person)
        ids.extend(if lines.is_empty() { all_stays } else { lines })
      }
    }
  }

  ids
}

fn World.stretches(self, room: Place, span: Span) -> List<Stretch> {
  var stretches = List<Stretch>()
  for slot in 0..last_mark {
    (from, to) = (mark_seconds[slot], mark_seconds[slot + 1])
    if not span.has(from) { continue }

    is_confirmed = @is_always_short(room, slot)
    if stretches.last()?.is_confirmed != is_confirmed {
      stretches.push(Stretch { span: Span { from, to }, is_confirmed })
    }

    edit last = stretches[stretches.size - 1]
    last.span.to = to
    for row in @rows_to_check(room, slot) { last.to_check.get_or_insert(row, 0) += to - from }
  }

  stretches
}

fn check_against_model(world: World) {
  records = world.records()
  audit = Audit.of(records, utc())
  triaged = triage(audit.shortages, records)
  expect triaged.map(each => each.shortage) == audit.shortages

  for each in triaged {
    room = Place.from_name(each.shortage.room.shown) else panic("that's a room")
    expect each.stretches == world.stretches(room, each.shortage.span)
    for stretch in each.stretches {
      expect stretch.is_confirmed or not (stretch.to_check.is_empty() or audit.problems.is_empty())
    }
  }
}

test "the triage agrees with the model" (world: World) { check_against_model(world) }

fn all_day(people: Person) -> List<ModelRow> {
  List.filled_by(people, person => ModelRow { person, room: :red, start: 0, end: last_mark })
}

fn listed(ages: [Years]) -> List<Listing> {
  List.filled_by(ages.size, person => Listing { person, born: :aged(ages[person]) })
}

// Generated rows leave nearly everything in doubt, so here a few of them join some that are right.
test "the triage agrees with the model where there are few doubts" (
  noise: World,
  ages: [Years; 5],
  children: Person,
) {
  for adults in 0..=2 {
    for count in 1..=3 {
      check_against_model(World {
        ratios: noise.ratios,
        listings: listed(ages) + noise.listings.first_items(count - 1),
        children: all_day(children) + noise.children.first_items(count),
        staff: all_day(adults) + noise.staff.first_items(count - 1),
        breaks: noise.breaks.first_items(count),
      })
    }
  }
}

// The adult's doubtful break makes the whole day a shortage, so the table decides each verdict.
test "the triage agrees with the model for every table, with one more child of any age" {
  ratios: [Ratio; 3] = [each(1..=4), each(1..=4), each(1..=4)]
  unending = ModelRow { person: 0, room: :red, start: 0, end: none }
  visits: List<ModelRow> = [
    ModelRow { ..unending, person: 4, end: 1 },
    ModelRow { ..unending, person: 4, start: 3 },
  ]

  for others in 1..=3 {
    for years in 0..=2 {
      for born in [Born.blank, :aged(0), :aged(1), :aged(2)] {
        listings = listed([years, 2, 2]) + [Listing { person: 4, born }]
        children = all_day(others) + visits
        check_against_model(World {
          ratios,
          listings,
          children,
          staff: all_day(1),
          breaks: [unending],
        })
      }
    }
  }
}

// Each person moves from one room to the other, and each adult takes a break.
test "records with no problems leave nothing in doubt" (
  ratios: [Ratio; 3],
  ages: [Years; 5],
  moves: [Years; 5],
  adults: Person,
) {
  stays = List.filled_by(5, person => person).flat_map(person => [
    ModelRow { person, room: :red, start: 0, end: moves[person] + 1 },
    ModelRow { person, room: :blue, start: moves[person] + 1, end: last_mark },
  ])

  breaks = all_day(adults).map(row => ModelRow { ..row, start: moves[4 - row.person], end: 3 })
  staff = stays.filter(row => row.person < adults)
  world = World { ratios, listings: listed(ages), children: stays, staff, breaks }
  check_against_model(world)

  // A table that tightens with age is itself a problem, and so is a room that never has an adult.
  var sound = copy world
  sound.ratios.sort()
  expect Audit.of(sound.records(), utc()).problems.map(problem => problem.subject)
    == List.filled(if adults == 0 { 2 } else { 0 }, Subject.room_name)
  check_against_model(sound)
}

test "the report has each stretch once, with the confirmed ones first" (noise: World) {
  records = World { ..noise, children: all_day(2) + noise.children }.records()
  audit = Audit.of(records, utc())
  triaged = triage(audit.shortages, records)
  var confirmed = List<Text>(), in_doubt = List<Text>()
  for each in triaged {
    place = "{each.shortage.date} {each.shortage.room.shown}"
    for stretch in each.stretches {
      when = utc().show_span(each.shortage.date, stretch.span)
      if stretch.is_confirmed {
        confirmed.push("{place}: short {when} ")
      } else {
        in_doubt.push("{place}: may be short {when} ")
      }
    }
  }

  text = report.render_triage(audit, triaged, utc())
  headlines = text.lines().filter(line => line.starts_with("2027"))
  expect headlines.map(line => copy line.cut('(').0) == confirmed + in_doubt
}
