// Tests what a report on one room must never hide, with no model of which problems it lists.

import random
import ./audit { Audit }
import ./fixtures { Rows, utc }

type Place = red | blue

// As children, Ava has a birth date, Eve is born on the second day, and Kit isn't listed.
type Person = ava | eve | kit

table Times | cells: Str {
  morning   | "08:00,12:00"
  all_day   | "08:00,16:00"
  afternoon | "12:00,16:00"
  no_end    | "12:00,"
}

type Stay { is_second_day: Bool, person: Person, room: Place, times: Times }

fn Stay.row(self) -> Text {
  "2027-01-0{5 + Int(@is_second_day)},{@person.name},{@room.name},{@times.cells}"
}

type Center { children: List<Stay> = [], staff: List<Stay> = [] }

// Each room also has a child and an adult of its own on both days, and one adult is always enough.
// So no shortage or missing sheet can stand in for a problem that was hidden.
fn sheet_text(stays: [Stay]) -> Text {
  steady = ["Ben,red", "Cy,blue"].flat_map(who => {
    [5, 6].map(day => "2027-01-0{day},{who},00:00,24:00")
  })

  (stays.map(stay => stay.row()) + steady).join("\n")
}

fn Center.records(self) -> Records {
  Rows {
    ratios: "0,10",
    children: "Ava,2026-06-01\nBen,2024-10-01\nCy,2024-09-01\nEve,2027-01-06",
    attendance: sheet_text(@children),
    staff: sheet_text(@staff),
  }.records()
}

fn audit_of(room: Place, records: Records) -> Audit {
  name = records.find_room(room.name) else panic("each room has rows")
  Audit.of(records, utc()).for_room(name, records)
}

fn check_nothing_is_hidden(center: Center) {
  records = center.records()
  listed = audit_of(:red, records).problems
  for problem in Audit.of(records, utc()).problems {
    stays = if problem.location.sheet is :attendance { center.children } else { center.staff }
    flagged = stays[(problem.location.line else panic("each problem here has a row")) - 2]
    is_here_that_day = stays.any(stay => {
      (stay.room, stay.person, stay.is_second_day) == (:red, flagged.person, flagged.is_second_day)
    })

    if is_here_that_day { expect listed.has(problem) }
  }
}

test "no problem is left out that's about someone who is in the room that day" (center: Center) {
  check_nothing_is_hidden(center)
}

// All that the exit code goes by, for the whole center and for each room.
fn Center.verdicts(self) -> List<(Bool, Bool)> {
  records = @records()
  audits = Place.all.map(room => audit_of(room, records)) + [Audit.of(records, utc())]
  audits.map(audit => (audit.shortages.is_empty(), audit.problems.is_empty()))
}

test "the order of the rows never changes an exit code" (center: Center, seed: u64) {
  var shuffled = copy center, rng = random.new(seed)
  rng.shuffle(edit shuffled.children)
  rng.shuffle(edit shuffled.staff)
  expect shuffled.verdicts() == center.verdicts()
}

// Generated rows mostly have several problems, and any one of them decides the exit code.
test "both hold for any two stays of one person, in either order" {
  (sheet, person) = (each(Sheet.attendance, :staff), each(Person.all))
  stays = [false, true].flat_map(is_second_day => {
    Place.all.flat_map(room => Times.all.map(times => Stay { is_second_day, person, room, times }))
  })

  for index, first in stays {
    for second in stays[..index] {
      orders: List<List<Stay>> = [[first, second], [second, first]]
      centers = orders.map(rows => {
        if sheet is :attendance { Center { children: rows } } else { Center { staff: rows } }
      })

      expect centers[0].verdicts() == centers[1].verdicts()
      for center in centers { check_nothing_is_hidden(center) }
    }
  }
}

test "a birth date that's too late is listed just if the child is here before it" {
  is_second_day = each(false, true)
  unborn = Stay { is_second_day: false, person: :eve, room: :blue, times: :morning }
  here = Stay { is_second_day, person: :eve, room: :red, times: :afternoon }
  audit = audit_of(:red, Center { children: [unborn, here] }.records())
  expect (audit.problems.size, audit.only?.left_out) == if is_second_day { (0, 1) } else { (1, 0) }
}

test "a missing birth date doesn't bring along the other problems on its row" {
  away = Stay { is_second_day: false, person: :kit, room: :blue, times: :no_end }
  here = Stay { is_second_day: true, person: :kit, room: :red, times: :morning }
  audit = audit_of(:red, Center { children: [away, here] }.records())
  expect audit.problems.map(problem => problem.describe())
    == ["attendance.csv line 2: kit isn't in children.csv, and counts as a newborn"]
  expect audit.only?.left_out == 1
}

test "a child and an adult with one name aren't one person" {
  away = Stay { is_second_day: false, person: :ava, room: :blue, times: :no_end }
  here = Stay { ..away, room: :red, times: :morning }
  (child, adult) = each((away, here), (here, away))
  audit = audit_of(:red, Center { children: [child], staff: [adult] }.records())
  expect audit.problems.is_empty() and audit.only?.left_out == 1
}
