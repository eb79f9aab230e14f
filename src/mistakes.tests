// Tests rule 6 as a whole, with no model of what's assumed. It takes records that are right, makes
// mistakes in them, and expects a flag and a report that's at least as bad as the true one.

import ./audit { Audit }
import ./fixtures { Rows, utc }
import ./room { Shortfall }

type Hour = Int where 8 <= it <= 12
type Hours { from: Hour, to: Hour } where from < to
type Place = red | blue

table Stage | born: Str {
  baby      | "2026-09-01"
  toddler   | "2025-09-01"
  older     | "2023-09-01"
}

type TimeMistake = no_start | no_end | garbled | swapped
type StayMistake = in_times(TimeMistake) | repeated | also_in_other_room

type ChildMistake =
  | in_stay(StayMistake)
  | no_birth_date
  | born_next_year
  | also_listed_as_older
  | misspelt
  | named_emma

type AdultMistake =
  | in_shift(StayMistake)
  | in_break_times(TimeMistake)
  | break_misspelt
  | break_at_night

type Pupil { stage: Stage, room: Place, stay: Hours, mistake: ChildMistake? = none }

type Teacher { room: Place, shift: Hours, pause: Hours?, mistake: AdultMistake? = none }

type Center { pupils: List<Pupil>, teachers: List<Teacher> }

fn Hours.cells(self, mistake: TimeMistake? = none) -> Text {
  match mistake {
    none => "{@from}:00,{@to}:00"
    some(:no_start) => ",{@to}:00"
    some(:no_end) => "{@from}:00,"
    some(:garbled) => "morning,{@to}.00"
    some(:swapped) => "{@to}:00,{@from}:00"
  }
}

fn stay_rows(name: Str, room: Place, hours: Hours, mistake: StayMistake?) -> Text {
  row = "2027-01-05,{name},{room.name},{hours.cells()}\n"
  match mistake {
    none => row
    some(:in_times(slip)) => "2027-01-05,{name},{room.name},{hours.cells(slip)}\n"
    some(:repeated) => row + row
    some(:also_in_other_room) =>
      Place.all.map(place => "2027-01-05,{name},{place.name},{hours.cells()}\n").join("")
  }
}

fn Pupil.write(self, own_name: Str, edit rows: Rows) {
  name = if @mistake is some(:named_emma) { "Emma" } else { own_name }
  rows.children.add(match @mistake {
    some(:no_birth_date) => "{name},\n"
    some(:born_next_year) => "{name},2028-01-01\n"
    some(:also_listed_as_older) => "{name},2020-01-01\n{name},{@stage.born}\n{name},2021-01-01\n"
    some(:misspelt) => "{name}x,{@stage.born}\n"
    else => "{name},{@stage.born}\n"
  })

  in_stay: StayMistake? = if @mistake is some(:in_stay(slip)) { slip } else { none }
  rows.attendance.add(stay_rows(name, @room, @stay, in_stay))
}

// Returns the part of the break that's within the shift, so that the true records have no problem.
fn Teacher.break_taken(self) -> Hours? {
  pause = try @pause
  (from, to) = (max(pause.from, @shift.from), min(pause.to, @shift.to))
  if from < to { Hours { from, to } } else { none }
}

fn Teacher.has_mistake(self) -> Bool {
  @mistake is some(:in_shift(_)) or (@mistake is not none and @break_taken() is not none)
}

fn Teacher.write(self, name: Str, edit rows: Rows) {
  in_shift: StayMistake? = if @mistake is some(:in_shift(slip)) { slip } else { none }
  rows.staff.add(stay_rows(name, @room, @shift, in_shift))

  pause = @break_taken() else return
  rows.breaks.add(match @mistake {
    some(:in_break_times(slip)) => "2027-01-05,{name},{pause.cells(slip)}\n"
    some(:break_misspelt) => "2027-01-05,Nobody,{pause.cells()}\n"
    some(:break_at_night) => "2027-01-05,{name},02:00,02:30\n"
    else => "2027-01-05,{name},{pause.cells()}\n"
  })
}

// Emma and Zoe are always there, so that no room has staff and no children. Pat opens both rooms
// before they come, so that staff.csv names each.
fn Center.audit(self) -> Audit {
  var rows = Rows {
    ratios: "0,1\n12,2\n24,3",
    children: "Emma,2023-01-01\nZoe,2023-01-01\n",
    attendance: "2027-01-05,Emma,red,8:00,12:00\n2027-01-05,Zoe,blue,8:00,12:00\n",
    staff: "2027-01-05,Pat,red,6:00,7:00\n2027-01-05,Pat,blue,7:00,8:00\n",
  }

  for index, pupil in @pupils { pupil.write("Child {index}", edit rows) }
  for index, teacher in @teachers { teacher.write("Adult {index}", edit rows) }
  Audit.of(rows.records(), utc())
}

// A break outside its adult's working day is used as written, so the real one can't be allowed for.
fn Teacher.corrected(self) -> Teacher {
  is_misplaced = @mistake is some(:break_misspelt | :break_at_night)
  Teacher { ..self, pause: if is_misplaced { none } else { @pause }, mistake: none }
}

fn Center.corrected(self) -> Center {
  Center {
    pupils: @pupils.map(pupil => Pupil { ..pupil, mistake: none }),
    teachers: @teachers.map(teacher => teacher.corrected()),
  }
}

fn shortfall_at(audit: Audit, room: Place, hour: Int) -> Shortfall? {
  in_room = audit.shortages.filter(shortage => shortage.room.shown == room.name)
  intervals = in_room.flat_map(shortage => copy shortage.intervals)
  intervals.first_where(interval => interval.span.from <= hour * 3600 < interval.span.to)?.shortfall
}

fn check_worst_is_assumed(center: Center) {
  (audit, truth) = (center.audit(), center.corrected().audit())
  has_mistake = center.pupils.any(pupil => pupil.mistake is not none)
    or center.teachers.any(teacher => teacher.has_mistake())
  expect truth.problems.is_empty()
  expect audit.problems.is_empty() == not has_mistake

  for room in Place.all {
    for hour in 8..12 {
      real = shortfall_at(truth, room, hour) else continue
      expect shortfall_at(audit, room, hour) is some(assumed)
        and assumed.children >= real.children
        and assumed.required >= real.required
        and assumed.on_duty.size <= real.on_duty.size
    }
  }
}

test "mistakes are flagged, and never hide a shortage or make it smaller" (center: Center) {
  check_worst_is_assumed(center)
}

test "the same, for each mistake and each pair of them, in a room that's one adult short" {
  in_times: List<TimeMistake> = [:no_start, :no_end, :garbled, :swapped]
  in_stays: List<StayMistake> =
    in_times.map(slip => StayMistake.in_times(slip)) + [:repeated, :also_in_other_room]
  of_child: List<ChildMistake?> = in_stays.map(slip => some(ChildMistake.in_stay(slip)))
    + [none, :no_birth_date, :born_next_year, :also_listed_as_older, :misspelt, :named_emma]
  of_adult: List<AdultMistake?> = in_stays.map(slip => some(AdultMistake.in_shift(slip)))
    + in_times.map(slip => some(AdultMistake.in_break_times(slip)))
    + [none, :break_misspelt, :break_at_night]

  // With Emma, the baby needs two adults, and one of the two is on a break from 10:00 to 11:00.
  morning = Hours { from: 8, to: 12 }
  baby = Pupil {
    stage: :baby,
    room: :red,
    stay: Hours { from: 9, to: 12 },
    mistake: each(of_child),
  }

  steady = Teacher { room: :red, shift: morning, pause: none }
  for mistake in of_adult {
    away = Teacher { ..steady, pause: Hours { from: 10, to: 11 }, mistake }
    right = Center { pupils: [baby], teachers: [steady, Teacher { ..away, mistake: none }] }
    expect shortfall_at(right.corrected().audit(), :red, 10)?.on_duty.size == 1
    check_worst_is_assumed(Center { pupils: [baby], teachers: [steady, away] })
  }
}
