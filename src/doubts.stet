// What the rows leave open about one room on one day. Where room.stet assumes the worst of each
// doubt, this asks whether the room is short however they all turn out, and which rows settle it.

part settling

import ./ages { Birth, Births, Months, usable_age }
import ./days { Day }
import ./outcomes { Head, Outcome }
import ./problems { Location, RowLocation }
import ./ratios { Ratios, adults_required, band_begins_at_its_age }
import ./records { Entry, Visit }
import ./rules
import ./sheets { Sheet }
import ./spans { Second, Span, holds_steady, next_edge }

// All of a name's rows for the day, in any room. `months` is none if the age is doubtful.
data ChildRows { stays: [Visit], birth: read Birth?, months: Months? }
data AdultRows { stays: [Visit], breaks: [Entry] }

// Everyone who has a stay in a room on one day. `room` is the key of its name.
pub type Roster {
  room: Str,
  children: List<ChildRows>,
  adults: List<AdultRows>,
  spans: List<Span>,  // Those of all their rows.
}

pub fn Roster.of(day: Day, births: Births, room: Str) -> Roster {
  claim result.is_of(day, births, room)

  children = children_in(day, births, room)
  adults = adults_in(day, room)
  spans = spans_of(children, adults)
  Roster { room, children, adults, spans }
}

fn children_in(day: Day, births: Births, room: Str) -> List<ChildRows> {
  claim are_children(result, day.attendance.keys(), day, births, room)

  var children = List<ChildRows>()
  for done in 0..day.attendance.size {
    invariant are_children(children, day.attendance.keys()[..done], day, births, room)

    stays = day.attendance.value_at(done)
    if has_stay_in(stays, room) {
      birth: read Birth? = births.get(day.attendance.key_at(done))
      children.push(ChildRows { stays, birth, months: sure_age(day, birth) })
    }
  }

  children
}

fn adults_in(day: Day, room: Str) -> List<AdultRows> {
  claim are_adults(result, day.shifts.keys(), day, room)

  var adults = List<AdultRows>()
  for done in 0..day.shifts.size {
    key = day.shifts.key_at(done)
    stays = day.shifts.value_at(done)
    if has_stay_in(stays, room) {
      adults.push(AdultRows { stays, breaks: day.breaks.get(key) else [] })
    }
  }

  adults
}

fn spans_of(children: [ChildRows], adults: [AdultRows]) -> List<Span> {
  claim has_spans(result, children, adults)

  children.flat_map(child => child.stays.map(stay => stay.entry.span))
    + adults.flat_map(adult => adult.stays.map(stay => stay.entry.span))
    + adults.flat_map(adult => adult.breaks.map(pause => pause.span))
}

fn has_stay_in(stays: [Visit], room: Str) -> Bool { stays.any(stay => stay.room.key == room) }

fn sure_age(day: Day, birth: Birth?) -> Months? {
  if birth?.listings() == 1 { usable_age(day.date, birth)?.months } else { none }
}

// `stays` are one person's.
fn may_be_in(stays: [Visit], room: Str, at: Second) -> Bool {
  stays.any(stay => stay.entry.span.has(at) and stay.room.key == room)
}

fn may_be_elsewhere(stays: [Visit], room: Str, at: Second) -> Bool {
  stays.any(stay => stay.entry.span.has(at) and stay.room.key != room)
}

fn is_surely_in(stays: [Visit], room: Str, at: Second) -> Bool {
  stays.any(stay => surely_has(stay.entry, at)) and not may_be_elsewhere(stays, room, at)
}

fn surely_has(entry: Entry, at: Second) -> Bool { entry.is_certain and entry.span.has(at) }

fn AdultRows.may_be_on_duty(self, room: Str, at: Second) -> Bool {
  may_be_in(@stays, room, at) and not @breaks.any(pause => surely_has(pause, at))
}

// Says whether the room is short however its doubts turn out, without trying each combination. At
// best, every adult who may be on duty is, and the only children are those who must be there. But
// a table may be looser for a younger child, so one more child could help by being the youngest.
pub fn Roster.is_surely_short(self, ratios: Ratios, at: Second) -> Bool {
  claim result == @is_short_at_best(ratios, at)

  adults = @adults.count(adult => adult.may_be_on_duty(@room, at))
  sure = @children.filter(child => is_surely_in(child.stays, @room, at))
  unsure = @children.filter(child => {
    may_be_in(child.stays, @room, at) and not is_surely_in(child.stays, @room, at)
  })

  age_limit = sure.filter_map(child => child.months).min()
  prove sure.size == @fewest_children(at) and adults == @most_adults(at)
  prove every child in @children {
    every months: Months {
      @may_be_youngest(child, months, at)
        == (may_be_in(child.stays, @room, at)
          and (child.months else months) == months
          and months <= (age_limit else months))
    }
  }

  prove every child in sure { @children.has(child) and may_be_in(child.stays, @room, at) }
  not sure.is_empty()
    and is_short_with_each(sure, age_limit, sure.size, adults, ratios)
    and is_short_with_each(unsure, age_limit, sure.size + 1, adults, ratios)
}

// Tries each candidate as the youngest child, at each age that they may be up to `age_limit`.
fn is_short_with_each(
  candidates: [ChildRows],
  age_limit: Months?,
  children: Size,
  adults: Size,
  ratios: Ratios,
) -> Bool {
  claim result == every child in candidates {
    every months: Months {
      if (child.months else months) == months and months <= (age_limit else months) {
        children > adults * ratios.band_for(months).children_per_adult
      }
    }
  }

  var ages = candidates.filter_map(child => child.months)
  if candidates.any(child => child.months is none) {
    // A doubtful age may be any, and the first age of each band stands for the rest of it.
    ages.append(ratios.bands.map(band => band.from_months))
    prove every months: Months {
      ages.has(ratios.band_for(months).from_months)
        and ratios.band_for(ratios.band_for(months).from_months) == ratios.band_for(months)
    } by {
      band_begins_at_its_age(ratios, months)
    }
  }

  ages.all(months => {
    (age_limit is some(limit) and months > limit)
      or adults < adults_required(children, ratios.band_for(months).children_per_adult)
  })
}

// Returns the rows that leave something open about the room at that moment, once each.
pub fn Roster.rows_to_check(self, at: Second) -> List<RowLocation> {
  claim if @has_doubt(at) { result.size > 0 }

  @children.flat_map(child => child.rows_to_check(@room, at))
    + @adults.flat_map(adult => adult.rows_to_check(@room, at))
}

fn ChildRows.rows_to_check(self, room: Str, at: Second) -> List<RowLocation> {
  claim if @is_in_doubt(room, at) { result.size > 0 }

  if not may_be_in(@stays, room, at) { return [] }

  var rows =
    stays_to_check(:attendance, @stays, at, @birth is none or may_be_elsewhere(@stays, room, at))
  if @months is none and @birth is some(birth) {
    rows.append(birth.lines.map(line => Location { sheet: :children, line }))
  }

  rows
}

fn AdultRows.rows_to_check(self, room: Str, at: Second) -> List<RowLocation> {
  claim if @is_in_doubt(room, at) { result.size > 0 }

  if not @may_be_on_duty(room, at) { return [] }

  // A break that could cover the moment is doubtful, or they couldn't be on duty.
  stays_to_check(:staff, @stays, at, may_be_elsewhere(@stays, room, at))
    + @breaks
      .filter(pause => pause.span.has(at))
      .map(pause => Location { sheet: :breaks, line: pause.line })
}

// Returns the doubtful stays that could cover the moment, and the trusted ones too if asked.
fn stays_to_check(
  sheet: Sheet,
  stays: [Visit],
  at: Second,
  even_if_trusted: Bool,
) -> List<RowLocation> {
  stays
    .filter(stay => stay.entry.span.has(at) and (even_if_trusted or not stay.entry.is_certain))
    .map(stay => Location { sheet, line: stay.entry.line })
}

// Returns the first time after `from` at which a row begins or ends, or `limit` if that's sooner.
// A doubt can change where the worst case doesn't, so a shortage's own intervals aren't enough.
pub fn Roster.next_change(self, from: Second, limit: Second) -> Second {
  require from < limit
  claim from < result <= limit and @is_steady(from, result)

  next_edge(@spans, from, limit)
}
