// Cuts each shortage into stretches that are confirmed, and stretches that are in doubt.

import ./audit { Audit, Shortage }
import ./days { Day, split_into_days }
import ./doubts { Roster, confirmed_is_always_short, shortage_without_doubt_is_confirmed }
import ./outcomes
import ./problems { RowLocation }
import ./ratios { Ratios }
import ./records { Records }
import ./rules
import ./spans { Second, Span }
import ./wall_clock { WallClock }

// `to_check` has the number of the stretch's seconds for which each row is to be checked.
pub data Stretch { span: Span, is_confirmed: Bool, to_check: Map<RowLocation, Int> = Map() }

pub data Triaged { shortage: Shortage, stretches: List<Stretch> }

// Each second of the span is in exactly one stretch, no other second is in any, and none is empty.
spec fn fill(stretches: [Stretch], span: Span) -> Bool {
  (every at: Second {
    stretches.count(stretch => stretch.span.has(at)) == Int(span.has(at))
  }) and every stretch in stretches { span.from <= stretch.span.from < stretch.span.to <= span.to }
}

// If it's confirmed, the room is short throughout it, however the doubts turn out.
spec fn Stretch.is_sound(self, day: Day, records: Records, room: Str) -> Bool {
  every at in @span.from..@span.to {
    if @is_confirmed {
      outcomes.is_always_short(day, records.births, records.ratios, room, at)
    }
  }
}

// If it's in doubt, it names a row. Audit.of claims that the rows make each of its shortages short.
spec fn Stretch.is_explained(self, day: Day, records: Records, room: Str) -> Bool {
  @is_confirmed
    or @to_check.size > 0
    or not rules.is_short(day, records.births, records.ratios, room, @span.from)
}

spec fn Triaged.is_true_of(self, day: Day, records: Records) -> Bool {
  @shortage.date == day.date and fill(@stretches, @shortage.span) and every stretch in @stretches {
    stretch.is_sound(day, records, @shortage.room.key)
      and stretch.is_explained(day, records, @shortage.room.key)
  }
}

// `shortages` are from the audit of these records.
pub fn triage(shortages: [Shortage], records: Records) -> List<Triaged> {
  claim result.map(each => each.shortage) == shortages
  claim every each in result {
    any day in split_into_days(records) { each.is_true_of(day, records) }
  }

  days = split_into_days(records)
  var triaged = List<Triaged>()
  for shortage in shortages {
    day = days.first_where(each => each.date == shortage.date)
      else panic("a shortage's date has rows")
    triaged.push(Triaged.of(shortage, day, records))
  }

  triaged
}

fn Triaged.of(shortage: Shortage, day: Day, records: Records) -> Triaged {
  require shortage.date == day.date
  claim result.shortage == shortage and result.is_true_of(day, records)

  room = shortage.room.key
  roster = Roster.of(day, records.births, room)
  var stretches = List<Stretch>(), from = shortage.span.from
  while from < shortage.span.to {
    invariant fill(stretches, Span { from: shortage.span.from, to: from })

    stretch = first_stretch(Span { from, to: shortage.span.to }, roster, records.ratios)
    prove every at in stretch.span.from..stretch.span.to {
      if stretch.is_confirmed {
        outcomes.is_always_short(day, records.births, records.ratios, room, at)
      }
    } by {
      confirmed_is_always_short(roster, day, records.births, records.ratios, room, at)
    }

    prove if not roster.has_doubt(from)
        and rules.is_short(day, records.births, records.ratios, room, from) {
      stretch.is_confirmed
    } by {
      shortage_without_doubt_is_confirmed(roster, day, records.births, records.ratios, room, from)
    }

    from = stretch.span.to
    stretches.push(stretch)
  }

  Triaged { shortage, stretches }
}

// Steps from each recorded time to the next, for as long as the verdict stays the same.
fn first_stretch(span: Span, roster: Roster, ratios: Ratios) -> Stretch {
  require span.from < span.to
  claim span.from == result.span.from and span.from < result.span.to <= span.to
  claim result.is_confirmed == roster.is_short_at_best(ratios, span.from)
  claim if roster.has_doubt(span.from) { result.to_check.size > 0 }
  claim every at in span.from..result.span.to {
    if result.is_confirmed { roster.confirms(ratios, at) }
  }

  is_confirmed = roster.is_surely_short(ratios, span.from)
  var to_check = Map<RowLocation, Int>(), to = span.from
  while to < span.to and roster.is_surely_short(ratios, to) == is_confirmed {
    invariant if span.from < to and roster.has_doubt(span.from) { to_check.size > 0 }

    step = Span { from: to, to: roster.next_change(to, span.to) }
    for row in roster.rows_to_check(to) { to_check.get_or_insert(row, 0) += step.to - step.from }
    to = step.to
  }

  Stretch { span: Span { from: span.from, to }, is_confirmed, to_check }
}

pub proof fn stretch_in_doubt_names_a_row(records: Records, clock: WallClock) {
  claim if split_into_days(records) returns _
      and Audit.of(records, clock) returns audit
      and triage(audit.shortages, records) returns triaged {
    every each in triaged {
      every stretch in each.stretches { stretch.is_confirmed or stretch.to_check.size > 0 }
    }
  }

  if split_into_days(records) returns days and Audit.of(records, clock) returns audit {
    prove every shortage in audit.shortages {
      every day in days {
        every at in shortage.span.from..shortage.span.to {
          if day.date == shortage.date {
            rules.is_short(day, records.births, records.ratios, shortage.room.key, at)
          }
        }
      }
    }
  }
}
