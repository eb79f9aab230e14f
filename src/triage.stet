// Cuts each shortage into stretches that are confirmed, and stretches that are in doubt.

import ./audit { Shortage }
import ./days { split_into_days }
import ./doubts { Roster }
import ./ratios { Ratios }
import ./records { Records }
import ./sheets { RowId }
import ./spans { Span }

// `to_check` has the number of the stretch's seconds for which each row is to be checked.
pub data Stretch { span: Span, is_confirmed: Bool, to_check: Map<RowId, Int> = Map() }

pub data Triaged { shortage: Shortage, stretches: List<Stretch> }

// `shortages` are from the audit of these records.
pub fn triage(shortages: [Shortage], records: Records) -> List<Triaged> {
  days = split_into_days(records)
  var triaged = List<Triaged>()
  for shortage in shortages {
    day = days.first_where(each => each.date == shortage.date)
      else panic("a shortage's date has rows")
    roster = Roster.of(day, records.births, shortage.room.key)
    triaged.push(Triaged { shortage, stretches: cut(shortage.span, roster, records.ratios) })
  }

  triaged
}

fn cut(span: Span, roster: Roster, ratios: Ratios) -> List<Stretch> {
  var stretches = List<Stretch>(), from = span.from
  while from < span.to {
    stretch = first_stretch(Span { from, to: span.to }, roster, ratios)
    from = stretch.span.to
    stretches.push(stretch)
  }

  stretches
}

// Steps from each recorded time to the next, for as long as the verdict stays the same.
fn first_stretch(span: Span, roster: Roster, ratios: Ratios) -> Stretch {
  is_confirmed = roster.is_surely_short(ratios, span.from)
  var to_check = Map<RowId, Int>(), to = span.from
  while to < span.to and roster.is_surely_short(ratios, to) == is_confirmed {
    next = roster.next_change(to, span.to)
    for row in roster.rows_to_check(to) { to_check.get_or_insert(row, 0) += next - to }
    to = next
  }

  Stretch { span: Span { from: span.from, to }, is_confirmed, to_check }
}
