// The spec's rules, stated straight from a day's rows. Only claims use them. `room` and `person`
// are the keys of names.

import time
import ./ratios { Age, age_on }
import ./records { Birth, Entry, Visit }
import ./spans { Second }

// A row includes its first time and leaves out its second, so a handoff has no gap and no overlap.
spec fn includes(entry: Entry, at: Second) -> Bool { entry.span.from <= at and at < entry.span.to }

// `visits` are those of one name, which counts once for each child who may have it.
pub spec fn heads(visits: [Visit], birth: Birth?, room: Str, at: Second) -> Int {
  rows = visits.count(visit => visit.room.key == room and includes(visit.entry, at))
  min(rows, birth?.listings else 1)
}

pub spec fn age(date: time.Date, birth: Birth?) -> Age? {
  if birth?.born is some(born) { age_on(date, born) } else { none }
}

// The break takes some time, and comes before all of its adult's shifts, or after them all.
pub spec fn is_outside_work(pause: Entry, shifts: [Visit]) -> Bool {
  pause.span.from < pause.span.to
    and ((every shift in shifts { pause.span.to <= shift.entry.span.from })
      or (every shift in shifts { shift.entry.span.to <= pause.span.from }))
}

// `shifts` and `breaks` are one adult's.
pub spec fn is_on_duty(shifts: [Visit], breaks: [Entry], room: Str, at: Second) -> Bool {
  (any shift in shifts { includes(shift.entry, at) and shift.entry.is_certain })
    and (every shift in shifts { not includes(shift.entry, at) or shift.room.key == room })
    and (every pause in breaks {
      not includes(pause, at) and not is_outside_work(pause, shifts)
    })
}
