// The ways that the doubts about a room could turn out at one moment, stated straight from a day's
// rows. Only claims use them. `room`, `child` and `adult` are the keys of names.

import ./ages { Births, Months }
import ./days { Day }
import ./ratios { Ratios }
import ./records { Visit }
import ./rules
import ./spans { Second }

// Several children may have one name, and each has an age of their own.
pub spec data Head { child: Text, months: Months }

// Who was really in the room, and really on duty.
pub spec data Outcome { heads: List<Head>, adults: List<Text> }

spec fn could_be_in(stays: [Visit], room: Str, at: Second) -> Bool {
  any stay in stays { stay.room.key == room and stay.entry.span.has(at) }
}

pub spec fn could_attend(day: Day, child: Str, room: Str, at: Second) -> Bool {
  could_be_in(day.attendance.get(child) else [], room, at)
}

pub spec fn must_attend(day: Day, child: Str, room: Str, at: Second) -> Bool {
  stays = day.attendance.get(child) else []
  (any stay in stays { stay.entry.is_certain and stay.entry.span.has(at) })
    and (every stay in stays { stay.room.key == room or not stay.entry.span.has(at) })
}

pub spec fn could_work(day: Day, adult: Str, room: Str, at: Second) -> Bool {
  could_be_in(day.shifts.get(adult) else [], room, at)
    and every pause in day.breaks.get(adult) else [] {
      not (pause.is_certain and pause.span.has(at))
    }
}

// An age is known if the name is listed just once, with a birth date that isn't after the day.
pub spec fn known_age(day: Day, births: Births, child: Str) -> Months? {
  if births.get(child) is some(birth) and birth.lines.size == 1 {
    rules.usable_age(day.date, birth)?.months
  } else {
    none
  }
}

pub spec fn Outcome.is_possible(self, day: Day, births: Births, room: Str, at: Second) -> Bool {
  (every head in @heads {
    could_attend(day, head.child, room, at)
      and (known_age(day, births, head.child) else head.months) == head.months
  })
    and (every child in day.attendance.keys() {
      not must_attend(day, child, room, at) or any head in @heads { head.child == child }
    })
    and @adults.all_distinct(adult => adult)
    and every adult in @adults { could_work(day, adult, room, at) }
}

// There are more children than the adults on duty may supervise at the youngest child's ratio.
pub spec fn Outcome.is_short(self, ratios: Ratios) -> Bool {
  any head in @heads {
    (every other in @heads { head.months <= other.months })
      and @heads.size > @adults.size * ratios.band_for(head.months).children_per_adult
  }
}

pub spec fn is_always_short(
  day: Day,
  births: Births,
  ratios: Ratios,
  room: Str,
  at: Second,
) -> Bool {
  every outcome: Outcome {
    if outcome.is_possible(day, births, room, at) { outcome.is_short(ratios) }
  }
}
