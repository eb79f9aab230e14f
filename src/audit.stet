// Replays every room of every day.

part harms

import time
import ./contradictions
import ./days { Day, NamedRoom, room_is_judged_by_its_rows, split_into_days }
import ./names { Name }
import ./one_room { is_left_out, problems_to_list }
import ./problems { Problem, in_file_order }
import ./records { Entry, Records, Visit }
import ./room { Interval, is_reported }
import ./rules
import ./spans { Second, Span }
import ./wall_clock { WallClock }

// An unbroken time for which a room was short. It has a new interval wherever the figures changed.
pub data Shortage { date: time.Date, room: Name, span: Span, intervals: List<Interval> }

// Its intervals follow one another from its start to its end.
spec fn Shortage.is_filled(self) -> Bool {
  @intervals.size > 0
    and @intervals[0].span.from == @span.from
    and @intervals[@intervals.size - 1].span.to == @span.to
    and every index in 1..@intervals.size {
      @intervals[index - 1].span.to == @intervals[index].span.from
    }
}

// `left_out` is the number of problems that bear only on other rooms.
pub data OneRoom { room: Name, left_out: Size }

// `only` is none if the audit is for the whole center.
pub data Audit {
  dates: List<time.Date>,
  shortages: List<Shortage>,
  problems: List<Problem>,
  only: OneRoom? = none,
}

spec fn is_listed(shortages: [Shortage], date: time.Date, room: Str, at: Second) -> Bool {
  any shortage in shortages {
    shortage.date == date and shortage.room.key == room and shortage.span.has(at)
  }
}

// From the day's first second to its last, a room is listed just when its rows make it short.
spec fn lists_day(shortages: [Shortage], day: Day, records: Records, day_end: Second) -> Bool {
  every room: Text { lists_room(shortages, day, records, room, day_end) }
}

spec fn lists_room(
  shortages: [Shortage],
  day: Day,
  records: Records,
  room: Str,
  day_end: Second,
) -> Bool {
  every at in 0..day_end {
    is_listed(shortages, day.date, room, at)
      == rules.is_short(day, records.births, records.ratios, room, at)
  }
}

// It lasts some time within this day, and its figures are those of the rows throughout.
spec fn Shortage.is_true_of(self, day: Day, records: Records, day_end: Second) -> Bool {
  @date == day.date
    and @span.from < @span.to <= day_end
    and @is_filled()
    and every interval in @intervals {
      every at in interval.span.from..interval.span.to {
        rules.has_figures(day, records.births, records.ratios, @room.key, at, interval.shortfall)
      }
    }
}

pub fn Audit.of(records: Records, clock: WallClock) -> Audit {
  claim every day in split_into_days(records) {
    lists_day(result.shortages, day, records, clock.day_end(day.date))
  }

  claim every shortage in result.shortages {
    any day in split_into_days(records) {
      shortage.is_true_of(day, records, clock.day_end(day.date))
    }
  }

  // No flag is dropped.
  claim every problem in records.problems { result.problems.has(problem) }

  // A break outside its adult's working day changes no figure, so only its flag stops an all-clear.
  claim every day in split_into_days(records) { rules.flags_stray_breaks(result.problems, day) }

  // A child whose room is misspelled isn't counted in the real room, which may then seem to have
  // enough adults. Only the flag on the misspelled name stops an all-clear for that room.
  claim rules.flags_rooms_not_in_staff_file(result.problems, records)

  days = split_into_days(records)
  prove every later in 0..days.size {
    every index in 0..later { days[index].date < days[later].date }
  }

  var shortages = List<Shortage>()
  for done, day in days {
    invariant every each in days[..done] {
      lists_day(shortages, each, records, clock.day_end(each.date))
    }

    invariant every shortage in shortages {
      any each in days[..done] { shortage.is_true_of(each, records, clock.day_end(each.date)) }
    }

    prove every shortage in shortages { shortage.date != day.date }
    shortages.append(shortages_on(day, records, clock.day_end(day.date)))
  }

  problems = in_file_order(records.problems + contradictions.find_all(records, days, clock))
  Audit { dates: days.map(day => day.date), shortages, problems }
}

// Cuts one room's part out of the whole center's audit of these records. The other rooms' rows
// can't be dropped before the audit, since they say where else this room's adults were.
pub fn Audit.for_room(take self, room: Name, records: Records) -> Audit {
  // No other room's shortage is kept, and none of this room's is lost or changed.
  claim result.shortages == @shortages.filter(shortage => shortage.room.key == room.key)

  // Just the problems with no bearing on this room are left out, and each of those is counted.
  claim result.problems == @problems.filter(problem => not is_left_out(problem, records, room.key))
  claim result.only is some(only)
    and only.room == room
    and only.left_out + result.problems.size == @problems.size

  shortages = @shortages.filter(shortage => shortage.room.key == room.key)
  problems = problems_to_list(@problems, records, room.key)
  only = OneRoom { room, left_out: @problems.size - problems.size }
  Audit { dates: @dates, shortages, problems, only }
}

fn shortages_on(day: Day, records: Records, day_end: Second) -> List<Shortage> {
  claim lists_day(result, day, records, day_end)
  claim every shortage in result { shortage.is_true_of(day, records, day_end) }

  rooms = day.rooms(records.births)
  var shortages = List<Shortage>()
  for done, named in rooms {
    invariant every each in rooms[..done] {
      lists_room(shortages, day, records, each.name.key, day_end)
    }

    invariant every shortage in shortages {
      shortage.is_true_of(day, records, day_end)
        and any each in rooms[..done] { each.name == shortage.room }
    }

    shortages.append(shortages_in(named, day, records, day_end))
  }

  shortages
}

fn shortages_in(named: NamedRoom, day: Day, records: Records, day_end: Second) -> List<Shortage> {
  proved require day.is_set_out_in(named.room, named.name.key, records.births)
  claim lists_room(result, day, records, named.name.key, day_end)
  claim every shortage in result {
    shortage.room == named.name and shortage.is_true_of(day, records, day_end)
  }

  intervals = named.room.replay(records.ratios, day_end)
  prove every at in 0..day_end {
    is_reported(intervals, at)
      == rules.is_short(day, records.births, records.ratios, named.name.key, at)
  } by {
    room_is_judged_by_its_rows(day, records.births, records.ratios, named, at)
  }

  prove every interval in intervals {
    every at in interval.span.from..interval.span.to {
      rules.has_figures(day, records.births, records.ratios, named.name.key, at, interval.shortfall)
    }
  } by {
    room_is_judged_by_its_rows(day, records.births, records.ratios, named, at)
  }

  join_intervals(day.date, named.name, intervals)
}

fn join_intervals(date: time.Date, room: Name, intervals: [Interval]) -> List<Shortage> {
  proved require every interval in intervals { interval.span.from < interval.span.to }
  proved require every index in 1..intervals.size {
    intervals[index - 1].span.to <= intervals[index].span.from
  }

  // Joining adds no second, and loses none.
  claim every at: Second { is_covered(result, at) == is_reported(intervals, at) }
  claim every shortage in result {
    shortage.date == date
      and shortage.room == room
      and shortage.is_filled()
      and shortage.span.from < shortage.span.to
      and every interval in shortage.intervals { intervals.has(interval) }
  }

  // An unbroken shortage is never shown as two.
  claim every index in 1..result.size { result[index - 1].span.to < result[index].span.from }

  var shortages = List<Shortage>()
  for done, interval in intervals {
    invariant every at: Second {
      is_covered(shortages, at) == is_reported(intervals[..done], at)
    }

    invariant every shortage in shortages {
      shortage.date == date
        and shortage.room == room
        and shortage.is_filled()
        and shortage.span.from < shortage.span.to
        and every each in shortage.intervals { intervals.has(each) }
    }

    invariant if shortages.last() is some(last) {
      done > 0 and last.span.to == intervals[done - 1].span.to
    }

    if edit shortages.last() is some(last) and last.span.to == interval.span.from {
      last.span.to = interval.span.to
      last.intervals.push(interval)
    } else {
      shortages.push(Shortage { date, room, span: interval.span, intervals: [interval] })
    }
  }

  shortages
}

spec fn is_covered(shortages: [Shortage], at: Second) -> Bool {
  any shortage in shortages { shortage.span.has(at) }
}
