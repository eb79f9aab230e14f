// Replays every room of every day.

import time
import ./contradictions
import ./days { split_into_days }
import ./records { Name, Records }
import ./room { Interval, is_reported }
import ./sheets { Problem, in_file_order }
import ./spans { Second, Span }
import ./wall_clock { WallClock }

// An unbroken time for which a room was short. It has a new interval wherever the figures changed.
pub data Shortage { date: time.Date, room: Name, span: Span, intervals: List<Interval> }

// Its intervals follow one another from its start to its end.
spec fn Shortage.is_filled(self) -> Bool {
  @intervals.size > 0
    and @intervals[0].span.from == @span.from
    and @intervals[@intervals.size - 1].span.to == @span.to
    and every index in 1..@intervals.size {
      @intervals[index - 1].span.to == @intervals[index].span.from
    }
}

pub data Audit { dates: List<time.Date>, shortages: List<Shortage>, problems: List<Problem> }

pub fn Audit.of(records: Records, clock: WallClock) -> Audit {
  days = split_into_days(records)
  var shortages = List<Shortage>()
  for day in days {
    for named in day.rooms(records.births) {
      intervals = named.room.replay(records.ratios, clock.day_end(day.date))
      shortages.append(join_intervals(day.date, named.name, intervals))
    }
  }

  problems = in_file_order(records.problems + contradictions.find_all(records, days, clock))
  Audit { dates: days.map(day => day.date), shortages, problems }
}

fn join_intervals(date: time.Date, room: Name, intervals: [Interval]) -> List<Shortage> {
  proved require every interval in intervals { interval.span.from < interval.span.to }
  proved require every index in 1..intervals.size {
    intervals[index - 1].span.to <= intervals[index].span.from
  }

  // Joining adds no second, and loses none.
  claim every at: Second { is_covered(result, at) == is_reported(intervals, at) }
  claim every shortage in result {
    shortage.date == date
      and shortage.room == room
      and shortage.is_filled()
      and every interval in shortage.intervals { intervals.has(interval) }
  }

  // An unbroken shortage is never shown as two.
  claim every index in 1..result.size { result[index - 1].span.to < result[index].span.from }

  var shortages = List<Shortage>()
  for done, interval in intervals {
    invariant every at: Second {
      is_covered(shortages, at) == is_reported(intervals[..done], at)
    }

    invariant every shortage in shortages {
      shortage.date == date
        and shortage.room == room
        and shortage.is_filled()
        and shortage.span.from < shortage.span.to
        and every each in shortage.intervals { intervals.has(each) }
    }

    invariant every index in 1..shortages.size {
      shortages[index - 1].span.to < shortages[index].span.from
    }

    invariant if shortages.last() is some(last) {
      done > 0 and last.span.to == intervals[done - 1].span.to
    }

    if edit shortages.last() is some(last) and last.span.to == interval.span.from {
      last.span.to = interval.span.to
      last.intervals.push(interval)
    } else {
      shortages.push(Shortage { date, room, span: interval.span, intervals: [interval] })
    }
  }

  shortages
}

spec fn is_covered(shortages: [Shortage], at: Second) -> Bool {
  any shortage in shortages { shortage.span.has(at) }
}
