// Replays every room of every day.

import time
import ./contradictions
import ./days { split_into_days }
import ./records { Records }
import ./room { Interval }
import ./sheets { Problem, in_file_order }
import ./spans { Span }
import ./wall_clock { WallClock }

// An unbroken time for which a room was short. It has a new interval wherever the figures changed.
pub data Shortage { date: time.Date, room: Text, span: Span, intervals: List<Interval> }

pub data Audit { dates: List<time.Date>, shortages: List<Shortage>, problems: List<Problem> }

pub fn Audit.of(records: Records, clock: WallClock) -> Audit {
  days = split_into_days(records)
  var shortages = List<Shortage>()
  for day in days {
    for named in day.rooms(records.births) {
      intervals = named.room.replay(records.ratios, clock.day_end(day.date))
      shortages.append(join_intervals(day.date, named.name.shown, intervals))
    }
  }

  problems = in_file_order(records.problems + contradictions.find_all(records, days, clock))
  Audit { dates: days.map(day => day.date), shortages, problems }
}

fn join_intervals(date: time.Date, room: Str, intervals: [Interval]) -> List<Shortage> {
  var shortages = List<Shortage>()
  for interval in intervals {
    if edit shortages.last() is some(last) and last.span.to == interval.span.from {
      last.span.to = interval.span.to
      last.intervals.push(interval)
    } else {
      shortages.push(Shortage { date, room, span: interval.span, intervals: [interval] })
    }
  }

  shortages
}
