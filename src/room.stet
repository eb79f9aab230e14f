// One room on one day: who is there at each moment, and whether the adults are enough.

import ./ages { Age, Listings, Months }
import ./ratios { ChildrenPerAdult, Ratios, adults_required }
import ./spans { Second, Span, covers, holds_steady, next_edge }

// `age` is none if the records don't give it. Such a child counts as a newborn.
pub data Child { name: Text, age: Age?, stays: List<Span>, listings: Listings = 1 }

pub data Adult {
  name: Text,
  shifts: List<Span>,
  breaks: List<Span> = [],
  elsewhere: List<Span> = [],  // When the records also put them in another room.
}

pub data Room { children: List<Child>, adults: List<Adult> }

// The figures for a moment at which a room has too few adults.
pub data Shortfall {
  children: Size,
  youngest: Text,
  youngest_age: Age?,
  children_per_adult: ChildrenPerAdult,
  required: Int,
  on_duty: List<Text>,
}

fn Child.days_old(self) -> Size { @age?.days else 0 }

fn Child.months_old(self) -> Months { @age?.months else 0 }

fn Child.is_present(self, at: Second) -> Bool {
  claim result == any stay in @stays { stay.from <= at and at < stay.to }

  covers(@stays, at)
}

// Stays that overlap are one child's, unless there may be other children of that name.
pub fn Child.heads(self, at: Second) -> Size {
  claim (result > 0) == @is_present(at)

  // Nobody counts twice.
  claim result <= @listings

  min(@listings, @stays.count(stay => stay.has(at)))
}

pub fn Adult.is_on_duty(self, at: Second) -> Bool {
  claim result
    == ((any shift in @shifts { shift.from <= at and at < shift.to })
      and (every away in @breaks { at < away.from or away.to <= at })
      and (every away in @elsewhere { at < away.from or away.to <= at }))

  covers(@shifts, at) and not covers(@breaks, at) and not covers(@elsewhere, at)
}

// The spec's rules, as the claims use them.

pub spec fn Room.head_count(self, at: Second) -> Int { @children.sum(child => child.heads(at)) }

pub spec fn Room.duty_count(self, at: Second) -> Int {
  @adults.count(adult => adult.is_on_duty(at))
}

pub spec fn Room.is_youngest(self, child: Child, at: Second) -> Bool {
  child.is_present(at) and every other in @children {
    if other.is_present(at) {
      (child.months_old(), child.days_old()) <= (other.months_old(), other.days_old())
    }
  }
}

// There are more children than the adults on duty may supervise at this child's ratio.
spec fn Room.is_over_ratio(self, ratios: Ratios, child: Child, at: Second) -> Bool {
  @head_count(at) > @duty_count(at) * ratios.band_for(child.months_old()).children_per_adult
}

pub spec fn Room.is_short(self, ratios: Ratios, at: Second) -> Bool {
  any child in @children {
    @is_youngest(child, at) and @is_over_ratio(ratios, child, at)
  }
}

pub spec fn Room.has_figures(self, ratios: Ratios, at: Second, figures: Shortfall) -> Bool {
  figures.children == @head_count(at)
    and figures.on_duty == @adults.filter(adult => adult.is_on_duty(at)).map(adult => adult.name)
    and figures.on_duty.size == @duty_count(at)
    and figures.required * figures.children_per_adult >= figures.children
    and (figures.required - 1) * figures.children_per_adult < figures.children
    and any child in @children {
      @is_youngest(child, at)
        and figures.youngest == child.name
        and figures.youngest_age == child.age
        and figures.children_per_adult == ratios.band_for(child.months_old()).children_per_adult
    }
}

spec fn loosens_with_age(ratios: Ratios) -> Bool {
  every young in ratios.bands {
    every older in ratios.bands {
      if young.from_months <= older.from_months {
        young.children_per_adult <= older.children_per_adult
      }
    }
  }
}

// Returns none if the room has enough adults at that moment.
pub fn Room.shortfall_at(self, ratios: Ratios, at: Second) -> Shortfall? {
  claim (result is not none) == @is_short(ratios, at)
  claim if result is some(figures) { @has_figures(ratios, at, figures) }

  // Children who are alone never pass, whatever the table says.
  claim if result is none and @head_count(at) > 0 { @duty_count(at) > 0 }

  // In a room that passes, no child has less care than their own age calls for.
  claim if result is none and loosens_with_age(ratios) {
    every child in @children {
      not (child.is_present(at) and @is_over_ratio(ratios, child, at))
    }
  }

  present = @children.filter(child => child.is_present(at))
  youngest = try present.min_by(child => (child.months_old(), child.days_old()))
  children_per_adult = ratios.band_for(youngest.months_old()).children_per_adult

  // A name that's listed once is one child, so it's quicker not to go through its stays again.
  children = present.sum(child => if child.listings == 1 { 1 } else { child.heads(at) })
  required = adults_required(children, children_per_adult)
  on_duty = @adults.filter(adult => adult.is_on_duty(at)).map(adult => adult.name)
  prove children == @head_count(at)
  prove on_duty.size == @duty_count(at)
  prove @is_youngest(youngest, at)
  prove every child in @children {
    if @is_youngest(child, at) { child.months_old() == youngest.months_old() }
  }

  prove (on_duty.size < required) == @is_over_ratio(ratios, youngest, at)
  if on_duty.size >= required { return none }

  Shortfall {
    children,
    youngest: youngest.name,
    youngest_age: youngest.age,
    children_per_adult,
    required,
    on_duty,
  }
}

// Nobody comes or goes strictly between the two times.
spec fn Room.is_steady(self, from: Second, to: Second) -> Bool {
  (every child in @children { holds_steady(child.stays, from, to) })
    and every adult in @adults { adult.is_steady(from, to) }
}

spec fn Adult.is_steady(self, from: Second, to: Second) -> Bool {
  holds_steady(@shifts, from, to)
    and holds_steady(@breaks, from, to)
    and holds_steady(@elsewhere, from, to)
}

fn Room.next_change(self, from: Second, limit: Second) -> Second {
  require from < limit
  claim from < result <= limit and @is_steady(from, result)

  var next = limit
  for child in @children { next = next_edge(child.stays, from, next) }

  for adult in @adults {
    next = next_edge(adult.shifts, from, next)
    next = next_edge(adult.breaks, from, next)
    next = next_edge(adult.elsewhere, from, next)
  }

  next
}

// This is why it's enough to judge a room at its recorded times.
proof fn steady_room_is_judged_alike(
  room: Room,
  ratios: Ratios,
  from: Second,
  to: Second,
  at: Second,
) {
  require room.is_steady(from, to), from <= at < to
  claim room.is_short(ratios, at) == room.is_short(ratios, from)
  claim every figures: Shortfall {
    room.has_figures(ratios, at, figures) == room.has_figures(ratios, from, figures)
  }

  sum_same(room.children, child => child.heads(at), child => child.heads(from))
  filter_same(room.adults, adult => adult.is_on_duty(at), adult => adult.is_on_duty(from))
}

// A stretch of time for which a room was short, with the same figures throughout.
pub data Interval { span: Span, shortfall: Shortfall }

pub spec fn is_reported(intervals: [Interval], at: Second) -> Bool {
  any interval in intervals { interval.span.has(at) }
}

// Returns the understaffed intervals of a day that ends at `day_end`, in order. It steps from each
// recorded time to the next, and judges the room once all that happened at that time is done.
pub fn Room.replay(self, ratios: Ratios, day_end: Second) -> List<Interval> {
  claim every at in 0..day_end { is_reported(result, at) == @is_short(ratios, at) }
  claim every interval in result {
    every at in interval.span.from..interval.span.to {
      @has_figures(ratios, at, interval.shortfall)
    }
  }

  // No interval is a mere instant, and no time is reported twice.
  claim every interval in result { interval.span.from < interval.span.to <= day_end }
  claim every index in 1..result.size { result[index - 1].span.to <= result[index].span.from }

  var intervals = List<Interval>(), from: Second = 0
  while from < day_end {
    // The report is right for the part of the day that's been replayed.
    invariant every at in 0..from { is_reported(intervals, at) == @is_short(ratios, at) }
    invariant every interval in intervals { interval.span.from < interval.span.to <= from }

    to = @next_change(from, day_end)
    prove every at in from..to { @is_short(ratios, at) == @is_short(ratios, from) } by {
      steady_room_is_judged_alike(self, ratios, from, to, at)
    }

    if @shortfall_at(ratios, from) is some(shortfall) {
      prove every at in from..to { @has_figures(ratios, at, shortfall) } by {
        steady_room_is_judged_alike(self, ratios, from, to, at)
      }

      add_interval(edit intervals, Span { from, to }, shortfall)
    }

    from = to
  }

  intervals
}

// Extends the last interval if the new one only continues it.
inline fn add_interval(edit intervals: List<Interval>, span: Span, shortfall: Shortfall) {
  if edit intervals.last() is some(last)
      and last.span.to == span.from
      and last.shortfall == shortfall {
    last.span.to = span.to
  } else {
    intervals.push(Interval { span, shortfall })
  }
}
