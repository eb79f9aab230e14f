// Shows that what a roster confirms is true of every outcome of the rows that it was made from.

part of doubts

spec fn ChildRows.is_of(self, day: Day, births: Births, key: Str) -> Bool {
  @stays == (day.attendance.get(key) else []) and @months == outcomes.known_age(day, births, key)
}

spec fn AdultRows.is_of(self, day: Day, key: Str) -> Bool {
  @stays == (day.shifts.get(key) else []) and @breaks == (day.breaks.get(key) else [])
}

// `children` are just those of `keys` who visited the room, and none counts twice.
spec fn are_children(
  children: [ChildRows],
  keys: [Text],
  day: Day,
  births: Births,
  room: Str,
) -> Bool {
  (every at: Second {
    children.count(child => is_surely_in(child.stays, room, at))
      == keys.count(key => outcomes.must_attend(day, key, room, at))
  })
    and (every child in children {
      any key in keys { child.is_of(day, births, key) }
    })
    and (every key in keys {
      if has_stay_in(day.attendance.get(key) else [], room) {
        any child in children { child.is_of(day, births, key) }
      }
    })
}

spec fn are_adults(adults: [AdultRows], keys: [Text], day: Day, room: Str) -> Bool {
  (every at: Second {
    adults.count(adult => adult.may_be_on_duty(room, at))
      == keys.count(key => outcomes.could_work(day, key, room, at))
  })
    and (every key in keys {
      if has_stay_in(day.shifts.get(key) else [], room) {
        any adult in adults { adult.is_of(day, key) }
      }
    })
}

spec fn has_spans(spans: [Span], children: [ChildRows], adults: [AdultRows]) -> Bool {
  (every child in children {
    every stay in child.stays { spans.has(stay.entry.span) }
  })
    and (every adult in adults {
      every stay in adult.stays { spans.has(stay.entry.span) }
    })
    and (every adult in adults {
      every pause in adult.breaks { spans.has(pause.span) }
    })
}

pub spec fn Roster.is_of(self, day: Day, births: Births, room: Str) -> Bool {
  @room == room
    and are_children(@children, day.attendance.keys(), day, births, room)
    and are_adults(@adults, day.shifts.keys(), day, room)
    and has_spans(@spans, @children, @adults)
}

spec fn Roster.fewest_children(self, at: Second) -> Int {
  @children.count(child => is_surely_in(child.stays, @room, at))
}

spec fn Roster.most_adults(self, at: Second) -> Int {
  @adults.count(adult => adult.may_be_on_duty(@room, at))
}

// The child may be there at that age, and no child who must be there is surely younger.
spec fn Roster.may_be_youngest(self, child: ChildRows, months: Months, at: Second) -> Bool {
  may_be_in(child.stays, @room, at)
    and (child.months else months) == months
    and every other in @children {
      if is_surely_in(other.stays, @room, at) { months <= (other.months else months) }
    }
}

pub spec fn Roster.is_short_at_best(self, ratios: Ratios, at: Second) -> Bool {
  @fewest_children(at) > 0 and every child in @children {
    every months: Months {
      if @may_be_youngest(child, months, at) {
        @fewest_children(at) + Int(not is_surely_in(child.stays, @room, at))
          > @most_adults(at) * ratios.band_for(months).children_per_adult
      }
    }
  }
}

// An outcome has every child who must be there, as well as `head`.
proof fn outcome_has_enough_heads(
  outcome: Outcome,
  head: Head,
  day: Day,
  births: Births,
  room: Str,
  at: Second,
) {
  require outcome.is_possible(day, births, room, at), outcome.heads.has(head)
  claim outcome.heads.size
    >= day.attendance.keys().count(key => outcomes.must_attend(day, key, room, at))
      + Int(not outcomes.must_attend(day, head.child, room, at))

  sure = day.attendance.keys().filter(key => outcomes.must_attend(day, key, room, at))
  names = outcome.heads.map(each => each.child)
  pigeonhole(sure, key => key, names)
}

proof fn outcome_has_few_adults(outcome: Outcome, day: Day, births: Births, room: Str, at: Second) {
  require outcome.is_possible(day, births, room, at)
  claim outcome.adults.size
    <= day.shifts.keys().count(key => outcomes.could_work(day, key, room, at))

  able = day.shifts.keys().filter(key => outcomes.could_work(day, key, room, at))
  pigeonhole(outcome.adults, adult => adult, able)
}

spec fn youngest_of(heads: [Head]) -> Head? {
  claim (result is none) == (heads.size == 0)
  claim if result is some(head) {
    heads.has(head) and every other in heads { head.months <= other.months }
  }

  last = try heads.last()
  earlier = youngest_of(heads[..heads.size - 1]) else last
  if earlier.months <= last.months { earlier } else { last }
}

proof fn no_outcome_beats_the_best(
  roster: Roster,
  outcome: Outcome,
  day: Day,
  births: Births,
  ratios: Ratios,
  room: Str,
  at: Second,
) {
  require roster.is_of(day, births, room), roster.is_short_at_best(ratios, at)
  require outcome.is_possible(day, births, room, at)
  claim outcome.is_short(ratios)

  prove any key in day.attendance.keys() { outcomes.must_attend(day, key, room, at) }
  prove outcome.heads.size > 0

  if youngest_of(outcome.heads) is some(youngest) {
    outcome_has_enough_heads(outcome, youngest, day, births, room, at)
    outcome_has_few_adults(outcome, day, births, room, at)
    prove any child in roster.children { child.is_of(day, births, youngest.child) }
    if roster.children.first_where(each => each.is_of(day, births, youngest.child)) is some(child) {
      prove roster.may_be_youngest(child, youngest.months, at)
      prove is_surely_in(child.stays, room, at)
        == outcomes.must_attend(day, youngest.child, room, at)
      prove outcome.heads.size
        >= roster.fewest_children(at) + Int(not is_surely_in(child.stays, room, at))
      ratio = ratios.band_for(youngest.months).children_per_adult
      prove outcome.heads.size > roster.most_adults(at) * ratio
      prove outcome.heads.size > outcome.adults.size * ratio
    }
  }
}

// No row of anyone on the roster begins or ends strictly between the two times.
pub spec fn Roster.is_steady(self, from: Second, to: Second) -> Bool {
  holds_steady(@spans, from, to)
}

proof fn steady_rows_allow_the_same(
  roster: Roster,
  outcome: Outcome,
  day: Day,
  births: Births,
  room: Str,
  span: Span,
  at: Second,
) {
  require roster.is_of(day, births, room), roster.is_steady(span.from, span.to), span.has(at)
  require outcome.is_possible(day, births, room, at)
  claim outcome.is_possible(day, births, room, span.from)

  prove every each in roster.spans { each.has(at) == each.has(span.from) }
  prove every key in day.attendance.keys() {
    if has_stay_in(day.attendance.get(key) else [], room) {
      every stay in day.attendance.get(key) else [] {
        stay.entry.span.has(at) == stay.entry.span.has(span.from)
      }
    }
  }

  prove every key in day.shifts.keys() {
    if outcomes.could_work(day, key, room, at) { outcomes.could_work(day, key, room, span.from) }
  }
}

// The room was judged short at best, at a time since which no row has begun or ended.
pub spec fn Roster.confirms(self, ratios: Ratios, at: Second) -> Bool {
  any span: Span {
    span.has(at) and @is_steady(span.from, span.to) and @is_short_at_best(ratios, span.from)
  }
}

pub proof fn confirmed_is_always_short(
  roster: Roster,
  day: Day,
  births: Births,
  ratios: Ratios,
  room: Str,
  at: Second,
) {
  require roster.is_of(day, births, room), roster.confirms(ratios, at)
  claim outcomes.is_always_short(day, births, ratios, room, at)

  prove every span: Span {
    every outcome: Outcome {
      if span.has(at)
          and roster.is_steady(span.from, span.to)
          and roster.is_short_at_best(ratios, span.from)
          and outcome.is_possible(day, births, room, at) {
        outcome.is_short(ratios)
      }
    }
  } by {
    steady_rows_allow_the_same(roster, outcome, day, births, room, span, at)
    no_outcome_beats_the_best(roster, outcome, day, births, ratios, room, span.from)
  }
}

// Someone may count differently than the worst case has them.
pub spec fn Roster.has_doubt(self, at: Second) -> Bool {
  (any child in @children { child.is_in_doubt(@room, at) })
    or (any adult in @adults { adult.is_in_doubt(@room, at) })
}

spec fn ChildRows.is_in_doubt(self, room: Str, at: Second) -> Bool {
  may_be_in(@stays, room, at) and (@months is none or not is_surely_in(@stays, room, at))
}

spec fn AdultRows.is_in_doubt(self, room: Str, at: Second) -> Bool {
  @may_be_on_duty(room, at) and not rules.is_on_duty(@stays, @breaks, room, at)
}

// With no doubt, the best case is the worst case.
pub proof fn shortage_without_doubt_is_confirmed(
  roster: Roster,
  day: Day,
  births: Births,
  ratios: Ratios,
  room: Str,
  at: Second,
) {
  require roster.is_of(day, births, room), not roster.has_doubt(at)
  require rules.is_short(day, births, ratios, room, at)
  claim roster.is_short_at_best(ratios, at)

  prove every key in day.attendance.keys() {
    if outcomes.could_attend(day, key, room, at) {
      outcomes.must_attend(day, key, room, at)
        and outcomes.known_age(day, births, key) == rules.assumed_age(day, births, key).0
    }
  }

  prove every key in day.attendance.keys() {
    rules.heads_of(day, births, key, room, at) == Int(outcomes.must_attend(day, key, room, at))
  }

  prove every key in day.shifts.keys() {
    rules.is_working(day, key, room, at) == outcomes.could_work(day, key, room, at)
  }

  prove rules.head_count(day, births, room, at) == roster.fewest_children(at)
  prove rules.duty_count(day, room, at) == roster.most_adults(at)
  prove every key in day.attendance.keys() {
    every child in roster.children {
      every months: Months {
        if rules.is_youngest(day, births, key, room, at)
            and roster.may_be_youngest(child, months, at) {
          months == rules.assumed_age(day, births, key).0
        }
      }
    }
  }
}
