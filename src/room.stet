// One room on one day: who is there at each moment, and whether the adults are enough.

import ./ratios { Age, ChildrenPerAdult, Months, Ratios, adults_required }
import ./spans { Second, Span, covers }

// `age` is none if the records don't give it. Such a child counts as a newborn.
pub data Child { name: Text, age: Age?, stays: List<Span> }

pub data Adult {
  name: Text,
  shifts: List<Span>,
  breaks: List<Span> = [],
  elsewhere: List<Span> = [],  // When the records also put them in another room.
}

pub data Room { children: List<Child>, adults: List<Adult> }

// The figures for a moment at which a room has too few adults.
pub data Shortfall {
  children: Size,
  youngest: Text,
  youngest_age: Age?,
  children_per_adult: ChildrenPerAdult,
  required: Int,
  on_duty: List<Text>,
}

fn Child.days_old(self) -> Size { @age?.days else 0 }

fn Child.months_old(self) -> Months { @age?.months else 0 }

fn Child.is_present(self, at: Second) -> Bool {
  claim result == any stay in @stays { stay.from <= at and at < stay.to }

  covers(@stays, at)
}

fn Adult.is_on_duty(self, at: Second) -> Bool {
  claim result
    == ((any shift in @shifts { shift.from <= at and at < shift.to })
      and (every away in @breaks { at < away.from or away.to <= at })
      and (every away in @elsewhere { at < away.from or away.to <= at }))

  covers(@shifts, at) and not covers(@breaks, at) and not covers(@elsewhere, at)
}

// The spec's rules, as the claims use them.

spec fn Room.head_count(self, at: Second) -> Int { @children.count(child => child.is_present(at)) }

spec fn Room.duty_count(self, at: Second) -> Int { @adults.count(adult => adult.is_on_duty(at)) }

spec fn Room.is_youngest(self, child: Child, at: Second) -> Bool {
  child.is_present(at) and every other in @children {
    if other.is_present(at) {
      (child.months_old(), child.days_old()) <= (other.months_old(), other.days_old())
    }
  }
}

// There are more children than the adults on duty may supervise at this child's ratio.
spec fn Room.is_over_ratio(self, ratios: Ratios, child: Child, at: Second) -> Bool {
  @head_count(at) > @duty_count(at) * ratios.band_for(child.months_old()).children_per_adult
}

pub spec fn Room.is_short(self, ratios: Ratios, at: Second) -> Bool {
  any child in @children {
    @is_youngest(child, at) and @is_over_ratio(ratios, child, at)
  }
}

pub spec fn Room.has_figures(self, ratios: Ratios, at: Second, figures: Shortfall) -> Bool {
  figures.children == @head_count(at)
    and figures.on_duty == @adults.filter(adult => adult.is_on_duty(at)).map(adult => adult.name)
    and figures.required * figures.children_per_adult >= figures.children
    and (figures.required - 1) * figures.children_per_adult < figures.children
    and any child in @children {
      @is_youngest(child, at)
        and figures.youngest == child.name
        and figures.youngest_age == child.age
        and figures.children_per_adult == ratios.band_for(child.months_old()).children_per_adult
    }
}

spec fn loosens_with_age(ratios: Ratios) -> Bool {
  every young in ratios.bands {
    every older in ratios.bands {
      if young.from_months <= older.from_months {
        young.children_per_adult <= older.children_per_adult
      }
    }
  }
}

// Returns none if the room has enough adults at that moment.
pub fn Room.shortfall_at(self, ratios: Ratios, at: Second) -> Shortfall? {
  claim (result is not none) == @is_short(ratios, at)
  claim if result is some(figures) { @has_figures(ratios, at, figures) }

  // Children who are alone never pass, whatever the table says.
  claim if result is none and @head_count(at) > 0 { @duty_count(at) > 0 }

  // In a room that passes, no child has less care than their own age calls for.
  claim if result is none and loosens_with_age(ratios) {
    every child in @children {
      not (child.is_present(at) and @is_over_ratio(ratios, child, at))
    }
  }

  present = @children.filter(child => child.is_present(at))
  youngest = try present.min_by(child => (child.months_old(), child.days_old()))
  children_per_adult = ratios.band_for(youngest.months_old()).children_per_adult
  required = adults_required(present.size, children_per_adult)
  on_duty = @adults.filter(adult => adult.is_on_duty(at)).map(adult => adult.name)
  prove present.size == @head_count(at)
  prove on_duty.size == @duty_count(at)
  prove @is_youngest(youngest, at)
  prove every child in @children {
    if @is_youngest(child, at) { child.months_old() == youngest.months_old() }
  }
  prove (on_duty.size < required) == @is_over_ratio(ratios, youngest, at)
  if on_duty.size >= required { return none }

  Shortfall {
    children: present.size,
    youngest: youngest.name,
    youngest_age: youngest.age,
    children_per_adult,
    required,
    on_duty,
  }
}
