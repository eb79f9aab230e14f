// The ratio table, which is looked up by age.

import ./ages { Months }

pub type ChildrenPerAdult = Int where it >= 1

// A band applies from its age until the next band's.
pub data Band { from_months: Months, children_per_adult: ChildrenPerAdult }

pub type Ratios { pub readonly bands: List<Band> }
  // Every age has a ratio.
  claim any band in @bands { band.from_months == 0 }

// The bands may be in any order. Returns none if there's no band for newborns.
pub fn Ratios.of(take bands: List<Band>) -> Ratios? {
  claim (result is not none) == bands.any(band => band.from_months == 0)
  claim if result is some(ratios) { ratios.bands == bands }

  if not bands.any(band => band.from_months == 0) { return none }
  Ratios { bands }
}

pub fn Ratios.band_for(self, months: Months) -> Band {
  // It's the last band that the child has reached.
  claim @bands.has(result) and result.from_months <= months
  claim every band in @bands {
    band.from_months <= result.from_months or band.from_months > months
  }

  @bands.filter(band => band.from_months <= months).max_by(band => band.from_months)
    else panic("there's a band for newborns")
}

pub proof fn band_begins_at_its_age(ratios: Ratios, months: Months) {
  claim ratios.band_for(ratios.band_for(months).from_months) == ratios.band_for(months)
}

pub fn adults_required(children: Size, children_per_adult: ChildrenPerAdult) -> Int {
  // That many adults can supervise every child, and one fewer can't.
  claim result * children_per_adult >= children
  claim (result - 1) * children_per_adult < children

  children.ceil_div(children_per_adult)
}
