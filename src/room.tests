import ./ratios { Band }

fn usual_ratios() -> Ratios {
  Ratios.of([
    Band { from_months: 0, children_per_adult: 2 },
    Band { from_months: 12, children_per_adult: 4 },
  ]) else panic("the table starts at 0")
}

fn child(name: Str, months: Months, from: Second, to: Second) -> Child {
  Child { name, age: Age { days: months * 30, months }, stays: [Span { from, to }] }
}

fn adult(name: Str, from: Second, to: Second) -> Adult {
  Adult { name, shifts: [Span { from, to }] }
}

fn toddlers(count: Size, from: Second, to: Second) -> List<Child> {
  List.filled_by(count, index => child("Toddler {index}", 20 + index, from, to))
}

test "one baby sets the ratio for the whole room, but only while present" {
  room = Room {
    children: toddlers(4, 0, 100) + [child("Ava", 7, 40, 60)],
    adults: [adult("Maria", 0, 100)],
  }

  expect room.shortfall_at(usual_ratios(), each(39, 60)) is none
  expect room.shortfall_at(usual_ratios(), each(40, 59)) == Shortfall {
    children: 5,
    youngest: "Ava",
    youngest_age: Age { days: 210, months: 7 },
    children_per_adult: 2,
    required: 3,
    on_duty: ["Maria"],
  }
}

test "an adult on a break or in another room isn't on duty" {
  away: List<Span> = [Span { from: 40, to: 60 }]
  maria = adult("Maria", 0, 100)
  room = Room {
    children: toddlers(1, 0, 100),
    adults: [each(Adult { ..maria, breaks: away }, Adult { ..maria, elsewhere: away })],
  }

  expect room.shortfall_at(usual_ratios(), each(39, 60)) is none
  expect room.shortfall_at(usual_ratios(), each(40, 59))?.on_duty.size == 0
}

test "a child of unknown age counts as a newborn" {
  room = Room {
    children: toddlers(2, 0, 100) + [Child { ..child("Kit", 50, 0, 100), age: none }],
    adults: [adult("Maria", 0, 100)],
  }

  expect room.shortfall_at(usual_ratios(), 0)
    is some(Shortfall { youngest: "Kit", required: 2, .. })
}

test "overlapping stays count as no more children than have that name" {
  (listings, expected) = each((1, 1), (2, 2), (3, 3), (4, 3))
  stay = Span { from: 0, to: 100 }
  emma = Child { ..child("Emma", 7, 0, 100), stays: [stay, stay, stay], listings }
  room = Room { children: [emma], adults: [] }
  expect room.shortfall_at(usual_ratios(), 0)?.children == expected
}

test "an empty room needs nobody" {
  expect Room { children: [], adults: [] }.shortfall_at(usual_ratios(), 0) is none
}

fn short_times(room: Room) -> List<(Int, Int)> {
  room.replay(usual_ratios(), 100).map(interval => (Int(interval.span.from), Int(interval.span.to)))
}

test "a handoff at one instant is no shortage, and a gap of a second is" {
  children = toddlers(4, 10, 90)
  maria = adult("Maria", 10, 50)
  expect short_times(Room { children, adults: [maria, adult("Jon", 50, 90)] }).is_empty()
  expect short_times(Room { children, adults: [maria, adult("Jon", 51, 90)] }) == [(50, 51)]
}

test "a child who arrives as another leaves makes no shortage" {
  children = toddlers(3, 0, 100) + [child("Ben", 30, 50, 100), child("Cy", 30, 0, 50)]
  expect short_times(Room { children, adults: [adult("Maria", 0, 100)] }).is_empty()
}

test "an interval is split where its figures change, and only there" {
  children = toddlers(1, 0, 100) + [child("Ben", 30, 0, 20), child("Cy", 30, 20, 60)]
  expect short_times(Room { children, adults: [] }) == [(0, 60), (60, 100)]
}

test "two shortages with the same figures stay apart" {
  breaks: List<Span> = [Span { from: 70, to: 80 }, Span { from: 20, to: 30 }]
  adults: List<Adult> = [Adult { ..adult("Maria", 0, 100), breaks }]
  expect short_times(Room { children: toddlers(1, 0, 100), adults }) == [(20, 30), (70, 80)]
}
