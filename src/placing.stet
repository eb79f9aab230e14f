// Puts a day's people in their rooms, and shows that each room then says what the rows do.

part of days

// By the key of each room's name.
type Rooms = Map<Text, NamedRoom>

fn Day.place_children(self, births: Births) -> Rooms {
  claim is_keyed_by_name(result)
  claim every room: Text { adults_of(result, room).size == 0 }
  claim every room: Text {
    @has_children(children_of(result, room), @attendance.keys(), room, births)
  }

  var rooms = Rooms()
  children = @attendance.keys().sorted()
  for done, key in children {
    invariant is_keyed_by_name(rooms)
    invariant every room: Text { adults_of(rooms, room).size == 0 }
    invariant every room: Text {
      @has_children(children_of(rooms, room), children[..done], room, births)
    }

    @place_child(key, births, edit rooms)
    prove every room: Text {
      @has_children(children_of(rooms, room), children[..done + 1], room, births)
    }
  }

  rooms
}

// Adds the child once to each room that they visited.
fn Day.place_child(self, key: Str, births: Births, edit rooms: Rooms) {
  proved require is_keyed_by_name(rooms)
  claim is_keyed_by_name(rooms)
  claim every room: Text {
    identical(adults_of(rooms, room), adults_of(old rooms, room))
  }

  claim every room: Text {
    @gains_child(children_of(old rooms, room), children_of(rooms, room), key, room, births)
  }

  visits = @attendance[key]
  names = rooms_visited(visits)
  for done, name in names {
    invariant is_keyed_by_name(rooms)
    invariant every room: Text {
      identical(adults_of(rooms, room), adults_of(old rooms, room))
    }

    invariant every room: Text {
      if names[..done].any(each => each.key == room) {
        @gains_child(children_of(old rooms, room), children_of(rooms, room), key, room, births)
      } else {
        identical(children_of(rooms, room), children_of(old rooms, room))
      }
    }

    child = @child_in(name, visits, births.get(key))
    rooms.get_or_insert(name.key, NamedRoom { name }).room.children.push(child)
  }
}

fn Day.place_adults(self, edit rooms: Rooms) {
  proved require is_keyed_by_name(rooms)
  proved require every room: Text { adults_of(rooms, room).size == 0 }
  claim is_keyed_by_name(rooms)
  claim every room: Text {
    identical(children_of(rooms, room), children_of(old rooms, room))
  }

  claim every room: Text {
    every at: Second {
      adults_of(rooms, room).count(adult => adult.is_on_duty(at))
        == @shifts.keys().count(adult => rules.is_working(self, adult, room, at))
    }
  }

  adults = @shifts.keys().sorted()
  for done, key in adults {
    invariant every room: Text {
      every at: Second {
        adults_of(rooms, room).count(adult => adult.is_on_duty(at))
          == adults[..done].count(adult => rules.is_working(self, adult, room, at))
      }
    }

    @place_adult(key, edit rooms)
  }
}

// Adds the adult once to each room that they visited.
fn Day.place_adult(self, key: Str, edit rooms: Rooms) {
  proved require is_keyed_by_name(rooms)
  claim is_keyed_by_name(rooms)
  claim every room: Text {
    identical(children_of(rooms, room), children_of(old rooms, room))
  }

  claim every room: Text {
    every at: Second {
      adults_of(rooms, room).count(adult => adult.is_on_duty(at))
        == adults_of(old rooms, room).count(adult => adult.is_on_duty(at))
          + Int(rules.is_working(self, key, room, at))
    }
  }

  visits = @shifts[key]
  names = rooms_visited(visits)
  for done, name in names {
    invariant is_keyed_by_name(rooms)
    invariant every room: Text {
      identical(children_of(rooms, room), children_of(old rooms, room))
    }

    invariant every room: Text {
      every at: Second {
        adults_of(rooms, room).count(adult => adult.is_on_duty(at))
          == adults_of(old rooms, room).count(adult => adult.is_on_duty(at)) + Int(
            names[..done].any(each => each.key == room) and rules.is_working(self, key, room, at)
          )
      }
    }

    adult = adult_in(name, visits, @breaks.get(key) else [])
    rooms.get_or_insert(name.key, NamedRoom { name }).room.adults.push(adult)
  }
}

spec fn is_keyed_by_name(rooms: Rooms) -> Bool {
  every key, named in rooms { named.name.key == key }
}

spec fn children_of(rooms: Rooms, room: Str) -> [Child] {
  if rooms.get(room) is some(named) { named.room.children } else { [] }
}

spec fn adults_of(rooms: Rooms, room: Str) -> [Adult] {
  if rooms.get(room) is some(named) { named.room.adults } else { [] }
}

spec fn has_visited(visits: [Visit], room: Str) -> Bool {
  any visit in visits { visit.room.key == room }
}

// `child` is what the rows under the name `key` say of this room.
pub spec fn Day.stands_for(self, child: Child, key: Str, room: Str, births: Births) -> Bool {
  rules.is_named(self, key, child.name)
    and child.age == rules.usable_age(@date, births.get(key))
    and every at: Second {
      child.heads(at) == rules.heads_of(self, births, key, room, at)
    }
}

spec fn Day.gains_child(
  self,
  before: [Child],
  after: [Child],
  key: Str,
  room: Str,
  births: Births,
) -> Bool {
  if has_visited(@attendance.get(key) else [], room) {
    after.last() is some(child)
      and identical(after, before + [child])
      and @stands_for(child, key, room, births)
  } else {
    identical(after, before)
  }
}

// `children` are just those of `keys` who visited the room, and none counts twice.
pub spec fn Day.has_children(
  self,
  children: [Child],
  keys: [Text],
  room: Str,
  births: Births,
) -> Bool {
  (every at: Second {
    children.sum(child => child.heads(at))
      == keys.sum(key => rules.heads_of(self, births, key, room, at))
  })
    and (every child in children {
      any key in keys { @stands_for(child, key, room, births) }
    })
    and (every key in keys {
      if has_visited(@attendance.get(key) else [], room) {
        any child in children { @stands_for(child, key, room, births) }
      }
    })
}

// `room` has the children and the adults on duty that the rows give the room named `key`.
pub spec fn Day.is_set_out_in(self, room: Room, key: Str, births: Births) -> Bool {
  @has_children(room.children, @attendance.keys(), key, births)
    and every at: Second { room.duty_count(at) == rules.duty_count(self, key, at) }
}

// So what's proved of a room's replay is true of the rows that the room was made from.
pub proof fn room_is_judged_by_its_rows(
  day: Day,
  births: Births,
  ratios: Ratios,
  named: NamedRoom,
  at: Second,
) {
  require day.is_set_out_in(named.room, named.name.key, births)
  claim named.room.is_short(ratios, at) == rules.is_short(day, births, ratios, named.name.key, at)
  claim every figures: Shortfall {
    if named.room.has_figures(ratios, at, figures) {
      rules.has_figures(day, births, ratios, named.name.key, at, figures)
    }
  }

  prove named.room.head_count(at) == rules.head_count(day, births, named.name.key, at)
  prove named.room.duty_count(at) == rules.duty_count(day, named.name.key, at)
  prove every key in day.attendance.keys() {
    if rules.heads_of(day, births, key, named.name.key, at) > 0 {
      any child in named.room.children { day.stands_for(child, key, named.name.key, births) }
    }
  }

  prove every child in named.room.children {
    every key in day.attendance.keys() {
      if day.stands_for(child, key, named.name.key, births) {
        named.room.is_youngest(child, at) == rules.is_youngest(day, births, key, named.name.key, at)
      }
    }
  }
}
