// Places, and how they nest.
import printf

pub table Level | plural: Str {
  campus        | "campuses"
  building      | "buildings"
  floor         | "floors"
  room          | "rooms"
}

pub data Part { level: Level, name: Text }

// A place is named from the outside in. It leaves out the levels that it doesn't have, so a lone
// office has no campus. With no parts at all it's "anywhere", which contains every place.
// The parts are shared, since a crowded range's places are copied for each range inside it.
pub data Place { parts: Frozen<List<Part>> }

// Builds a place from a name for each level. A level whose name is empty is left out.
pub fn Place.named(campus: Str, building: Str = "", floor: Str = "", room: Str = "") -> Place {
  claim result.parts
    == part_if_named(:campus, campus)
      + part_if_named(:building, building)
      + part_if_named(:floor, floor)
      + part_if_named(:room, room)

  parts: List<Part> = [
    Part { level: :campus, name: campus },
    Part { level: :building, name: building },
    Part { level: :floor, name: floor },
    Part { level: :room, name: room },
  ]

  Place { parts: Frozen.of(parts.filter(part => not part.name.is_empty())) }
}

spec fn part_if_named(level: Level, name: Str) -> [Part] {
  if name == "" { [] } else { [Part { level, name }] }
}

// A place contains itself.
pub fn Place.contains(self, other: Place) -> Bool {
  claim result
    == (@parts.size <= other.parts.size
      and every i in 0..@parts.size { @parts[i] == other.parts[i] })

  other.parts.starts_with(@parts)
}

pub fn Place.names_a(self, level: Level) -> Bool { @parts.any(part => part.level == level) }

pub fn Place.name_of(self, level: Level) -> Str? {
  @parts.first_where(part => part.level == level)?.name
}

pub fn Place.is_anywhere(self) -> Bool { @parts.is_empty() }

// Control characters are all printed as U+FFFD, so different places may be printed alike.
pub fn Place.as_printed(self) -> Place {
  claim @prints_as(result)

  parts = @parts.map(part => Part { ..part, name: printf.replace_control_chars(part.name) })
  Place { parts: Frozen.of(parts) }
}

pub spec fn Place.prints_as(self, printed: Place) -> Bool {
  printed.parts.size == @parts.size and every at, part in @parts {
    printed.parts[at].level == part.level
      and printed.parts[at].name == printf.replace_control_chars(part.name)
  }
}

// Returns the smallest place that contains all of these.
pub fn enclosing(places: [Place]) -> Place {
  require not places.is_empty()
  claim every place in places { result.contains(place) }
  claim every other: Place {
    if every place in places { other.contains(place) } { other.contains(result) }
  }

  var shared = places[0]
  for place in places {
    if not shared.contains(place) {
      shared = Place { parts: Frozen.of(copy shared.parts.common_prefix(place.parts)) }
    }
  }

  shared
}

pub Place is Shown {
  fn text(self) -> Text { @parts.map(part => "{part.level} {part.name}").join(", ") }
}
