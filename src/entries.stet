// What a row of the table says, and what the rows that cover one address add up to.
import addr { Addr }
import ./answer_spec
import ./clash_spec
import ./places { Place }
import ./ranges { Range }

pub type Kind = office | remote

// A remote entry shouldn't have a place. One that does is kept, so that it can be flagged.
pub data Entry { range: Range, kind: Kind, place: Place }

pub type Answer =
  | located(Place)
  | disputed(Place)  // Entries conflict, and this place contains them. It may be "anywhere".
  | remote
  | unlisted

pub fn Entry.covers(self, address: Addr) -> Bool { @range.contains_exact(address) }

// Places have to nest as their ranges do. So an office range that's inside another, or equal to
// it, has to be given a place that's inside the other's.
pub fn Entry.contradicts(self, outer: Entry) -> Bool {
  @kind == :office
    and outer.kind == :office
    and outer.range.contains_net(@range)
    and not outer.place.contains(@place)
}

pub fn are_in_conflict(a: Entry, b: Entry) -> Bool {
  claim result == clash_spec.disagree(a, b)

  a.contradicts(b) or b.contradicts(a)
}

// The ways in which an entry can be at odds with one whose range contains its own.
pub type Clash = conflict | remote_desk

// Of the entries whose ranges contain `range`, returns both sides of each conflict that's there.
pub fn conflicts_at(around: [Entry], range: Range) -> List<Entry> {
  claim if around.all(entry => entry.range.contains_net(range)) {
    every entry: Entry {
      result.has(entry) == clash_spec.is_involved(around, range, :conflict, entry)
    }
  }

  // Few places contain any one place, so each search ends soon, even if a range has many rows.
  offices = around.filter(entry => entry.kind == :office)
  own = offices.filter(entry => entry.range == range)
  involved = offices.filter(
    entry => own.any(inner => inner.contradicts(entry))
      or (entry.range == range and offices.any(outer => entry.contradicts(outer)))
  )

  prove every entry in offices { around.has(entry) }
  prove every entry in own { around.has(entry) and entry.range == range }
  prove every inner in around {
    every outer in around {
      if inner.range == range and inner.contradicts(outer) {
        own.has(inner) and offices.has(inner) and offices.has(outer)
      }
    }
  }

  prove every inner in around {
    every outer in around {
      if inner.range == range and inner.contradicts(outer) {
        involved.has(inner) and involved.has(outer)
      }
    }
  }

  prove every entry in involved {
    around.has(entry) and any other in around {
      (entry.range == range or other.range == range) and are_in_conflict(entry, other)
    }
  }

  involved
}

// Likewise returns the entries that give a remote-access range a fixed place, and that range's.
// A pool may be carved out of a wider office range, unless that range is one room's.
pub fn remote_desks_at(around: [Entry], range: Range) -> List<Entry> {
  claim if around.all(entry => entry.range.contains_net(range)) {
    every entry: Entry {
      result.has(entry) == clash_spec.is_involved(around, range, :remote_desk, entry)
    }
  }

  is_office = around.any(entry => entry.kind == :office and entry.range == range)
  is_pool = around.any(entry => entry.kind == :remote and entry.range == range)
  is_in_pool = around.any(entry => entry.kind == :remote)
  is_in_room = around.any(entry => entry.kind == :office and entry.place.names_a(:room))
  around.filter(entry => match entry.kind {
    :office => (entry.range == range and is_in_pool) or (is_pool and entry.place.names_a(:room))
    :remote => is_office or (entry.range == range and (is_in_room or not entry.place.is_anywhere()))
  })
}

// Returns the entries that conflict with one of the others.
pub fn in_dispute(entries: [Entry]) -> List<Entry> {
  claim every entry: Entry {
    result.has(entry) == (entries.has(entry) and answer_spec.is_rival(entries, entry))
  }

  entries.filter(entry => entries.any(other => are_in_conflict(entry, other)))
}

// Returns the answer for an address, given all the entries that cover it.
pub fn resolve(covering: [Entry]) -> Answer {
  claim answer_spec.is_answer(covering, result)

  if covering.any(entry => entry.kind == :remote) { return :remote }

  rivals = in_dispute(covering)
  if not rivals.is_empty() {
    return :disputed(places.enclosing(rivals.map(entry => entry.place)))
  }

  narrowest = covering.max_by(entry => entry.range.prefix_length) else return :unlisted
  :located(narrowest.place)
}

// Whether an office address is left without a building.
pub fn Answer.is_too_vague(self) -> Bool {
  claim result == answer_spec.lacks_building(self)

  self is :located(place) | :disputed(place) and not place.names_a(:building)
}

// Whether a dispatcher can act on it. A remote caller is asked where they are.
pub fn Answer.is_usable(self) -> Bool {
  claim result == not answer_spec.leaves_caller_lost(self)

  match self {
    :located(_) => not @is_too_vague()
    :remote => true
    :disputed(_) | :unlisted => false
  }
}

pub spec fn Answer.prints_as(self, printed: Answer) -> Bool {
  match self {
    :located(place) => printed is :located(shown) and place.prints_as(shown)
    :disputed(place) => printed is :disputed(shown) and place.prints_as(shown)
    :remote | :unlisted => printed == self
  }
}

pub fn Answer.as_printed(self) -> Answer {
  claim @prints_as(result)

  match self {
    :located(place) => :located(place.as_printed())
    :disputed(place) => :disputed(place.as_printed())
    :remote | :unlisted => self
  }
}

pub Answer is Shown {
  fn text(self) -> Text {
    match self {
      :located(place) => "{place}"
      :disputed(place) if place.is_anywhere() => "no location (conflict)"
      :disputed(place) => "{place} (conflict)"
      :remote => "remote access"
      :unlisted => "no location (not listed)"
    }
  }
}
