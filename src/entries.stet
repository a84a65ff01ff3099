// What a row of the table says, and what the rows that cover one address add up to.
import addr { Addr }
import ./answer_spec
import ./clash_spec
import ./places { Place }
import ./ranges { Range }

pub type Kind = office | remote

// A remote entry shouldn't have a place. One that does is kept, so that it can be flagged.
pub data Entry { range: Range, kind: Kind, place: Place }

pub type Answer =
  | located(Place)
  | disputed(Place)  // Entries conflict, and this place contains them. It may be "anywhere".
  | remote
  | unlisted

pub fn Entry.covers(self, address: Addr) -> Bool { @range.contains_exact(address) }

// Places have to nest as their ranges do. So an office range that's inside another, or equal to
// it, has to be given a place that's inside the other's.
pub fn Entry.contradicts(self, outer: Entry) -> Bool {
  @kind == :office
    and outer.kind == :office
    and outer.range.contains_net(@range)
    and not outer.place.contains(@place)
}

pub fn are_in_conflict(a: Entry, b: Entry) -> Bool {
  claim result == clash_spec.disagree(a, b)

  a.contradicts(b) or b.contradicts(a)
}

// Whether these two, which may be one entry, give a remote-access range a fixed place. A pool may
// be carved out of a wider office range, unless that range is one room's.
pub fn Entry.pins_remote(self, outer: Entry) -> Bool {
  outer.range.contains_net(@range) and match (@kind, outer.kind) {
    (:office, :office) => false
    (:office, :remote) => true
    (:remote, :office) => outer.place.names_a(:room)
    (:remote, :remote) => self == outer and not @place.is_anywhere()
  }
}

// The ways in which an entry can be at odds with one whose range contains its own.
pub type Clash = conflict | remote_desk

pub fn Clash.is_between(self, inner: Entry, outer: Entry) -> Bool {
  match self {
    :conflict => inner.contradicts(outer)
    :remote_desk => inner.pins_remote(outer)
  }
}

// Returns the entries that conflict with one of the others.
pub fn in_dispute(entries: [Entry]) -> List<Entry> {
  claim every entry: Entry {
    result.has(entry) == (entries.has(entry) and answer_spec.is_rival(entries, entry))
  }

  entries.filter(entry => entries.any(other => are_in_conflict(entry, other)))
}

// Returns the answer for an address, given all the entries that cover it.
pub fn resolve(covering: [Entry]) -> Answer {
  claim answer_spec.is_answer(covering, result)

  if covering.any(entry => entry.kind == :remote) { return :remote }

  rivals = in_dispute(covering)
  if not rivals.is_empty() {
    return :disputed(places.enclosing(rivals.map(entry => entry.place)))
  }

  narrowest = covering.max_by(entry => entry.range.prefix_length) else return :unlisted
  :located(narrowest.place)
}

// Whether an office address is left without a building.
pub fn Answer.is_too_vague(self) -> Bool {
  claim result == answer_spec.lacks_building(self)

  self is :located(place) | :disputed(place) and not place.names_a(:building)
}

// Whether a dispatcher can act on it. A remote caller is asked where they are.
pub fn Answer.is_usable(self) -> Bool {
  claim result == not answer_spec.leaves_caller_lost(self)

  match self {
    :located(_) => not @is_too_vague()
    :remote => true
    :disputed(_) | :unlisted => false
  }
}

pub Answer is Shown {
  fn text(self) -> Text {
    match self {
      :located(place) => "{place}"
      :disputed(place) if place.is_anywhere() => "no location (conflict)"
      :disputed(place) => "{place} (conflict)"
      :remote => "remote access"
      :unlisted => "no location (not listed)"
    }
  }
}
