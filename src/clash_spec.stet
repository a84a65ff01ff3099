// Which rows are at odds, in the words of NOTES.md. Only proofs use this. It mustn't call the
// program's own tests in entries.stet, or one slip would change the code and its claims together.
import ./entries { Clash, Entry }
import ./ranges { Range }

// Two office ranges nest, and their places don't nest in the same way.
pub spec fn disagree(a: Entry, b: Entry) -> Bool {
  a.kind == :office
    and b.kind == :office
    and ((a.range.contains_net(b.range) and not a.place.contains(b.place))
      or (b.range.contains_net(a.range) and not b.place.contains(a.place)))
}

pub spec fn names_a_room(entry: Entry) -> Bool {
  any part in entry.place.parts { part.level == :room }
}

// A remote row names a place, an office range is inside it, or it's inside a room's range.
pub spec fn gives_desk(pool: Entry, row: Entry) -> Bool {
  names_own_place = row == pool and pool.place.parts.size > 0
  is_inside_pool = row.kind == :office and pool.range.contains_net(row.range)
  is_room_around = row.kind == :office and row.range.contains_net(pool.range) and names_a_room(row)
  pool.kind == :remote and (names_own_place or is_inside_pool or is_room_around)
}

pub spec fn are_at_odds(clash: Clash, a: Entry, b: Entry) -> Bool {
  match clash {
    :conflict => disagree(a, b)
    :remote_desk => gives_desk(a, b) or gives_desk(b, a)
  }
}

// A clash belongs to the narrower of its two ranges.
pub spec fn has_clash_at(entries: [Entry], range: Range, clash: Clash) -> Bool {
  opaque
  any inner in entries {
    any outer in entries {
      inner.range == range and outer.range.contains_net(range) and are_at_odds(clash, inner, outer)
    }
  }
}

// Whether the entry is at odds with one of these, and either of the two has this range.
pub spec fn is_involved(around: [Entry], range: Range, clash: Clash, entry: Entry) -> Bool {
  opaque
  around.has(entry) and any other in around {
    (entry.range == range or other.range == range) and are_at_odds(clash, entry, other)
  }
}

// So it's enough to search the entries whose ranges contain this one.
pub proof fn involved_are_both_sides(
  entries: [Entry],
  around: [Entry],
  involved: [Entry],
  range: Range,
  clash: Clash,
) {
  require every entry: Entry {
    around.has(entry) == (entries.has(entry) and entry.range.contains_net(range))
  }

  require every entry: Entry {
    involved.has(entry) == is_involved(around, range, clash, entry)
  }

  claim every inner in entries {
    every outer in entries {
      if inner.range == range
          and outer.range.contains_net(range)
          and are_at_odds(clash, inner, outer) {
        involved.has(inner) and involved.has(outer)
      }
    }
  } by {
    prove range.contains_net(range)
    prove are_at_odds(clash, inner, outer) == are_at_odds(clash, outer, inner)
  }

  claim every entry in involved {
    entries.has(entry) and any other in entries { are_at_odds(clash, entry, other) }
  } by {
    prove involved.has(entry)
  }

  claim involved.is_empty() == not has_clash_at(entries, range, clash)

  prove every a: Entry {
    every b: Entry { are_at_odds(clash, a, b) == are_at_odds(clash, b, a) }
  }

  if involved.first() is some(entry) {
    prove is_involved(around, range, clash, entry)
    prove has_clash_at(entries, range, clash)
  }
}
