// Which rows are at odds, in the words of NOTES.md. Only proofs use this. It mustn't call the
// program's own tests in entries.stet, or one slip would change the code and its claims together.
import ./entries { Clash, Entry }
import ./ranges { Range }

// Two office ranges nest, and their places don't nest in the same way.
pub spec fn disagree(a: Entry, b: Entry) -> Bool {
  a.kind == :office
    and b.kind == :office
    and ((a.range.contains_net(b.range) and not a.place.contains(b.place))
      or (b.range.contains_net(a.range) and not b.place.contains(a.place)))
}

pub spec fn names_a_room(entry: Entry) -> Bool {
  any part in entry.place.parts { part.level == :room }
}

// A remote row names a place, an office range is inside it, or it's inside a room's range.
pub spec fn gives_desk(pool: Entry, row: Entry) -> Bool {
  names_own_place = row == pool and pool.place.parts.size > 0
  is_inside_pool = row.kind == :office and pool.range.contains_net(row.range)
  is_room_around = row.kind == :office and row.range.contains_net(pool.range) and names_a_room(row)
  pool.kind == :remote and (names_own_place or is_inside_pool or is_room_around)
}

pub spec fn are_at_odds(clash: Clash, a: Entry, b: Entry) -> Bool {
  match clash {
    :conflict => disagree(a, b)
    :remote_desk => gives_desk(a, b) or gives_desk(b, a)
  }
}

// A clash belongs to the narrower of its two ranges.
pub spec fn has_clash_at(listed: [Entry], range: Range, clash: Clash) -> Bool {
  opaque
  any inner in listed {
    any outer in listed {
      inner.range == range and outer.range.contains_net(range) and are_at_odds(clash, inner, outer)
    }
  }
}

// The search tries each pair from its narrower side, or from both if their ranges are equal.
pub proof fn search_test_is_right(clash: Clash) {
  claim every a: Entry {
    every b: Entry {
      if clash.is_between(a, b) { are_at_odds(clash, a, b) and are_at_odds(clash, b, a) }
    }
  }

  claim every a: Entry {
    every b: Entry {
      if b.range.contains_net(a.range) and are_at_odds(clash, a, b) {
        clash.is_between(a, b) or (a.range == b.range and clash.is_between(b, a))
      }
    }
  }
}
