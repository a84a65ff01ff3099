// One customer's entries, indexed by range.
import addr { Addr, Net }
import ./entries { Answer, Clash, Entry }
import ./ranges { Range }
import ./answer_spec
import ./clash_spec { are_at_odds }

pub type Directory { pub readonly entries: List<Entry>, by_range: Map<Range, List<Entry>> }
  claim every entry in @entries {
    @by_range.get(entry.range) is some(group) and group.has(entry)
  }
  claim every range, group in @by_range {
    every entry in group { entry.range == range and @entries.has(entry) }
  }

// Repeated entries are kept once, since a table may well repeat a range for each of its phones.
pub fn Directory.of(entries: [Entry]) -> Directory {
  claim every entry: Entry { result.entries.has(entry) == entries.has(entry) }

  distinct = Set.of(entries).keys()
  by_range = distinct.group_by(entry => entry.range)
  Directory { entries: distinct, by_range }
}

// Returns the entries whose ranges contain all of `inner`, widest first.
fn Directory.around(self, inner: Net) -> List<Entry> {
  claim every entry: Entry {
    result.has(entry) == (@entries.has(entry) and entry.range.contains_net(inner))
  }

  var found = List<Entry>()
  for length in 0..inner.prefix_length + 1 {
    invariant every entry: Entry {
      found.has(entry)
        == (@entries.has(entry)
          and entry.range.contains_net(inner)
          and entry.range.prefix_length < length)
    }

    outer = Net.new(inner.first, length) else panic("a shorter prefix fits the family too")
    if @by_range.get(outer) is some(group) { found.extend(group) }
  }

  found
}

pub fn Directory.locate(self, address: Addr) -> Answer {
  claim answer_spec.is_answer(@entries.filter(entry => entry.covers(address)), result)

  // These two say what would hurt a caller, without leaning on the rule for what conflicts.
  // A remote-access address never gets an office location.
  claim every entry in @entries {
    if entry.kind == :remote and entry.covers(address) { result is :remote }
  }

  // If two rows put an address in separate places, help isn't sent to just one of them.
  claim if result is :located(place) | :disputed(place) {
    every a in @entries {
      every b in @entries {
        if a.covers(address) and b.covers(address) and answer_spec.are_apart(a.place, b.place) {
          result is :disputed(_) and place.contains(a.place) and place.contains(b.place)
        }
      }
    }
  }

  covering = @around(ranges.only(address))
  answer = entries.resolve(covering)
  spec wanted = @entries.filter(entry => entry.covers(address))
  prove every entry: Entry { covering.has(entry) == wanted.has(entry) }
  proof answer_spec.same_entries_same_rules(covering, wanted, answer)
  proof answer_spec.covering_ranges_nest(wanted, address)
  proof answer_spec.separate_places_are_enclosed(wanted, answer)
  answer
}

// Whether the entries that cover the address are just those that contain the range.
pub spec fn is_covered_like(entries: [Entry], address: Addr, range: Range?) -> Bool {
  every entry in entries {
    entry.covers(address) == (range is some(inner) and entry.range.contains_net(inner))
  }
}

// Addresses that have the same narrowest range are covered by the same entries.
pub fn Directory.narrowest_range(self, address: Addr) -> Range? {
  claim is_covered_like(@entries, address, result)

  width = ranges.only(address).prefix_length
  for length in reverse 0..width + 1 {
    invariant every entry in @entries {
      if entry.covers(address) { entry.range.prefix_length < length }
    }

    outer = Net.new(address, length) else panic("a shorter prefix fits the family too")
    if @by_range.has(outer) { return outer }
  }

  none
}

// Returns each listed range once, in the order of their addresses.
pub fn Directory.ranges(self) -> List<Range> {
  claim every entry in @entries { result.has(entry.range) }

  var networks = @by_range.keys()
  networks.sort_with((a, b) => a.is_before(b))
  networks
}

// Returns both sides of each clash whose inner entry has this range, widest first.
pub fn Directory.clashing_at(self, range: Range, clash: Clash) -> List<Entry> {
  claim every inner in @entries {
    every outer in @entries {
      if inner.range == range
          and outer.range.contains_net(range)
          and are_at_odds(clash, inner, outer) {
        result.has(inner) and result.has(outer)
      }
    }
  }

  // There are no false alarms.
  claim every entry in result {
    @entries.has(entry) and any other in @entries { are_at_odds(clash, entry, other) }
  }

  claim result.is_empty() == not clash_spec.has_clash_at(@entries, range, clash)

  around = @around(range)
  prove every entry in around { @entries.has(entry) and entry.range.contains_net(range) }
  involved = match clash {
    :conflict => entries.conflicts_at(around, range)
    :remote_desk => entries.remote_desks_at(around, range)
  }

  proof clash_spec.involved_are_both_sides(@entries, around, involved, range, clash)
  involved
}
