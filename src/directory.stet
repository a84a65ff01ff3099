// One customer's entries, indexed by range.
import addr { Addr, Net }
import ./entries { Answer, Entry }
import ./ranges { Range }

pub type Directory { pub readonly entries: List<Entry>, by_range: Map<Range, List<Entry>> }
  claim every entry in @entries {
    @by_range.get(entry.range) is some(group) and group.has(entry)
  }
  claim every range, group in @by_range {
    every entry in group { entry.range == range and @entries.has(entry) }
  }

// Repeated entries are kept once, since a table may well repeat a range for each of its phones.
pub fn Directory.of(listed: [Entry]) -> Directory {
  claim every entry: Entry { result.entries.has(entry) == listed.has(entry) }

  distinct = Set.of(listed).keys()
  by_range = distinct.group_by(entry => entry.range)
  Directory { entries: distinct, by_range }
}

// Returns the entries whose ranges contain all of `inner`, widest first.
fn Directory.around(self, inner: Net) -> List<Entry> {
  claim every entry: Entry {
    result.has(entry) == (@entries.has(entry) and entry.range.contains_net(inner))
  }

  var found = List<Entry>()
  for length in 0..inner.prefix_length + 1 {
    invariant every entry: Entry {
      found.has(entry)
        == (@entries.has(entry)
          and entry.range.contains_net(inner)
          and entry.range.prefix_length < length)
    }

    outer = Net.new(inner.first, length) else panic("a shorter prefix fits the family too")
    if @by_range.get(outer) is some(group) { found.extend(group) }
  }

  found
}

pub fn Directory.locate(self, address: Addr) -> Answer {
  entries.resolve(@around(ranges.only(address)))
}
