// One customer's entries, indexed by range.
import addr { Addr, Net }
import ./entries { Answer, Entry }
import ./ranges { Range }
import ./answer_spec

pub type Directory { pub readonly entries: List<Entry>, by_range: Map<Range, List<Entry>> }
  claim every entry in @entries {
    @by_range.get(entry.range) is some(group) and group.has(entry)
  }
  claim every range, group in @by_range {
    every entry in group { entry.range == range and @entries.has(entry) }
  }

// Repeated entries are kept once, since a table may well repeat a range for each of its phones.
pub fn Directory.of(listed: [Entry]) -> Directory {
  claim every entry: Entry { result.entries.has(entry) == listed.has(entry) }

  distinct = Set.of(listed).keys()
  by_range = distinct.group_by(entry => entry.range)
  Directory { entries: distinct, by_range }
}

// Returns the entries whose ranges contain all of `inner`, widest first.
fn Directory.around(self, inner: Net) -> List<Entry> {
  claim every entry: Entry {
    result.has(entry) == (@entries.has(entry) and entry.range.contains_net(inner))
  }

  var found = List<Entry>()
  for length in 0..inner.prefix_length + 1 {
    invariant every entry: Entry {
      found.has(entry)
        == (@entries.has(entry)
          and entry.range.contains_net(inner)
          and entry.range.prefix_length < length)
    }

    outer = Net.new(inner.first, length) else panic("a shorter prefix fits the family too")
    if @by_range.get(outer) is some(group) { found.extend(group) }
  }

  found
}

pub fn Directory.locate(self, address: Addr) -> Answer {
  claim answer_spec.is_answer(@entries.filter(entry => entry.covers(address)), result)

  // These two say what would hurt a caller, without leaning on the rule for what conflicts.
  // A remote-access address never gets an office location.
  claim every entry in @entries {
    if entry.kind == :remote and entry.covers(address) { result is :remote }
  }

  // If two rows put an address in separate places, help isn't sent to just one of them.
  claim if result is :located(place) | :disputed(place) {
    every a in @entries {
      every b in @entries {
        if a.covers(address) and b.covers(address) and answer_spec.are_apart(a.place, b.place) {
          result is :disputed(_) and place.contains(a.place) and place.contains(b.place)
        }
      }
    }
  }

  covering = @around(ranges.only(address))
  answer = entries.resolve(covering)
  spec wanted = @entries.filter(entry => entry.covers(address))
  prove every entry: Entry { covering.has(entry) == wanted.has(entry) }
  proof answer_spec.same_entries_same_rules(covering, wanted, answer)
  proof answer_spec.covering_ranges_nest(wanted, address)
  proof answer_spec.separate_places_are_enclosed(wanted, answer)
  answer
}

// Neither the order of the rows nor repeating one changes an answer.
pub proof fn row_order_is_ignored(rows: [Entry], reordered: [Entry], address: Addr) {
  require every entry: Entry { rows.has(entry) == reordered.has(entry) }
  claim Directory.of(rows).locate(address) == Directory.of(reordered).locate(address)

  a = Directory.of(rows)
  b = Directory.of(reordered)
  in_a = a.entries.filter(entry => entry.covers(address))
  in_b = b.entries.filter(entry => entry.covers(address))
  answer_spec.same_entries_same_rules(in_a, in_b, a.locate(address))
  answer_spec.covering_ranges_nest(in_b, address)
  answer_spec.only_one_answer(in_b, a.locate(address), b.locate(address))
}
