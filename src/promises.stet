// Promises to the user about answers and clashes, each of which README.md lists as proved. No other
// proof needs them. The rest are claims on the functions that keep them, or in export_spec.stet.
import addr { Addr }
import ./answer_spec
import ./clash_spec { are_at_odds }
import ./directory { Directory }
import ./entries { Entry }
import ./range_table { RangeTable }

// Others' rows can't change a customer's answer, and nor can reordering or repeating its own.
pub proof fn only_own_entries_matter(a: RangeTable, b: RangeTable, customer: Str, address: Addr) {
  require every entry: Entry {
    a.entries_of(customer).has(entry) == b.entries_of(customer).has(entry)
  }

  claim a.locate(customer, address) == b.locate(customer, address)

  in_a = a.entries_of(customer).filter(entry => entry.covers(address))
  in_b = b.entries_of(customer).filter(entry => entry.covers(address))
  answer_spec.same_entries_same_rules(in_a, in_b, a.locate(customer, address))
  answer_spec.covering_ranges_nest(in_b, address)
  answer_spec.only_one_answer(in_b, a.locate(customer, address), b.locate(customer, address))
}

// Two office rows that put one address in separate places are flagged together.
pub proof fn separate_places_are_flagged(directory: Directory, a: Entry, b: Entry, address: Addr) {
  require directory.entries.has(a), directory.entries.has(b), a.kind == :office, b.kind == :office
  require a.covers(address), b.covers(address), answer_spec.are_apart(a.place, b.place)
  require a.range.prefix_length >= b.range.prefix_length
  claim directory.clashing_at(a.range, :conflict).has(a)
  claim directory.clashing_at(a.range, :conflict).has(b)

  prove are_at_odds(:conflict, a, b)
}

// If any row would send help to a room for a remote-access address, that row is flagged.
pub proof fn remote_rooms_are_flagged(
  directory: Directory,
  pool: Entry,
  row: Entry,
  address: Addr,
) {
  require directory.entries.has(pool), pool.kind == :remote, pool.covers(address)
  require directory.entries.has(row), clash_spec.names_a_room(row), row.covers(address)
  claim directory.clashing_at(row.range, :remote_desk).has(row)
    or directory.clashing_at(pool.range, :remote_desk).has(row)

  prove pool.range.contains_net(row.range) or row.range.contains_net(pool.range)
  prove row.range.contains_net(row.range)
  prove are_at_odds(:remote_desk, row, row)
    or are_at_odds(:remote_desk, row, pool) and are_at_odds(:remote_desk, pool, row)
}
