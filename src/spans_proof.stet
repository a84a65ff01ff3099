// Why cutting at the edges of ranges leaves no gap, and no piece that is partly in a range.
part of spans

spec fn has_edges(starts: [Addr], networks: [Range]) -> Bool {
  every range in networks {
    starts.has(range.first)
      and (if range.last().next() is some(after) { starts.has(after) } else { true })
  }
}

spec fn are_edges(starts: [Addr], networks: [Range]) -> Bool {
  has_edges(starts, networks) and every i in 0..starts.size {
    every j in i + 1..starts.size { position(starts[i]) < position(starts[j]) }
  }
}

// Whether the address is in the stretch from this start to the next one, or to its family's end.
spec fn is_in_piece(starts: [Addr], index: Int, address: Addr) -> Bool {
  0 <= index < starts.size
    and are_same_family(starts[index], address)
    and position(starts[index]) <= position(address)
    and (index + 1 == starts.size or position(address) < position(starts[index + 1]))
}

proof fn pieces_are_uniform(starts: [Addr], networks: [Range], index: Int, address: Addr) {
  require are_edges(starts, networks), is_in_piece(starts, index, address)
  claim are_alike(networks, starts[index], address)

  prove every range in networks {
    range.contains_exact(starts[index]) == range.contains_exact(address)
  } by {
    // A range is an interval whose edges are starts, and no start lies between these two.
    address_spec.range_is_interval(range, address)
    address_spec.range_is_interval(range, starts[index])
    if range.last().next() is some(after) { address_spec.next_is_one_more(range.last(), after) }
    prove every start in starts {
      position(start) <= position(starts[index]) or position(address) < position(start)
    }
  }
}

proof fn later_piece_holds(starts: [Addr], index: Int, address: Addr) {
  require 0 <= index < starts.size
  require every i in 1..starts.size { position(starts[i - 1]) < position(starts[i]) }
  require are_same_family(starts[index], address), position(starts[index]) <= position(address)
  claim any at in 0..starts.size { is_in_piece(starts, at, address) }
  decreases starts.size - index

  if not is_in_piece(starts, index, address) { later_piece_holds(starts, index + 1, address) }
}

proof fn pieces_leave_no_gap(starts: [Addr], networks: [Range], address: Addr) {
  require are_edges(starts, networks), is_in_any(networks, address)
  claim any at in 0..starts.size { is_in_piece(starts, at, address) }

  if networks.first_where(range => range.contains_exact(address)) is some(range) {
    if starts.find(range.first) is some(index) { later_piece_holds(starts, index, address) }
  }
}
