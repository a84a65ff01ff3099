// Surveys every address in some ranges, without visiting each one.
part spans_proof

import addr { Addr, Net }
import ./address_spec { are_same_family, position }
import ./ranges { Range }

// The addresses on either side of the IPv4-mapped ones, which are ::ffff:0:0/96.
const before_mapped = Addr.v6(0, 0xfffe_ffff_ffff)
const after_mapped = Addr.v6(0, 0x1_0000_0000_0000)

// Consecutive addresses of one family, including both ends.
pub data Span { first: Addr, last: Addr }
pub data Run<T> { span: Span, value: T }

pub spec fn Span.holds(self, address: Addr) -> Bool {
  position(@first) <= position(address) <= position(@last)
}

// Whether `locate` can be asked about both of its ends. It reads a mapped address as IPv4.
pub spec fn Span.has_real_ends(self) -> Bool {
  @holds(@first) and not ranges.is_mapped(@first) and not ranges.is_mapped(@last)
}

pub spec fn Span.precedes(self, other: Span) -> Bool { position(@last) < position(other.first) }

pub spec fn are_in_order<T: Equal + Owned>(runs: [Run<T>]) -> Bool {
  every j in 0..runs.size {
    every i in 0..j { runs[i].span.precedes(runs[j].span) }
  }
}

pub spec fn is_in_any(networks: [Range], address: Addr) -> Bool {
  any range in networks { range.contains_exact(address) }
}

pub spec fn are_alike(networks: [Range], a: Addr, b: Addr) -> Bool {
  every range in networks { range.contains_exact(a) == range.contains_exact(b) }
}

// Returns, in order, the longest spans within the ranges over which `value_at` gives one value. It
// leaves out those where that's none. `value_at` must depend only on which ranges hold the address,
// and be none if none of them does, since it's asked only where a range begins or has just ended.
pub fn survey<T: Equal + Owned>(networks: [Range], value_at: fn(Addr) -> T?) -> List<Run<T>> {
  // Each address in a range has the value that was found at one that's in the same ranges.
  claim every address: Addr {
    if is_in_any(networks, address) {
      any probe: Addr {
        are_alike(networks, probe, address)
          and ask(value_at, probe) returns _
          and is_recorded(result, address, value_at(probe))
      }
    }
  }

  // No address is given any other value.
  claim every address: Addr {
    every value: T {
      if has_run(result, address, value) {
        any probe: Addr {
          are_alike(networks, probe, address) and value_at(probe) == value
        }
      }
    }
  }

  claim every run in result { run.span.holds(run.span.first) }
  claim are_in_order(result)

  pieces = cut_at_edges(networks)
  var runs = List<Run<T>>()
  for at, span in pieces {
    invariant every piece in pieces[..at] { ask(value_at, piece.first) returns _ }
    invariant every piece in pieces[..at] {
      every address: Addr {
        if piece.holds(address) { is_recorded(runs, address, value_at(piece.first)) }
      }
    }

    invariant every run in runs {
      every later in at..pieces.size { run.span.precedes(pieces[later]) }
    }

    found = ask(value_at, span.first) else continue
    add_run(edit runs, span, found)
  }

  runs
}

// A claim can say that a call of a function returned, but not a call of a closure.
pub fn ask<T: Owned>(value_at: fn(Addr) -> T?, address: Addr) -> T? { value_at(address) }

pub spec fn has_run<T: Equal + Owned>(runs: [Run<T>], address: Addr, value: T) -> Bool {
  opaque
  any run in runs { run.span.holds(address) and run.value == value }
}

pub spec fn is_recorded<T: Equal + Owned>(runs: [Run<T>], address: Addr, found: T?) -> Bool {
  if found is some(value) { has_run(runs, address, value) } else { true }
}

// Joins the span to the last run if it follows on from it, and has the same value.
fn add_run<T: Equal + Owned>(edit runs: List<Run<T>>, span: Span, take value: T) {
  proved require span.holds(span.first), every run in runs { run.span.holds(run.span.first) }
  proved require are_in_order(runs), every run in runs { run.span.precedes(span) }
  claim every run in runs { run.span.holds(run.span.first) }
  claim are_in_order(runs)
  claim every run in runs { position(run.span.last) <= position(span.last) }
  claim every address: Addr {
    every other: T {
      has_run(runs, address, other)
        == (has_run(old runs, address, other) or (span.holds(address) and other == value))
    }
  }

  if edit runs.last() is some(run) and run.value == value and run.span.last.next() == span.first {
    run.span.last = span.last
  } else {
    runs.push(Run { span, value })
  }
}

// Returns the addresses at which a range begins or has just ended, in order.
fn edges_of(networks: [Range]) -> List<Addr> {
  claim are_edges(result, networks)

  var starts =
    networks.map(range => range.first) + networks.filter_map(range => range.last().next())
  prove every a: Addr {
    every b: Addr {
      a.is_before(b) == (position(a) < position(b)) and (a == b) == (position(a) == position(b))
    }
  }

  starts.sort_with((a, b) => a.is_before(b))
  prove has_edges(starts, networks)

  starts.dedup()
  prove has_edges(starts, networks)
  prove every i in 1..starts.size { position(starts[i - 1]) < position(starts[i]) }
  starts
}

fn piece_at(starts: [Addr], index: Int) -> Span {
  proved require 0 <= index < starts.size
  proved require index + 1 == starts.size or position(starts[index]) < position(starts[index + 1])
  claim result.first == starts[index]
  claim index + 1 == starts.size or position(result.last) < position(starts[index + 1])
  claim every address: Addr { result.holds(address) == is_in_piece(starts, index, address) }

  // IPv6 sorts after IPv4, so a family's last piece runs to the end of that family.
  first = starts[index]
  family = Net.new(first, 0) else panic("every family has a /0")

  // A /0 holds its whole family, and nothing else.
  prove every address: Addr {
    family.contains_exact(address) == are_same_family(first, address)
      and are_same_family(first, family.last())
      and (not are_same_family(first, address) or position(address) <= position(family.last()))
  } by {
    address_spec.family_is_whole(family, first, address)
  }

  last = if starts.get(index + 1) is some(next) and family.contains_exact(next) {
    next.previous() else panic("it's after `first`")
  } else {
    family.last()
  }

  Span { first, last }
}

fn cut_at_edges(networks: [Range]) -> List<Span> {
  // Each address of a range is in a piece, and no range begins or ends inside a piece.
  claim every address: Addr {
    if is_in_any(networks, address) {
      any piece in result { piece.holds(address) }
    }
  }

  claim every piece in result {
    piece.holds(piece.first) and every address: Addr {
      if piece.holds(address) { are_alike(networks, piece.first, address) }
    }
  }

  claim every j in 0..result.size {
    every i in 0..j { result[i].precedes(result[j]) }
  }

  starts = edges_of(networks)
  var pieces = List<Span>()
  for index in 0..starts.size {
    invariant pieces.size == index

    pieces.push(piece_at(starts, index))
  }

  prove every address: Addr {
    if is_in_any(networks, address) {
      any at in 0..starts.size { is_in_piece(starts, at, address) }
    }
  } by {
    pieces_leave_no_gap(starts, networks, address)
  }

  prove every at in 0..starts.size {
    every address: Addr {
      if is_in_piece(starts, at, address) { are_alike(networks, starts[at], address) }
    }
  } by {
    pieces_are_uniform(starts, networks, at, address)
  }

  pieces
}

// Takes the IPv4-mapped addresses off each run's ends, and drops a run that has no others. This is
// for the report alone, and `answered_runs` in exports.stet says why.
pub fn trim_mapped<T: Equal + Owned>(take runs: List<Run<T>>) -> List<Run<T>> {
  proved require every run in runs { run.span.holds(run.span.first) }
  claim every run in result { run.span.has_real_ends() }
  claim lose_only_mapped(result, old runs)

  var trimmed = List<Run<T>>()
  for at, run in take runs {
    invariant lose_only_mapped(trimmed, (old runs)[..at])

    span = run.span.trim_mapped() else continue
    trimmed.push(Run { span, value: run.value })
  }

  trimmed
}

pub spec fn lose_only_mapped<T: Equal + Owned>(trimmed: [Run<T>], runs: [Run<T>]) -> Bool {
  every address: Addr {
    every value: T {
      if has_run(runs, address, value) {
        has_run(trimmed, address, value) or ranges.is_mapped(address)
      } else {
        not has_run(trimmed, address, value)
      }
    }
  }
}

fn Span.trim_mapped(self) -> Span? {
  proved require @holds(@first)
  claim if result is some(span) { span.has_real_ends() }
  claim every address: Addr {
    if result is some(span) and span.holds(address) {
      @holds(address)
    } else {
      ranges.is_mapped(address) or not @holds(address)
    }
  }

  first = if ranges.is_mapped(@first) { after_mapped } else { @first }
  last = if ranges.is_mapped(@last) { before_mapped } else { @last }
  if last.is_before(first) { none } else { Span { first, last } }
}

pub spec fn are_ascending(blocks: [Range]) -> Bool {
  every j in 0..blocks.size {
    every i in 0..j { position(blocks[i].last()) < position(blocks[j].first) }
  }
}

// Cuts the span into the fewest CIDR blocks, in order.
pub fn Span.blocks(self) -> List<Range> {
  proved require @holds(@first)
  claim every address: Addr { is_in_any(result, address) == @holds(address) }
  claim every block in result { @holds(block.first) and @holds(block.last()) }
  claim are_ascending(result)

  var blocks = List<Range>(), first = @first
  loop {
    invariant @holds(first) and are_ascending(blocks)
    invariant every done in blocks {
      @holds(done.first) and @holds(done.last()) and position(done.last()) < position(first)
    }

    invariant every address: Addr {
      is_in_any(blocks, address) == (position(@first) <= position(address) < position(first))
    }

    block = widest_block(first, @last)
    prove every address: Addr {
      block.contains_exact(address)
        == (position(first) <= position(address) <= position(block.last()))
    } by {
      address_spec.range_is_interval(block, address)
    }

    blocks.push(block)
    if block.last() == @last { return blocks }
    first = block.last().next() else panic("it's before the span's end")
  }
}

// Returns the widest block that begins at `first` and doesn't go past `limit`.
fn widest_block(first: Addr, limit: Addr) -> Range {
  proved require position(first) <= position(limit)
  claim result.first == first and position(first) <= position(result.last()) <= position(limit)

  single = ranges.only(first)
  for length in 0..single.prefix_length {
    block = Net.new(first, length) else panic("a shorter prefix fits the family too")
    if block.first == first and not limit.is_before(block.last()) { return block }
  }

  single
}

pub Span is Shown {
  // A span that's exactly a CIDR block is written as one.
  fn text(self) -> Text {
    for length in 0..=ranges.only(@first).prefix_length {
      if Net.new(@first, length) is some(block)
          and block.first == @first
          and block.last() == @last {
        return "{block}"
      }
    }

    "{@first}-{@last}"
  }
}
