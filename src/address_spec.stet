// Addresses as points on a line, on which a range is an interval. Only proofs use this.
import addr { Addr, Net }
import ./ranges { Range }

// IPv6 comes after IPv4. There's a gap between them, so that no address follows the last IPv4 one.
pub spec fn position(address: Addr) -> Int {
  match address {
    :v4(bits) => Int(bits)
    :v6(high, low) => (1 << 33) + Int(high) * (1 << 64) + Int(low)
  }
}

pub spec fn are_same_family(a: Addr, b: Addr) -> Bool { (a is :v4(_)) == (b is :v4(_)) }

pub proof fn next_is_one_more(a: Addr, b: Addr) {
  claim (a.next() == b) == (position(b) == position(a) + 1)
  claim (b.previous() == a) == (position(b) == position(a) + 1)
  claim if a.next() is none and are_same_family(a, b) { position(b) <= position(a) }
}

pub proof fn range_is_interval(range: Range, address: Addr) {
  claim range.contains_exact(address)
    == (position(range.first) <= position(address) <= position(range.last()))
  claim are_same_family(range.first, range.last())

  (high, low) = words(range.first)
  (other_high, other_low) = words(address)
  length = range.prefix_length + if range.first is :v4(_) { 96 } else { 0 }
  (high_mask, low_mask) = (ip_mask(length), ip_mask(length - 64))

  // The prefix ends in one of the two words, so the other is matched whole or not at all.
  prove high_mask == ~u64(0) or low_mask == 0
  prove words(range.last()) == (high | ~high_mask, low | ~low_mask)
  prove range.contains_exact(address)
    == (are_same_family(range.first, address)
      and other_high & high_mask == high
      and other_low & low_mask == low)

  masked_word_is_interval(high, other_high, length)
  masked_word_is_interval(low, other_low, length - 64)
}

spec fn words(address: Addr) -> (u64, u64) {
  match address {
    :v4(bits) => (0, u64(bits))
    :v6(high, low) => (high, low)
  }
}

proof fn masked_word_is_interval(first: u64, word: u64, length: Int) {
  require first & ip_mask(length) == first
  claim (word & ip_mask(length) == first) == (first <= word <= (first | ~ip_mask(length)))
}

pub proof fn family_is_whole(family: Net, first: Addr, address: Addr) {
  require Net.new(first, 0) == family
  claim family.contains_exact(address) == are_same_family(first, address)
  claim are_same_family(first, family.last())
  claim if are_same_family(first, address) { position(address) <= position(family.last()) }
}

// A range can't begin among the IPv4-mapped addresses and reach past them.
pub proof fn mapped_range_stays_mapped(range: Range, address: Addr) {
  require ranges.is_mapped(range.first), range.contains_exact(address)
  claim ranges.is_mapped(address)
}
