// Network ranges, and reading them from text.
import addr { Addr, Net }
import ./ipaddress_parser { IpaddressParser, Parsed }

// A CIDR block with no bit set after its prefix, so that equal ranges are equal values.
pub type Range = Net where Net.new(it.first, it.prefix_length) == it

// What a text turned out to be. A refusal holds the reason.
pub type Reading = range(Range) | refused(Text)

// Returns one reading for each text, in order. Calling Python has a cost, so pass a whole column.
pub fn read_all(texts: [Text]) -> List<Reading> {
  claim result.size == texts.size

  readings = IpaddressParser.parse(texts)
  if readings.size != texts.size { panic("the parser answers once for each text") }

  readings.map(reading => match reading {
    :parsed(parsed) => Reading.range(to_range(parsed) else panic("the parser returns CIDR blocks"))
    :refused(reason) => Reading.refused(reason)
  })
}

fn to_range(parsed: Parsed) -> Range? {
  first = try addr.from_bytes(parsed.packed)
  net = try Net.new(first, parsed.prefix_length)
  if net.first == first { Range.of(net) } else { none }
}

// Returns the address, or none if the text was refused or is a range of several.
pub fn Reading.address(self) -> Addr? {
  :range(range) = self else return none
  if range.first == range.last() { range.first } else { none }
}

// Returns the range that holds just this address.
pub fn only(address: Addr) -> Range {
  claim result.first == address

  Net.new(address, if address is :v4(_) { 32 } else { 128 }) else panic("that's the family's width")
}

// Whether it's an IPv4 address in IPv6's form, such as ::ffff:10.0.0.1. Those are read as IPv4.
pub fn is_mapped(address: Addr) -> Bool {
  claim result == (address is :v6(high, low) and high == 0 and low >> 32 == 0xffff)

  address.unmapped() != address
}
