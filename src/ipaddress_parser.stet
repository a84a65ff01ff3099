// Parses network ranges with Python's ipaddress. ipaddress_parser.py answers the port.

// `packed` is the range's first address, as 4 or 16 bytes in network order.
pub data Parsed { packed: List<u8>, prefix_length: Int }
pub type Reading = parsed(Parsed) | refused(Text)

pub port IpaddressParser {
  // Returns one reading for each text, in order. A bare address is a range of one address.
  parse(texts: [Text]) readonly -> List<Reading>
}
