// These tests call the real Python.

fn read_one(text: Str) -> Text {
  match read_all([text])[0] {
    :range(range) => "{range}"
    :refused(reason) => "refused: {reason}"
  }
}

test "a range may have a prefix length, a netmask or neither" {
  expect read_one("10.1.0.0/16") == "10.1.0.0/16"
  expect read_one("10.1.0.0/255.255.0.0") == "10.1.0.0/16"
  expect read_one("10.1.0.0/0.0.255.255") == "10.1.0.0/16"
  expect read_one("10.1.2.3") == "10.1.2.3/32"
  expect read_one("2001:DB8:0::/48") == "2001:db8::/48"
}

test "an IPv4-mapped range is the IPv4 range" {
  expect read_one("::ffff:10.1.2.3") == "10.1.2.3/32"
  expect read_one("::ffff:a01:0/112") == "10.1.0.0/16"
  expect read_one("::ffff:0:0/96") == "0.0.0.0/0"
  expect read_one("::/0") == "::/0"
}

test "a range that could be read in two ways is refused, with the reason" {
  expect read_one("10.1.2.3/16") == "refused: 10.1.2.3/16 has host bits set"
  expect read_one("010.1.2.3").starts_with("refused: Leading zeros")
  expect read_one("fe80::1%eth0") == "refused: a zone means nothing outside one machine"
}

test "what isn't a range is refused" {
  text = each("", "10.1", "10.0.0.0/33", "::/129", "10.0.0.0/-1", "10.0.0.0/8/8", "١.0.0.0", "\0")
  expect read_one(text).starts_with("refused: ")
}

test "no text makes the parser crash" (texts: List<Text>) {
  expect read_all(texts).size == texts.size
}

test "Python reads what Stet's own library writes" (address: Addr, prefix_length: u8) {
  host = address.unmapped()
  net = try Net.new(host, Int(prefix_length) % (only(host).prefix_length + 1))
  expect read_all(["{net}", "{address}"]) == [:range(net), :range(only(host))]
}

test "an IPv6 range with bits set after its prefix is refused" {
  text = each("2001:db8::1/64", "::ffff:10.1.2.3/112")
  expect read_one(text).starts_with("refused: ") and read_one(text).ends_with("has host bits set")
}

test "only a range of one address is an address" {
  for text in ["10.0.0.0/31", "2001:db8::/32", "2001:db8::/127"] {
    expect read_all([text])[0].address() is none
  }

  expect read_all(["2001:db8::/128"])[0].address() == addr.parse("2001:db8::")
}

test "a block from Python isn't trusted unless it's well formed" {
  expect to_range(Parsed { packed: [10, 1, 0, 0], prefix_length: 16 }) is not none
  expect to_range(Parsed { packed: [10, 1, 0, 0], prefix_length: each(-1, 8, 33) }) is none
  expect to_range(Parsed { packed: [10, 1, 0], prefix_length: 16 }) is none
}
