import ./samples { address, range }

// Shows the runs of addresses that are in the same number of the ranges.
fn depths(written: [Str]) -> List<Text> {
  networks = written.map(text => range(text))
  runs = survey(networks, at => {
    depth = networks.count(net => net.contains_exact(at))
    if depth == 0 { none } else { some(depth) }
  })

  runs.map(run => "{run.span} {run.value}")
}

expect depths([]) == []

test "a narrower range splits the one around it" {
  expect depths(["10.1.1.0/24", "10.1.0.0/16"])
    == ["10.1.0.0/24 1", "10.1.1.0/24 2", "10.1.2.0-10.1.255.255 1"]
}

test "equal neighbors are joined, but not across a gap" {
  expect depths(["10.0.0.0/24", "10.0.1.0/24", "10.0.3.0/24"]) == ["10.0.0.0/23 1", "10.0.3.0/24 1"]
}

test "a span stops at the end of its family" {
  expect depths(["::/0", "0.0.0.0/0"]) == ["0.0.0.0/0 1", "::/0 1"]
  expect depths(["255.255.255.255", "2001:db8::/32"]) == ["255.255.255.255/32 1", "2001:db8::/32 1"]
}

test "a span can end between the halves of an IPv6 address" {
  expect depths(["2001:db8::/63", "2001:db8:0:1::/64"])
    == ["2001:db8::/64 1", "2001:db8:0:1::/64 2"]
}

fn blocks_from(first: Str, last: Str) -> List<Text> {
  Span { first: address(first), last: address(last) }.blocks().map(block => "{block}")
}

test "a span is cut into the fewest blocks" {
  expect blocks_from("10.0.0.5", "10.0.0.5") == ["10.0.0.5/32"]
  expect blocks_from("10.0.5.0", "10.0.6.255") == ["10.0.5.0/24", "10.0.6.0/24"]
  expect blocks_from("10.0.0.1", "10.0.0.10")
    == ["10.0.0.1/32", "10.0.0.2/31", "10.0.0.4/30", "10.0.0.8/31", "10.0.0.10/32"]
}

test "blocks reach both ends of a family, and cross the halves of an IPv6 address" {
  highest = "ffff:ffff:ffff:ffff:ffff:ffff:ffff:ffff"
  expect blocks_from("0.0.0.0", "255.255.255.255") == ["0.0.0.0/0"]
  expect blocks_from("::", highest) == ["::/0"]
  expect blocks_from("::1", highest).size == 128
  expect blocks_from("::ffff:ffff:ffff:ffff", "0:0:0:1::1")
    == ["::ffff:ffff:ffff:ffff/128", "0:0:0:1::/127"]
}
