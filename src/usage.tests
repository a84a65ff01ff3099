import ./samples { address }

fn usage_of(owned: [(Str, Str)]) -> Usage {
  Usage.of(owned.map(((customer, at)) => Phone { customer, name: "Al", address: address(at) }))
}

fn span(first: Str, last: Str) -> Span { Span { first: address(first), last: address(last) } }

test "a span is used by a phone anywhere in it, and by none beside it" {
  (at, is_unused) = each(
    ("10.1.0.255", true),
    ("10.1.1.0", false),
    ("10.1.2.7", false),
    ("10.1.3.255", false),
    ("10.1.4.0", true),
  )

  usage = usage_of([("acme", "10.9.0.1"), ("acme", at), ("acme", "10.0.0.1")])
  expect usage.is_unused("acme", span("10.1.1.0", "10.1.3.255")) == is_unused
}

test "only a customer's own office phones count, and it has no unused span until it has one" {
  usage = usage_of([("acme", "10.9.0.1"), ("birch", "10.1.0.1")])
  campus = span("10.1.0.0", "10.1.0.255")
  expect usage.is_unused("acme", campus)
  expect not usage.is_unused("birch", campus)
  expect not usage.is_unused("cedar", campus)
}

test "a phone uses no address of the other family" {
  all_v4 = span("0.0.0.0", "255.255.255.255")
  all_v6 = span("::", "ffff:ffff:ffff:ffff:ffff:ffff:ffff:ffff")
  expect usage_of([("acme", each("::", "::10.0.0.1"))]).is_unused("acme", all_v4)
  expect usage_of([("acme", each("0.0.0.0", "255.255.255.255"))]).is_unused("acme", all_v6)
}
