import ./samples { address, office, place, remote }

test "an address gets the entries that cover it, up to their first and last addresses" {
  directory = Directory.of([office("10.1.0.0/16", "Main/North"), remote("10.1.2.0/24")])
  north: Answer = :located(place("Main/North"))
  expect directory.locate(address(each("10.0.255.255", "10.2.0.0"))) == :unlisted
  expect directory.locate(address(each("10.1.0.0", "10.1.1.255", "10.1.3.0"))) == north
  expect directory.locate(address(each("10.1.2.0", "10.1.2.255"))) == :remote
}

test "the widest and the narrowest ranges are found, each in its own family" {
  directory = Directory.of([
    office("0.0.0.0/0", "Main"),
    office("255.255.255.255", "Main/North"),
    office("::1", "Harbor"),
  ])

  expect directory.locate(address("0.0.0.1")) == :located(place("Main"))
  expect directory.locate(address("255.255.255.255")) == :located(place("Main/North"))
  expect directory.locate(address("::1")) == :located(place("Harbor"))
  expect directory.locate(address("::2")) == :unlisted
}
