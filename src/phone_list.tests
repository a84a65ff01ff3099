test "phones are sorted by customer, address and name" {
  phones = read("""
    customer,phone,address
    birch,Lobby,10.0.0.1
    Acme,Bo,10.0.0.10
    acme,Al,10.0.0.10
    acme,Cy,::ffff:10.0.0.9
    """)

  expect phones.map(phone => "{phone}") == [
    `acme "Cy" at 10.0.0.9`,
    `acme "Al" at 10.0.0.10`,
    `acme "Bo" at 10.0.0.10`,
    `birch "Lobby" at 10.0.0.1`,
  ]
}

test "a row without a customer, a name and one address is refused" {
  row = each(",Al,10.0.0.1", "acme,,10.0.0.1", "acme,Al,", "acme,Al,10.0.0.0/24")
  expect read("customer,phone,address\n{row}") fails Unreadable {
    problems: [Problem { line: 2, .. }],
  }
}
