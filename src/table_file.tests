import unicode
import ./samples { address, office, place, table_text }

fn problems_in(rows: [Str]) -> List<Text> {
  _ = read(table_text(rows)) catch e {
    return e.problems.map(problem => "{problem.line}: {problem.message}")
  }

  []
}

test "customers that use the same range don't affect each other" {
  table = read(table_text([
    "acme,10.1.0.0/16,office,Main,North,2,201",
    "birch,10.1.0.0/16,office,,Depot,,",
    "cedar,10.1.0.0/16,remote,,,,",
  ]))

  phone = address("10.1.2.3")
  expect table.locate("acme", phone) == :located(place("Main/North/2/201"))
  expect table.locate("birch", phone) == :located(place("/Depot"))
  expect table.locate("cedar", phone) == :remote
  expect table.locate("dune", phone) == :unlisted
}

test "a remote range applies however its customer and its addresses are spelled" {
  table = read(table_text([
    "Acme Inc,10.1.0.0/16,office,Main,North,,",
    " ACME  INC\u{200b}, ::ffff:10.1.2.0/120 ,Remote,,,,",
  ]))

  expect table.locate("acme inc", address("10.1.2.3")) == :remote
}

test "a customer whose name has a control character is refused" {
  expect problems_in(["acme,10.0.0.0/8,office,Main,North,,", "acme\x7f,10.9.0.0/16,remote,,,,"])
    == ["3: the customer has a control character"]
}

test "no character that can't be seen can part a remote row from its customer" {
  office_row = "Acme Inc,10.0.0.0/8,office,Main,North,,"
  for code in 0..=0x10ffff {
    char = Char.of(u32(code)) else continue
    if char.is_space() or char.is_unsafe_to_print() or unicode.is_default_ignorable(char) {
      rows: List<Str> = [office_row, "\"{char}Acme {char}Inc{char}\",10.9.0.0/16,remote,,,,"]
      table = read(table_text(rows)) catch _ { continue }
      expect table.locate("acme inc", address("10.9.0.1")) == :remote
    }
  }
}

test "a repeated entry keeps all of its lines" {
  row = "acme,10.1.0.0/16,office,Main,North,,"
  table = read(table_text([row, "", row]))
  expect table.listing("acme").lines[office("10.1.0.0/16", "Main/North")] == [2, 4]
}

test "every unreadable row is reported, and the table is refused" {
  problems = problems_in([
    "acme,10.1.0.0/16,office,Main,North,,",
    "acme,10.1.2.1/24,remote,,,,",
    ",10.2.0.0/16,remote,,,,",
    "acme,10.3.0.0/16,vpn,,,,",
    "acme,10.4.0.0/16,office,,,,",
    "acme,10.5.0.0/16,office,Main,,2,",
    "acme,10.6.0.0/16,office,Main,,,201",
  ])

  expect problems == [
    "3: \"10.1.2.1/24\" isn't a network: 10.1.2.1/24 has host bits set",
    "4: the customer is blank",
    "5: the kind is \"vpn\", but must be office or remote",
    "6: an office range needs a campus or a building",
    "7: a floor or a room needs a building",
    "8: a floor or a room needs a building",
  ]
}

test "a row that has just one cell filled is refused, and not skipped as blank" {
  column = each(0..7)
  row = List.filled_by(7, at => if at == column { "remote" } else { "" }).join(",")
  expect problems_in([row]).size == 1
}

test "each column is read as what its heading says, in any order" {
  table = read("""
    room,floor,building,campus,kind,network,customer
    201,2,North,Main,office,10.1.0.0/16,acme
    """)

  expect table.locate("acme", address("10.1.2.3")) == :located(place("Main/North/2/201"))
}

test "a name that's only like a placeholder is kept, at every level" {
  name =
    each("NA", "N/A 2", "N / A", "-1", "--", "\u{2013}", "??", "Unknown Hall", "TBD.", "null", "0")
  table = read(table_text(["acme,10.1.0.0/16,office,{name},{name},{name},{name}"]))
  expect table.locate("acme", address("10.1.2.3")) == :located(Place.named(name, name, name, name))
}

test "a placeholder isn't blank outside a place" {
  word = each("N/A", "none", "unknown", "TBD", "-", "?")
  table = read(table_text(["{word},10.1.0.0/16,office,,Depot,,"]))
  expect table.locate(customer_key(word), address("10.1.2.3")) == :located(place("/Depot"))
  expect problems_in([each("{word},,,,,,", ",{word},,,,,", ",,{word},,,,")]).size == 1
}
