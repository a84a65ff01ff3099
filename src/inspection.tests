import ./samples { address, table_text }
import ./table_file

fn faults_in(rows: [Str], phones: [Phone] = []) -> List<Fault> {
  table_faults(table_file.read(table_text(rows)), phones)
}

fn report(rows: [Str]) -> List<Text> { faults_in(rows).flat_map(fault => fault.lines()) }

fn headlines(rows: [Str]) -> List<Text> { faults_in(rows).map(fault => fault.headline()) }

test "places that nest as their ranges do have no faults" {
  expect report([
    "acme,10.1.0.0/16,office,Main,North,,",
    "acme,10.1.2.0/24,office,Main,North,2,",
    "acme,10.1.2.0/24,office,Main,North,2,",
    "acme,10.1.2.7,office,Main,North,2,201",
    "birch,10.1.0.0/16,office,,Depot,,",
  ]) == []
}

test "a range that two buildings claim is flagged with the rows on both sides" {
  expect report([
    "acme,10.1.2.0/24,office,Main,South,1,",
    "acme,10.1.0.0/16,office,Main,North,,",
    "acme,10.1.0.0/16,office,Main,North,,",
  ])
    == [
      "conflict: acme 10.1.2.0/24 is claimed by 2 buildings in campus Main",
      "  line 3 (and 1 more like it): 10.1.0.0/16 office at campus Main, building North",
      "  line 2: 10.1.2.0/24 office at campus Main, building South, floor 1",
      "too vague: acme 10.1.2.0/24 resolves only to campus Main (conflict)",
    ]
}

test "a conflict says where the places part" {
  (other, words) = each(
    ("Harbor,North,2,", "is claimed by 2 campuses"),
    (",North,2,", "is claimed by 2 places"),
    ("Main,north,2,", "is claimed by 2 buildings in campus Main"),
    ("Main,North,3,", "is claimed by 2 floors in campus Main, building North"),
    ("Main,North,,", "is given a vaguer place than another row that covers it"),
  )

  found = headlines(["acme,10.1.0.0/16,office,Main,North,2,", "acme,10.1.2.0/24,office,{other}"])
  expect found.filter(line => not line.starts_with("too vague"))
    == ["conflict: acme 10.1.2.0/24 {words}"]
}

test "a conflict counts the places that claim the range, and not the rows" {
  rows = ["North,1", "North,2", "South,1", "East,1"].map(at => "acme,10.1.0.0/16,office,Main,{at},")
  expect headlines(rows.map(row => row[..]))[0]
    == "conflict: acme 10.1.0.0/16 is claimed by 3 buildings in campus Main"
}

test "a conflict is flagged even if a remote range hides it" {
  expect headlines([
    "acme,10.1.0.0/16,office,Main,North,,",
    "acme,10.1.0.0/16,office,Main,South,,",
    "acme,10.1.0.0/17,remote,,,,",
    "acme,10.1.128.0/17,remote,,,,",
  ]) == ["conflict: acme 10.1.0.0/16 is claimed by 2 buildings in campus Main"]
}

test "a remote row that names a place is flagged" {
  expect report(["acme,10.9.0.0/16,remote,Main,North,2,201"]) == [
    "no office: acme has only remote rows",
    "  line 2: 10.9.0.0/16 remote at campus Main, building North, floor 2, room 201",
    "remote desk: acme 10.9.0.0/16 is remote access, but is given a fixed place",
    "  line 2: 10.9.0.0/16 remote at campus Main, building North, floor 2, room 201",
  ]
}

test "an office row inside a remote range is flagged" {
  range = each("10.9.0.0/16", "10.9.0.7/32")
  expect report(["acme,10.9.0.0/16,remote,,,,", "acme,{range},office,Main,North,,"]) == [
    "remote desk: acme {range} is remote access, but is given a fixed place",
    "  line 2: 10.9.0.0/16 remote",
    "  line 3: {range} office at campus Main, building North",
  ]
}

test "a remote range may be carved out of a floor's range, but not out of a room's" {
  pool = "acme,10.1.9.0/24,remote,,,,"
  expect headlines([pool, "acme,10.1.0.0/16,office,Main,North,2,"]) == []
  expect headlines([pool, "acme,10.1.0.0/16,office,Main,North,2,201"])
    == ["remote desk: acme 10.1.9.0/24 is remote access, but is given a fixed place"]
}

test "a range's many rows are shown in full just once" {
  var rows: List<Text> = ["acme,10.1.0.0/16,office,Main,North,,"]
  for number in 0..8 { rows.push("acme,10.0.0.0/8,office,Main,B{number},,") }

  [wide, narrow, _vague] = faults_in(rows.map(row => row[..])) else panic("three faults")
  expect wide.details().size == 8
  expect narrow.details()[5..]
    == ["and 3 more for 10.0.0.0/8", "line 2: 10.1.0.0/16 office at campus Main, building North"]
}

test "a wider range's plain remote row is shown, however many rows come before it" {
  var rows = List.filled_by(5, number => "acme,10.9.0.0/16,remote,,B{number},,")
  rows.append(["acme,10.9.0.0/16,remote,,,,", "acme,10.9.4.0/24,office,,Depot,,"])

  expect report(rows.map(row => row[..])).last_items(3) == [
    "  line 7: 10.9.0.0/16 remote",
    "  and 1 more for 10.9.0.0/16",
    "  line 8: 10.9.4.0/24 office at building Depot",
  ]
}

test "the addresses that only a campus's range covers are too vague" {
  expect headlines([
    "acme,10.1.0.0/16,office,Main,,,",
    "acme,10.1.1.0/24,office,Main,North,,",
    "acme,10.1.128.0/17,remote,,,,",
  ])
    == [
      "too vague: acme 10.1.0.0/24 resolves only to campus Main",
      "too vague: acme 10.1.2.0-10.1.127.255 resolves only to campus Main",
    ]
}

test "a campus's range that its buildings fill isn't vague" {
  expect headlines([
    "acme,10.1.0.0/16,office,Main,,,",
    "acme,10.1.0.0/17,office,Main,North,,",
    "acme,10.1.128.0/17,office,Main,South,,",
  ]) == []
}

test "a conflict can leave addresses with no location" {
  expect headlines(["acme,10.1.0.0/16,office,,Depot,,", "acme,10.1.0.0/16,office,,Shop,,"]) == [
    "conflict: acme 10.1.0.0/16 is claimed by 2 buildings",
    "too vague: acme 10.1.0.0/16 has no location (conflict)",
  ]
}

test "a customer with no office has all its rows listed, by address and then wider first" {
  var rows: List<Text> = ["acme,::/0,remote,,,,", "acme,10.0.0.0/24,remote,,,,"]
  for number in 0..6 { rows.push("acme,10.0.0.0/8,remote,,B{number},,") }
  rows.append(["acme,9.0.0.1,remote,,,,", "ACME,10.0.0.0/24,remote,,,,"])

  expect faults_in(rows.map(row => row[..]))[0].details()
    == ["line 10: 9.0.0.1/32 remote"]
      + List.filled_by(6, n => "line {n + 4}: 10.0.0.0/8 remote at building B{n}")
      + ["line 3 (and 1 more like it): 10.0.0.0/24 remote", "line 2: ::/0 remote"]
}

test "only a customer's own phone excuses it from having an office, at any address" {
  rows: List<Str> = ["acme,10.9.0.0/16,remote,,,,", "birch,10.9.0.0/16,remote,,,,"]
  phone = Phone { customer: "acme", name: "Al", address: address(each("10.9.0.1", "::1")) }
  expect faults_in(rows, [phone]).map(fault => fault.headline())
    == ["no office: birch has only remote rows"]
}
