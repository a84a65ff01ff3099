// The report of `check`.
import server/scenarios { run_command }
import ./helpers { printed, refused, with_phones, with_table, write_table }

// ## Faults

test "check exits with 1 only if there's a fault" with scenarios {
  depot = "acme,10.1.0.0/16,office,,Depot,,"
  with_table(["acme,10.9.0.0/16,remote,,,,", depot], () => {
    expect run_command("check table.csv") == printed(0, ["0 faults"])

    write_table("table.csv", ["acme,10.9.0.0/16,remote,Main,,,", depot])
    expect run_command("check table.csv") == printed(1, [
      "remote desk: acme 10.9.0.0/16 is remote access, but is given a fixed place",
      "  line 2: 10.9.0.0/16 remote at campus Main",
      "1 fault",
    ])
  })
}

test "check exits with 1 for a conflict that leaves every address a building" with scenarios {
  with_table(["acme,10.1.0.0/16,office,,Depot,1,", "acme,10.1.0.0/16,office,,Depot,2,"], () => {
    expect run_command("check table.csv") == printed(1, [
      "conflict: acme 10.1.0.0/16 is claimed by 2 floors in building Depot",
      "  line 2: 10.1.0.0/16 office at building Depot, floor 1",
      "  line 3: 10.1.0.0/16 office at building Depot, floor 2",
      "1 fault",
    ])
  })
}

test "a narrower range conflicts if its place is vaguer, is spelled otherwise or skips a level"
    with scenarios {
  rows: List<Text> = [
    "acme,10.1.0.0/16,office,Main,North,2,",
    "acme,10.1.1.0/24,office,Main,North,,",
    "acme,10.1.2.0/24,office,Main,north,2,",
    "acme,10.1.4.0/24,office,Harbor,North,2,",
    "acme,10.1.6.0/24,office,Main,North,,12",
    "ACME,10.1.0.0/16,office,Main,North,2,",
  ]

  wide = "  line 2 (and 1 more like it): 10.1.0.0/16 office at campus Main, building North, floor 2"
  with_table(rows, () => {
    expect run_command("check table.csv") == printed(1, [
      "conflict: acme 10.1.1.0/24 is given a vaguer place than another row that covers it",
      wide,
      "  line 3: 10.1.1.0/24 office at campus Main, building North",
      "conflict: acme 10.1.2.0/24 is claimed by 2 buildings in campus Main",
      wide,
      "  line 4: 10.1.2.0/24 office at campus Main, building north, floor 2",
      "conflict: acme 10.1.4.0/24 is claimed by 2 campuses",
      wide,
      "  line 5: 10.1.4.0/24 office at campus Harbor, building North, floor 2",
      "conflict: acme 10.1.6.0/24 is claimed by 2 places in campus Main, building North",
      wide,
      "  line 6: 10.1.6.0/24 office at campus Main, building North, room 12",
      "too vague: acme 10.1.2.0/24 resolves only to campus Main (conflict)",
      "too vague: acme 10.1.4.0/24 has no location (conflict)",
      "6 faults",
    ])
  })
}

test "a conflict lists all of its own range's rows, and five of a wider range's" with scenarios {
  rows = List.filled_by(7, n => "acme,10.1.0.0/16,office,,HQ,{n + 1},")
    + ["acme,10.1.8.0/24,office,,HQ,8,"]
  wide = List.filled_by(7, n => "  line {n + 2}: 10.1.0.0/16 office at building HQ, floor {n + 1}")
  with_table(rows, () => {
    expect run_command("check table.csv") == printed(1, [
      "conflict: acme 10.1.0.0/16 is claimed by 7 floors in building HQ",
      wide.join("\n"),
      "conflict: acme 10.1.8.0/24 is claimed by 8 floors in building HQ",
      wide[..5].join("\n"),
      "  and 2 more for 10.1.0.0/16",
      "  line 9: 10.1.8.0/24 office at building HQ, floor 8",
      "2 faults",
    ])
  })
}

test "a remote range is a fault inside a room's range or around an office's, but not in a floor's"
    with scenarios {
  rows: List<Text> = [
    "acme,10.1.0.0/16,office,,HQ,2,",
    "acme,10.1.9.0/24,remote,,,,",
    "acme,10.2.0.0/24,office,,HQ,3,301",
    "acme,10.2.0.128/25,remote,,,,",
    "acme,10.9.4.7,office,,HQ,,",
    "acme,10.9.0.0/16,remote,,,,",
  ]

  with_table(rows, () => {
    expect run_command("check table.csv") == printed(1, [
      "remote desk: acme 10.2.0.128/25 is remote access, but is given a fixed place",
      "  line 4: 10.2.0.0/24 office at building HQ, floor 3, room 301",
      "  line 5: 10.2.0.128/25 remote",
      "remote desk: acme 10.9.4.7/32 is remote access, but is given a fixed place",
      "  line 7: 10.9.0.0/16 remote",
      "  line 6: 10.9.4.7/32 office at building HQ",
      "2 faults",
    ])
  })
}

// ## Changes

test "check shows changes, and counts neither them nor the previous table's faults" with scenarios {
  with_table(["acme,10.1.0.0/16,office,Main,North,,"], () => {
    write_table("old.csv", ["acme,10.1.0.0/16,office,Main,,,"])
    expect run_command("check table.csv --previous old.csv") == printed(0, [
      "changed: acme 10.1.0.0/16",
      "  was: campus Main",
      "  now: campus Main, building North",
      "0 faults, 1 changed range",
    ])

    write_table("old.csv", [",10.1.0.0/16,office,Main,,,"])
    expect run_command("check table.csv --previous old.csv")
      == refused(["old.csv:2: the customer is blank"])
  })
}

test "dropping only some ranges or customers is a change, and no fault" with scenarios {
  kept = "acme,10.1.0.0/16,office,,Depot,,"
  with_table([kept], () => {
    earlier: List<Text> = [kept, "acme,10.2.0.0/16,office,,Shop,,", "birch,10.9.0.0/16,remote,,,,"]
    write_table("old.csv", earlier)
    outcome = run_command("check table.csv --previous old.csv")
    expect outcome.exit_code == 0 and outcome.stdout.ends_with("\n0 faults, 2 changed ranges\n")
  })
}

// ## Phones

test "check names the phones that can't be found, and those that would change" with scenarios {
  rows: List<Text> = [
    "acme,10.1.0.0/16,office,Main,,,",
    "acme,10.1.0.0/17,office,Main,North,,",
    "acme,10.9.0.0/16,remote,,,,",
  ]

  phones: List<Text> = [
    "acme,Al,10.1.0.1", "acme,Bo,10.1.200.1", "acme,Cy,10.9.0.1", "birch,Di,10.1.0.1",
  ]
  with_phones(rows, phones, () => {
    write_table("old.csv", [rows[1], rows[2], "acme,10.1.128.0/17,office,Main,South,,"])
    expect run_command("check table.csv --previous old.csv --phones phones.csv") == printed(1, [
      "too vague: acme 10.1.128.0/17 resolves only to campus Main",
      `phone: acme "Bo" at 10.1.200.1 resolves only to campus Main`,
      `phone: birch "Di" at 10.1.0.1 has no location (not listed)`,
      "changed: acme 10.1.128.0/17",
      "  was: campus Main, building South",
      "  now: campus Main",
      `changed phone: acme "Bo" at 10.1.200.1`,
      "  was: campus Main, building South",
      "  now: campus Main",
      "3 faults, 1 changed range, 1 changed phone",
    ])
  })
}

test "a phone that's listed twice is reported and counted once" with scenarios {
  with_phones([], ["acme,Al,10.0.0.1", "ACME,Al,10.0.0.1"], () => {
    expect run_command("check table.csv --phones phones.csv") == printed(1, [
      "empty: the table has no rows",
      `phone: acme "Al" at 10.0.0.1 has no location (not listed)`,
      "2 faults",
    ])
  })
}
