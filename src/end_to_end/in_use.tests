// Passing over unused ranges with --in-use.
import server/scenarios { run_command }
import ./helpers {
  check_in_use, export_header, export_in_use, exported, never_exported, printed, stopped,
  with_phones, write_table,
}

// A campus with two buildings, each of which is followed by spare addresses.
fn campus_of(customer: Str) -> List<Text> {
  [
    "{customer},10.1.0.0/21,office,Main,,,",
    "{customer},10.1.0.0/24,office,Main,North,,",
    "{customer},10.1.4.0/24,office,Main,South,,",
  ]
}

// Each is right beside a spare range.
const housed_phones: List<Text> = ["acme,Reception,10.1.0.255", "acme,Lab,10.1.4.0"]

// The conflict leaves its range too vague as well.
const unused_clashes: List<Text> = [
  "acme,10.2.0.0/24,office,Main,East,,",
  "acme,10.2.0.0/24,office,Main,West,,",
  "acme,10.9.0.0/16,remote,Main,North,1,104",
]

test "--in-use is refused without --phones, before any file is read" with scenarios {
  with_phones(campus_of("acme"), housed_phones, () => {
    outcome = run_command("{each("check", "export")} {each("table.csv", "missing.csv")} --in-use")
    expect outcome.exit_code == 2 and outcome.stdout == ""
    expect outcome.stderr.contains("--in-use needs --phones")
  })
}

// ## Which ranges are passed over

test "a table whose only faults are unused ranges passes with --in-use" with scenarios {
  with_phones(campus_of("acme"), housed_phones, () => {
    expect run_command(check_in_use) == printed(0, ["0 faults, 2 unused ranges"])
    expect run_command("{check_in_use} --in-use") == run_command(check_in_use)
    expect run_command("check table.csv --phones phones.csv") == printed(1, [
      "too vague: acme 10.1.1.0-10.1.3.255 resolves only to campus Main",
      "too vague: acme 10.1.5.0-10.1.7.255 resolves only to campus Main",
      "2 faults",
    ])
  })
}

test "--in-use keeps all of a range that has a phone at its last address" with scenarios {
  with_phones(campus_of("acme"), ["acme,Reception,10.1.0.10", "ACME,Ann Lee,10.1.3.255"], () => {
    expect run_command(check_in_use) == printed(1, [
      "too vague: acme 10.1.1.0-10.1.3.255 resolves only to campus Main",
      `phone: acme "Ann Lee" at 10.1.3.255 resolves only to campus Main`,
      "2 faults, 1 unused range",
    ])
  })
}

test "--in-use judges each customer by its own phones, and in full if it has none" with scenarios {
  rows = campus_of("acme") + campus_of("birch") + campus_of("cedar")
  with_phones(rows, housed_phones + ["birch,Gate,10.1.5.0"], () => {
    expect run_command(check_in_use) == printed(1, [
      "too vague: birch 10.1.5.0-10.1.7.255 resolves only to campus Main",
      "too vague: cedar 10.1.1.0-10.1.3.255 resolves only to campus Main",
      "too vague: cedar 10.1.5.0-10.1.7.255 resolves only to campus Main",
      `phone: birch "Gate" at 10.1.5.0 resolves only to campus Main`,
      "4 faults, 3 unused ranges",
    ])
  })
}

test "--in-use passes over nothing if the list has no phones, and the summary says so"
    with scenarios {
  with_phones(campus_of("acme"), [], () => {
    expect run_command(check_in_use) == printed(1, [
      "too vague: acme 10.1.1.0-10.1.3.255 resolves only to campus Main",
      "too vague: acme 10.1.5.0-10.1.7.255 resolves only to campus Main",
      "2 faults, 0 unused ranges",
    ])
  })
}

test "--in-use checks a customer in full if it has no phone at an office address" with scenarios {
  rows: List<Text> = [
    "acme,10.0.0.0/8,office,M,,,",
    "acme,10.9.0.0/16,remote,,,,",
    "birch,192.168.0.0/16,office,,Depot,,",
  ]

  with_phones(rows, [each("acme,Home,10.9.0.1", "acme,Guest,192.168.0.1")], () => {
    outcome = run_command(check_in_use)
    expect outcome.exit_code == 1
    expect outcome.stdout.count("too vague: acme ") == 2
    expect outcome.stdout
      == run_command("check table.csv --phones phones.csv").stdout.trim() + ", 0 unused ranges\n"
    expect run_command(export_in_use) == run_command("export table.csv --phones phones.csv")
  })
}

test "a vague or disputed office address is enough for --in-use, in either family" with scenarios {
  rows: List<Text> = [
    "acme,10.0.0.0/8,office,M,,,",
    "acme,2001:db8::/48,office,M,,,",
    "acme,2001:db8::1,office,M,North,,",
    "acme,2001:db8::1,office,M,South,,",
  ]

  with_phones(rows, [each("acme,Hall,2001:db8::", "acme,Desk,2001:db8::1")], () => {
    expect run_command(check_in_use).stdout.ends_with("\n3 faults, 3 unused ranges\n")
  })
}

test "a remote phone lifts no office under any spelling, but doesn't count for --in-use"
    with scenarios {
  rows: List<Text> = [
    "acme,10.0.0.0/8,office,M,,,",
    "acme,10.9.0.0/16,remote,,,,",
    "birch,10.0.0.0/16,office,M,,,",
    "cedar,10.0.0.0/16,office,M,,,",
    "cedar,10.9.0.0/16,remote,,,,",
    "cedar,2001:db8::/48,office,M,Lab,,",
    "Işık,10.9.0.0/16,remote,,,,",
  ]

  phones: List<Text> = [
    "acme,Home,10.9.0.1",
    "birch,Gate,10.7.0.1",
    "cedar,Home,10.9.0.1",
    "cedar,Bench,2001:db8::5",
    "IŞIK,Home,10.9.0.1",
  ]

  with_phones(rows, phones, () => {
    expect run_command(check_in_use) == printed(1, [
      "too vague: acme 10.0.0.0-10.8.255.255 resolves only to campus M",
      "too vague: acme 10.10.0.0-10.255.255.255 resolves only to campus M",
      "too vague: birch 10.0.0.0/16 resolves only to campus M",
      `phone: birch "Gate" at 10.7.0.1 has no location (not listed)`,
      "4 faults, 1 unused range",
    ])

    write_table("empty.csv", [])
    expect run_command("{export_in_use} --previous empty.csv").stderr
      == never_exported + "4 faults\n"
    expect run_command("{export_in_use} --previous table.csv").stderr == "4 faults\n"
  })
}

// ## What is never passed over

test "--in-use still shows an unlisted phone, and a change in an unused range" with scenarios {
  with_phones(campus_of("acme"), housed_phones + ["acme,Store,10.7.0.1"], () => {
    earlier = campus_of("acme") + ["acme,10.1.2.0/24,office,Main,West,,"]
    write_table("old.csv", earlier)
    expect run_command("{check_in_use} --previous old.csv") == printed(1, [
      `phone: acme "Store" at 10.7.0.1 has no location (not listed)`,
      "changed: acme 10.1.2.0/24",
      "  was: campus Main, building West",
      "  now: campus Main",
      "1 fault, 1 changed range, 0 changed phones, 2 unused ranges",
    ])
  })
}

test "--in-use flags a conflict or a remote desk even where no phone is" with scenarios {
  with_phones(campus_of("acme") + unused_clashes, housed_phones, () => {
    expect run_command(check_in_use) == printed(1, [
      "conflict: acme 10.2.0.0/24 is claimed by 2 buildings in campus Main",
      "  line 5: 10.2.0.0/24 office at campus Main, building East",
      "  line 6: 10.2.0.0/24 office at campus Main, building West",
      "remote desk: acme 10.9.0.0/16 is remote access, but is given a fixed place",
      "  line 7: 10.9.0.0/16 remote at campus Main, building North, floor 1, room 104",
      "2 faults, 3 unused ranges",
    ])
  })
}

test "--in-use passes over a conflict's too vague line, and keeps its own line" with scenarios {
  rows: List<Text> = [
    "acme,10.1.0.0/24,office,Main,North,,",
    "acme,10.2.0.0/24,office,Main,East,,",
    "acme,10.2.0.0/24,office,Main,West,,",
    "acme,10.9.0.0/16,remote,Main,North,,",
  ]

  with_phones(rows, ["acme,Reception,10.1.0.10"], () => {
    expect run_command(check_in_use) == printed(1, [
      "conflict: acme 10.2.0.0/24 is claimed by 2 buildings in campus Main",
      "  line 3: 10.2.0.0/24 office at campus Main, building East",
      "  line 4: 10.2.0.0/24 office at campus Main, building West",
      "remote desk: acme 10.9.0.0/16 is remote access, but is given a fixed place",
      "  line 5: 10.9.0.0/16 remote at campus Main, building North",
      "2 faults, 1 unused range",
    ])
  })
}

// ## Exports

test "--in-use changes an export's count of faults, and none of its rows" with scenarios {
  lines: List<Str> = [
    export_header,
    "acme,10.1.0.0/24,office,Main,North,,",
    "acme,10.1.1.0/24,vague,Main,,,",
    "acme,10.1.2.0/23,vague,Main,,,",
    "acme,10.1.4.0/24,office,Main,South,,",
    "acme,10.1.5.0/24,vague,Main,,,",
    "acme,10.1.6.0/23,vague,Main,,,",
  ]

  with_phones(campus_of("acme"), housed_phones + ["acme,Store,10.7.0.1"], () => {
    expect run_command("export table.csv --phones phones.csv") == exported(lines, "3 faults\n")
    expect run_command(export_in_use) == exported(lines, "1 fault\n")
  })

  with_phones(campus_of("acme"), housed_phones, () => {
    expect run_command(export_in_use) == exported(lines)
  })
}

test "with --in-use, an export still counts clashes, and is stopped as it is without"
    with scenarios {
  with_phones(campus_of("acme") + unused_clashes, housed_phones, () => {
    expect run_command(export_in_use).stderr == "2 faults\n"

    write_table("table.csv", ["acem,10.9.0.0/16,remote,,,,"])
    expect run_command(export_in_use) == stopped(["no office: acem has only remote rows"])

    write_table("table.csv", [])
    expect run_command(export_in_use) == stopped(["empty: the table has no rows"])
  })
}
