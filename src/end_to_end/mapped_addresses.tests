// IPv4-mapped addresses, such as ::ffff:10.0.0.1.
import server/scenarios { run_command }
import ./helpers {
  check_in_use, export_header, exported, printed, with_phones, with_table, write_phones,
  write_table,
}

test "locate and a list of phones read an address in the same way" with scenarios {
  with_table(["acme,10.1.0.0/16,office,Main,,,", "acme,64:ff9b::/96,office,Harbor,,,"], () => {
    // Only an IPv4-mapped address is read as IPv4, and not a NAT64 one.
    for (written, shown, answer) in [
      ("10.1.0.1\u{200b}", "10.1.0.1", "campus Main"),
      ("::FFFF:a01:1", "10.1.0.1", "campus Main"),
      ("64:ff9b::10.1.0.1", "64:ff9b::a01:1", "campus Harbor"),
    ] {
      expect run_command("locate table.csv ACME {written}") == printed(1, [answer])

      write_phones("phones.csv", ["ACME,Al,{written}"])
      expect run_command("check table.csv --phones phones.csv").stdout
        .contains("phone: acme \"Al\" at {shown} resolves only to {answer}\n")
    }
  })
}

test "a phone at an IPv4-mapped address uses the IPv4 range" with scenarios {
  rows: List<Text> = [
    "acme,10.2.0.0/24,office,East,,,",
    "acme,2001:db8::/48,office,East,,,",
    "acme,2001:db8::/49,office,East,Lab,,",
  ]

  with_phones(rows, ["acme,Bench,2001:db8::5", "acme,Hall,::ffff:10.2.0.9"], () => {
    expect run_command(check_in_use) == printed(1, [
      "too vague: acme 10.2.0.0/24 resolves only to campus East",
      `phone: acme "Hall" at 10.2.0.9 resolves only to campus East`,
      "2 faults, 1 unused range",
    ])
  })
}

test "a range of IPv4-mapped addresses alone has no line, and is in no count" with scenarios {
  rows: List<Text> = ["a,::fffe:0:0/95,office,M,,,", "a,::fffe:0:0/96,office,M,B,,"]
  with_phones(rows, ["a,Desk,::fffe:0:1"], () => {
    expect run_command("locate table.csv a ::ffff:0:0") == printed(1, ["no location (not listed)"])
    expect run_command("check table.csv") == printed(0, ["0 faults"])
    expect run_command("export table.csv") == exported([export_header, rows[1]])

    write_table("old.csv", [rows[1]])
    expect run_command("{check_in_use} --previous old.csv")
      == printed(0, ["0 faults, 0 changed ranges, 0 changed phones, 0 unused ranges"])
  })
}

test "a range loses the IPv4-mapped addresses at either end, but not inside it" with scenarios {
  rows: List<Text> = [
    "a,::/0,office,M,,,",
    "a,::fffe:0:0/96,remote,,,,",
    "b,::fffe:0:0/95,office,M,,,",
    "c,::/0,office,M,,,",
  ]

  shown: List<Str> = [
    "a ::-::fffd:ffff:ffff",
    "a ::1:0:0:0-ffff:ffff:ffff:ffff:ffff:ffff:ffff:ffff",
    "b ::fffe:0:0/96",
    "c ::/0",
  ]

  with_table(rows, () => {
    write_table("old.csv", [rows[1]])
    outcome = run_command("check table.csv --previous old.csv")
    expect outcome.stdout.lines().filter(line => not line.starts_with("  ")).join("\n")
      == shown.map(span => "too vague: {span} resolves only to campus M\n").join("")
        + shown.map(span => "changed: {span}\n").join("")
        + "4 faults, 4 changed ranges"
  })
}
