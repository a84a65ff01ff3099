// How the names of customers and places are read and printed.
import server/scenarios { run_command }
import ./helpers { export_header, exported, printed, refused, with_phones, with_table, write_table }

// ## Customers

test "a Turkish name is one customer in both tables, the phones and the command line"
    with scenarios {
  (name, capitals, spelled) = each(("Işık", "IŞIK", "işik"), ("Ali", "ALİ", "ali"))
  rows: List<Text> = [
    "{name},10.0.0.0/15,office,,HQ,,",
    "{capitals},10.1.0.0/16,remote,,,,",
    "{capitals},192.168.0.0/16,office,,İskele,,",
  ]

  with_phones(rows, ["{capitals},Kapı,10.7.0.1", "{name},Kapı,10.7.0.1"], () => {
    expect run_command("locate table.csv {name} 10.1.0.1") == printed(0, ["remote access"])
    expect run_command("export table.csv") == exported([
      export_header,
      "{spelled},10.0.0.0/16,office,,HQ,,",
      "{spelled},10.1.0.0/16,remote,,,,",
      "{spelled},192.168.0.0/16,office,,İskele,,",
    ])

    write_table("old.csv", [rows.join("\n").replace(name, capitals)])
    expect run_command("check table.csv --phones phones.csv --previous old.csv") == printed(1, [
      "phone: {spelled} \"Kapı\" at 10.7.0.1 has no location (not listed)",
      "1 fault, 0 changed ranges, 0 changed phones",
    ])
  })
}

test "a Greek customer is printed with a final sigma, however it was typed" with scenarios {
  rows: List<Text> = [
    "Δήμος Σάμου,10.0.0.0/23,office,,HQ,,",
    "ΔΉΜΟΣ ΣΆΜΟΥ,10.0.1.0/24,remote,,,,",
    "δήμοσ σάμου,10.0.2.0/24,office,,Πύργοσ,,",
    "Großmann,10.0.0.0/23,office,,HQ,,",
    "GROSSMANN,10.0.1.0/24,remote,,,,",
  ]

  with_phones(rows, ["δήμοσ σάμου,Νίκοσ,10.7.0.1"], () => {
    expect run_command("export table.csv") == exported([
      export_header,
      "grossmann,10.0.0.0/24,office,,HQ,,",
      "grossmann,10.0.1.0/24,remote,,,,",
      "δήμος σάμου,10.0.0.0/24,office,,HQ,,",
      "δήμος σάμου,10.0.1.0/24,remote,,,,",
      "δήμος σάμου,10.0.2.0/24,office,,Πύργοσ,,",
    ])

    expect run_command("check table.csv --phones phones.csv") == printed(1, [
      `phone: δήμος σάμου "Νίκοσ" at 10.7.0.1 has no location (not listed)`,
      "1 fault",
    ])
  })
}

// ## Places

test "a placeholder isn't a building, but may be a phone's name" with scenarios {
  with_phones(["acme,10.0.0.0/16,office,Main,N/A,,"], ["acme,Unknown,10.0.0.7"], () => {
    expect run_command("locate table.csv acme 10.0.0.7") == printed(1, ["campus Main"])

    write_table("table.csv", ["acme,10.0.0.0/16,office,Main, n/a ,-,?"])
    expect run_command("check table.csv --phones phones.csv") == printed(1, [
      "too vague: acme 10.0.0.0/16 resolves only to campus Main",
      `phone: acme "Unknown" at 10.0.0.7 resolves only to campus Main`,
      "2 faults",
    ])

    write_table("table.csv", ["acme,10.0.0.0/16,office,Main,TBD,2,"])
    expect run_command("check table.csv")
      == refused(["table.csv:2: a floor or a room needs a building"])
  })
}

test "placeholders are blank in remote rows and in the previous table too" with scenarios {
  rows: List<Text> = [
    "acme,10.0.0.0/24,office,,Depot,,",
    "acme,10.0.1.0/24,office,None,NA,-1,Unknown Hall",
    "acme,10.9.0.0/16,remote,N/A,N/A,N/A,N/A",
  ]

  with_table(rows, () => {
    write_table("old.csv", [
      "acme,10.0.0.0/24,office,NONE,Depot,tbd,Unknown", "acme,10.9.0.0/16,remote,,,,",
    ])

    expect run_command("check table.csv --previous old.csv") == printed(0, [
      "changed: acme 10.0.1.0/24",
      "  was: no location (not listed)",
      "  now: building NA, floor -1, room Unknown Hall",
      "0 faults, 1 changed range",
    ])
  })
}

test "a name can't send commands to the terminal" with scenarios {
  with_table(["acme,10.0.0.0/8,office,,\x1b[2JNorth,,"], () => {
    expect run_command("locate table.csv acme 10.0.0.1")
      == printed(0, ["building \u{fffd}[2JNorth"])
  })
}
