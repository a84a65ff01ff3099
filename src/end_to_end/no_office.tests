// Customers that have only remote rows.
import server/scenarios { run_command }
import ./helpers {
  export_header, exported, never_exported, printed, stopped, with_phones, with_table, write_phones,
  write_table,
}

test "a remote range under a misspelled customer is a fault, and no answer changes" with scenarios {
  rows: List<Text> = [
    "Acme Inc,10.0.0.0/16,office,Main,North,,",
    "Acme Inc.,10.0.1.0/24,remote,,,,",
  ]
  with_table(rows, () => {
    expect run_command("check table.csv") == printed(1, [
      "no office: acme inc. has only remote rows",
      "  line 3: 10.0.1.0/24 remote",
      "1 fault",
    ])

    expect run_command("locate table.csv 'Acme Inc' 10.0.1.1")
      == printed(0, ["campus Main, building North"])
    expect run_command("locate table.csv 'Acme Inc.' 10.0.1.1") == printed(0, ["remote access"])
  })
}

test "having no office is a customer's first fault, unless it has a listed phone" with scenarios {
  rows: List<Text> = [
    "acme,10.0.0.0/16,office,Main,,,",
    "ACME,10.0.9.0/24,remote,,,,",
    "acem,10.2.0.0/24,remote,Main,North,,",
    "acem,10.1.0.0/24,remote,,,,",
    "Homeworks,10.0.0.0/8,remote,,,,",
    "acem,10.1.0.0/16,remote,,,,",
  ]

  with_phones(rows, ["HOMEWORKS,Ann,10.4.4.4"], () => {
    expect run_command("check table.csv --phones phones.csv") == printed(1, [
      "no office: acem has only remote rows",
      "  line 7: 10.1.0.0/16 remote",
      "  line 5: 10.1.0.0/24 remote",
      "  line 4: 10.2.0.0/24 remote at campus Main, building North",
      "remote desk: acem 10.2.0.0/24 is remote access, but is given a fixed place",
      "  line 4: 10.2.0.0/24 remote at campus Main, building North",
      "too vague: acme 10.0.0.0-10.0.8.255 resolves only to campus Main",
      "too vague: acme 10.0.10.0-10.0.255.255 resolves only to campus Main",
      "4 faults",
    ])
  })
}

test "each customer with no office stops an export, until it has a listed phone" with scenarios {
  rows: List<Text> = [
    "acme,10.0.0.0/16,office,Main,,,",
    "homework,10.0.1.0/24,remote,,,,",
    "acem,10.0.2.0/24,remote,,,,",
  ]

  with_table(rows, () => {
    acem = "no office: acem has only remote rows"
    expect run_command("export table.csv")
      == stopped([acem, "no office: homework has only remote rows"])

    write_phones("phones.csv", ["Homework,Ann,10.0.1.9"])
    expect run_command("export table.csv --phones phones.csv") == stopped([acem])

    // Bo isn't in any range, which is a fault, as acme's campus is.
    write_phones("phones.csv", ["Homework,Ann,10.0.1.9", "acem,Bo,10.7.0.1"])
    expect run_command("export table.csv --phones phones.csv") == exported(
      [
        export_header,
        "acem,10.0.2.0/24,remote,,,,",
        "acme,10.0.0.0/16,vague,Main,,,",
        "homework,10.0.1.0/24,remote,,,,",
      ],
      stderr: "2 faults\n",
    )
  })
}

test "an export warns if the previous table's own export was stopped" with scenarios {
  wednesday: List<Text> = ["acme,10.1.0.0/24,office,,HQ,,", "acme,10.9.0.0/24,remote,,,,"]
  with_phones(wednesday, ["brich,Ann,10.8.0.1"], () => {
    write_table("tuesday.csv", wednesday + ["brich,10.8.0.0/24,remote,,,,"])
    expect run_command("export tuesday.csv") == stopped(["no office: brich has only remote rows"])

    lines: List<Str> = ["action,{export_header}", "remove,brich,10.8.0.0/24,remote,,,,"]
    expect run_command("export table.csv --previous tuesday.csv") == exported(lines, never_exported)
    expect run_command("check table.csv --previous tuesday.csv").stderr == ""
    expect run_command("export tuesday.csv --previous tuesday.csv")
      == run_command("export tuesday.csv")

    expect run_command("export table.csv --previous tuesday.csv --phones phones.csv")
      == exported(lines, "1 fault\n")
  })
}
