// The rows of `export`.
import server/scenarios { run_command, write_file }
import ./helpers { export_header, exported, never_exported, refused, with_table, write_table }

test "export gives safe answers for a table with faults, and counts the faults" with scenarios {
  rows: List<Text> = [
    "acme,10.1.0.0/22,office,Main,,,",
    "acme,10.1.0.0/23,office,Main,North,,",
    "acme,10.1.1.0/24,office,Main,South,2,",
    "acme,10.1.2.0/24,office,Main,South,,",
    "acme,10.9.0.0/16,remote,,,,",
    "acme,10.9.4.7,office,Main,North,1,104",
    "birch,10.1.0.0/16,office,,Depot,,",
  ]

  with_table(rows, () => {
    expect run_command("export table.csv") == exported(
      [
        export_header,
        "acme,10.1.0.0/24,office,Main,North,,",
        "acme,10.1.1.0/24,conflict,Main,,,",
        "acme,10.1.2.0/24,office,Main,South,,",
        "acme,10.1.3.0/24,vague,Main,,,",
        "acme,10.9.0.0/16,remote,,,,",
        "birch,10.1.0.0/16,office,,Depot,,",
      ],
      stderr: "4 faults\n",
    )
  })
}

test "export keeps each status apart, and each part of a place in its column" with scenarios {
  rows: List<Text> = [
    "acme,10.0.0.0/24,office,Main,North,,",
    "acme,10.0.0.0/24,office,East,Lab,,",
    "acme,10.0.2.0/23,office,Main,North,,",
    "acme,10.0.3.0/24,office,Main,North,1,",
    "acme,10.0.3.0/24,office,Main,North,2,",
    "acme,10.0.4.0/24,office,Main,North,N/A,12",
    "acme,10.0.5.0/24,office,Main,TBD,,",
    "acme,10.0.6.0/24,remote,Main,North,1,101",
    "acme,10.0.7.0/24,remote,,,,",
  ]

  with_table(rows, () => {
    expect run_command("export table.csv") == exported(
      [
        export_header,
        "acme,10.0.0.0/24,conflict,,,,",
        "acme,10.0.2.0/24,office,Main,North,,",
        "acme,10.0.3.0/24,conflict,Main,North,,",
        "acme,10.0.4.0/24,office,Main,North,,12",
        "acme,10.0.5.0/24,vague,Main,,,",
        "acme,10.0.6.0/23,remote,,,,",
      ],
      stderr: "5 faults\n",
    )
  })
}

test "a sound table's export has nothing on standard error, and isn't a table" with scenarios {
  with_table(["acme,10.1.0.0/16,office,,Depot,,"], () => {
    outcome = run_command("export table.csv")
    expect outcome == exported([export_header, "acme,10.1.0.0/16,office,,Depot,,"])

    write_file("export.csv", outcome.stdout)
    expect run_command("{each("check", "export")} export.csv")
      == refused(["export.csv:1: the header lacks kind"])
  })
}

test "with a previous table, export prints each customer's removes and then its adds"
    with scenarios {
  rows: List<Text> = [
    "acme,10.0.0.0/23,office,Main,North,,",
    "acme,10.0.1.0/24,remote,,,,",
    "acme,10.0.4.0/24,office,Main,South,3,",
    "acme,10.0.8.0/24,office,Main,West,,",
    "birch,10.0.0.0/24,office,,Depot,,",
    "dale,10.0.0.0/24,office,,Shop,,",
  ]

  // Cedar has no office, which brings a warning, but doesn't stop the export and isn't counted.
  earlier: List<Text> = [
    "acme,10.0.0.0/23,office,Main,North,,",
    "acme,10.0.4.0/24,office,Main,South,2,",
    "acme,10.0.8.0/24,office,Main,West,,",
    "Birch,10.0.0.0/25,office,,Depot,,",
    "Birch,10.0.0.128/25,office,,Depot,,",
    "cedar,10.0.0.0/24,remote,,,,",
  ]

  with_table(rows, () => {
    write_table("old.csv", earlier)
    expect run_command("export table.csv --previous old.csv") == exported(
      [
        "action,{export_header}",
        "remove,acme,10.0.0.0/23,office,Main,North,,",
        "remove,acme,10.0.4.0/24,office,Main,South,2,",
        "add,acme,10.0.0.0/24,office,Main,North,,",
        "add,acme,10.0.1.0/24,remote,,,,",
        "add,acme,10.0.4.0/24,office,Main,South,3,",
        "remove,cedar,10.0.0.0/24,remote,,,,",
        "add,dale,10.0.0.0/24,office,,Shop,,",
      ],
      stderr: never_exported,
    )

    expect run_command("export table.csv --previous table.csv")
      == exported(["action,{export_header}"])
  })
}
