// The answers of `locate`.
import server/scenarios { run_command }
import ./helpers { printed, with_table }

test "locate prints the answer, and exits with 1 if a dispatcher couldn't act on it"
    with scenarios {
  rows: List<Text> = [
    "acme,10.0.0.0/8,office,Main,,,",
    "acme,10.1.0.0/16,office,Main,North,2,",
    "acme,10.1.2.0/24,office,Main,North,3,",
    "acme,10.9.0.0/16,remote,,,,",
  ]

  with_table(rows, () => {
    expect run_command("locate table.csv Acme 10.1.0.1")
      == printed(0, ["campus Main, building North, floor 2"])
    expect run_command("locate table.csv acme ::ffff:10.9.0.1") == printed(0, ["remote access"])
    expect run_command("locate table.csv acme 10.1.2.1")
      == printed(1, ["campus Main, building North (conflict)"])
    expect run_command("locate table.csv acme 10.2.0.1") == printed(1, ["campus Main"])
    expect run_command("locate table.csv birch 10.1.0.1")
      == printed(1, ["no location (not listed)"])
  })
}

test "two rooms' range resolves to their floor, though a wider row names only the campus"
    with scenarios {
  rows: List<Text> = [
    "acme,10.0.0.0/8,office,Main,,,",
    "acme,10.1.2.0/24,office,Main,North,2,201",
    "acme,10.1.2.0/24,office,Main,North,2,202",
  ]

  with_table(rows, () => {
    expect run_command("locate table.csv ACME ::ffff:10.1.2.3")
      == printed(1, ["campus Main, building North, floor 2 (conflict)"])
  })
}
