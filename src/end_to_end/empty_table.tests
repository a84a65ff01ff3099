// Tables that have no rows.
import server/scenarios { run_command }
import ./helpers {
  export_header, exported, never_exported, printed, stopped, with_phones, with_table, write_phones,
  write_table,
}

test "a table with no rows is a fault, and its phones and changes follow" with scenarios {
  with_phones([",,,,,,"], ["acme,Ann,10.0.0.1"], () => {
    expect run_command("check table.csv") == printed(1, ["empty: the table has no rows", "1 fault"])
    expect run_command("locate table.csv acme 10.0.0.1") == printed(1, ["no location (not listed)"])

    write_table("old.csv", ["acme,10.0.0.0/16,office,Main,North,,"])
    expect run_command("check table.csv --previous old.csv --phones phones.csv") == printed(1, [
      "empty: the table has no rows",
      `phone: acme "Ann" at 10.0.0.1 has no location (not listed)`,
      "changed: acme 10.0.0.0/16",
      "  was: campus Main, building North",
      "  now: no location (not listed)",
      `changed phone: acme "Ann" at 10.0.0.1`,
      "  was: campus Main, building North",
      "  now: no location (not listed)",
      "2 faults, 1 changed range, 1 changed phone",
    ])
  })
}

test "the previous table may be empty, as it is for a first load" with scenarios {
  with_phones(["homeworks,10.9.0.0/16,remote,,,,"], ["homeworks,Ann,10.9.0.1"], () => {
    write_table("old.csv", [])
    expect run_command("check table.csv --previous old.csv --phones phones.csv") == printed(0, [
      "changed: homeworks 10.9.0.0/16",
      "  was: no location (not listed)",
      "  now: remote access",
      `changed phone: homeworks "Ann" at 10.9.0.1`,
      "  was: no location (not listed)",
      "  now: remote access",
      "0 faults, 1 changed range, 1 changed phone",
    ])
  })
}

test "an empty table stops an export, whichever phones are listed" with scenarios {
  with_phones([",,,,,,"], ["acme,Ann,10.0.0.1"], () => {
    expect run_command(each("export table.csv", "export table.csv --phones phones.csv"))
      == stopped(["empty: the table has no rows"])
  })
}

test "an export may start from an empty table, but may not lead to one" with scenarios {
  with_table(["acme,10.0.0.0/16,office,Main,North,,", "homework,10.0.1.0/24,remote,,,,"], () => {
    write_table("empty.csv", [])
    write_phones("phones.csv", ["homework,Ann,10.0.1.9", "acme,Gate,10.7.0.1"])
    expect run_command("export table.csv --phones phones.csv --previous empty.csv") == exported(
      [
        "action,{export_header}",
        "add,acme,10.0.0.0/16,office,Main,North,,",
        "add,homework,10.0.1.0/24,remote,,,,",
      ],
      stderr: never_exported + "1 fault\n",
    )

    expect run_command("export empty.csv --previous table.csv")
      == stopped(["empty: the table has no rows"])
  })
}
