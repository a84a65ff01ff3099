// Reading files, and refusing those that can't be used.
import server/scenarios { run_command, write_file }
import ./helpers { export_header, exported, refused, with_table, write_phones, write_table }
import /src/samples { table_text }

test "a table is read as a spreadsheet saves it, with notes and its columns in any order"
    with scenarios {
  lines: List<Text> = [
    "\u{feff}Room,Floor,Building,Campus,Note,Kind, Network ,Customer",
    `,2,North  Wing,Main,"moved in May,`,
    `new switch",Office,10.1.0.0/255.255.255.0,Acme`,
    ",,,,only a note,,,",
    ",,,,,REMOTE,10.1.0.128/25,acme",
  ]

  with_table([], () => {
    write_file("table.csv", lines.join("\r\n") + "\r\n")
    expect run_command("export table.csv") == exported([
      export_header,
      "acme,10.1.0.0/25,office,Main,North Wing,2,",
      "acme,10.1.0.128/25,remote,,,,",
    ])
  })
}

test "input that can't be used gives no answer" with scenarios {
  with_table(["acme,10.0.0.0/8,office,Main,North,,", "acme,10.9.0.1/16,remote,,,,"], () => {
    expect run_command("locate table.csv acme 10.9.0.1")
      == refused(["table.csv:3: \"10.9.0.1/16\" isn't a network: 10.9.0.1/16 has host bits set"])
    expect run_command("locate table.csv acme 10.9.0.0/16")
      == refused(["\"10.9.0.0/16\" isn't one IP address"])
    expect run_command("locate x acme 10.9.0.1") == refused(["x: no such file or folder"])

    write_file("latin1.csv", [0xe9])
    expect run_command("locate latin1.csv acme 10.9.0.1").exit_code == 2
  })
}

test "one customer's unreadable row leaves another with no answer too" with scenarios {
  with_table(["acme,10.0.0.0/8,office,,HQ,,", "birch,10.9.0.1/16,remote,,,,"], () => {
    expect run_command("locate table.csv acme 10.1.0.1")
      == refused(["table.csv:3: \"10.9.0.1/16\" isn't a network: 10.9.0.1/16 has host bits set"])
  })
}

test "a list of phones that can't be read stops the check, and names each bad row" with scenarios {
  with_table(["acme,10.9.0.0/16,remote,,,,"], () => {
    write_phones("phones.csv", ["acme,,10.9.0.1", "acme,Al,10.9.0.1", "acme,Bo,x"])
    expect run_command("check table.csv --phones phones.csv") == refused([
      "phones.csv:2: the customer or the phone is blank",
      "phones.csv:4: \"x\" isn't one IP address",
    ])
  })
}

test "export refuses the files and options that check does, in the same words" with scenarios {
  with_table([], () => {
    write_table("bad.csv", ["acme,10.9.0.1/16,remote,,,,"])
    arguments =
      each("missing.csv", "bad.csv", "table.csv --phones bad.csv", "table.csv --previous bad.csv")
    outcome = run_command("export {arguments}")
    expect outcome.exit_code == 2 and outcome == run_command("check {arguments}")

    option = each("--phones", "--previous")
    repeated = run_command("export table.csv {option} a.csv {option} b.csv")
    expect repeated.stdout == "" and repeated.exit_code == 2
    expect repeated.stderr.contains("was given twice")
  })
}

// ## Stray quotes

test "ditto marks can't make a remote row vanish into the office row above it" with scenarios {
  rows: List<Text> = [
    "acme,10.0.0.0/8,office,Main,North,,",
    `acme,10.1.0.0/16,office,Main,North,2,"`,
    `acme,10.9.0.0/16,remote,,,,"`,
  ]

  with_table(rows, () => {
    expect run_command("locate table.csv acme 10.9.0.1")
      == refused(["table.csv:3: a quoted cell spans lines, and may hide a row"])
  })
}

test "stray quotes of several shapes can't make a remote row vanish" with scenarios {
  (header, office) = (table_text([]).trim(), "acme,10.0.0.0/16,office,Main,North,2,")
  (other, pool) = ("acme,10.1.0.0/16,office", "acme,10.0.9.0/24,remote")
  lines: List<Text> = each(
    // Ditto marks stand for the campus, the building and the floor.
    [header, office, other + `,",",",`, pool + `,",",",`],
    // A quote is left open before a comma, and an inch mark closes it.
    [header + ",note", office + `,"Smith, J`, pool + `,,,,,rack 19"`],
    // The row between two ditto marks lacks its blank cells.
    [header, office + `"`, pool, other + `,Main,North,2,"`],
    // The quote is left open in the header.
    [header + `,"note`, pool + `,,,,,rack 19"`, office + ","],
    // The line between two ditto marks ends with just a CR.
    [header, office + "\"\r" + pool + `,,,,"`],
  )

  with_table([], () => {
    write_file("table.csv", lines.join("\n"))
    outcome = run_command("locate table.csv acme 10.0.9.1")
    expect outcome.stdout == "" and outcome.exit_code == 2
    expect outcome.stderr.ends_with("may hide a row\n")
  })
}

test "a table whose ditto marks may hide a row isn't exported" with scenarios {
  rows: List<Text> = [
    "acme,10.0.0.0/8,office,,HQ,,",
    `acme,10.1.0.0/16,office,,HQ,2,"`,
    `acme,10.9.0.0/16,remote,,,,"`,
  ]

  with_table(rows, () => {
    expect run_command("export table.csv")
      == refused(["table.csv:3: a quoted cell spans lines, and may hide a row"])
  })
}
