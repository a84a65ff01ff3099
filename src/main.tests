// Tests of the command line and of lost output. What the commands answer is tested in end_to_end/.
import server/scenarios { run_command, start_command }
import ./end_to_end/helpers { printed, with_table, write_phones }

test "check and export each explain their options in their own words" with scenarios {
  with_table([], () => {
    expect run_command("check --help") == printed(0, [
      "usage: phone-audit check [options] TABLE",
      "print the table's faults",
      "  --previous TABLE  also show whose location would change from this table",
      "  --phones FILE     also check these phones, and name those that would change",
      "  --in-use          pass over vague ranges that none of those phones is in",
      "  -h, --help",
    ])

    expect run_command("export --help") == printed(0, [
      "usage: phone-audit export [options] TABLE",
      "print every answer as CSV to load",
      "  --previous TABLE  print only the rows to remove and add, if this table's are loaded",
      "  --phones FILE     also check these phones, which never changes a row",
      "  --in-use          don't count vague ranges that none of those phones is in",
      "  -h, --help",
    ])
  })
}

test "a wrong command line exits with 2, which can't be taken for a verdict" with scenarios {
  with_table([], () => {
    outcome = run_command(each("check", "check table.csv --previos table.csv", "locate table.csv"))
    expect outcome.exit_code == 2 and outcome.stdout == ""
  })
}

test "an option that's given twice is refused, so that no file is passed over" with scenarios {
  with_table([], () => {
    write_phones("lost.csv", ["acme,Al,10.0.0.1"])
    write_phones("none.csv", [])
    options = each("--phones lost.csv --phones none.csv", "--previous x --previous table.csv")
    outcome = run_command("check table.csv {options}")
    expect outcome.stdout == "" and outcome.exit_code == 2
    expect outcome.stderr.contains("was given twice")
  })
}

test "a reader that goes away ends the tool with 141" with scenarios {
  with_table([], () => {
    process = start_command("locate table.csv acme 10.0.0.1")
    process.close_output()
    expect process.wait_for_exit(1m) == 141
  })
}

test "a reader that goes away ends an export with 141" with scenarios {
  with_table(["acme,10.1.0.0/16,office,Main,,,"], () => {
    process = start_command("export table.csv")
    process.close_output()
    expect process.wait_for_exit(1m) == 141
  })
}
