// The tests in this folder run the real main, and the real Python, on a simulated machine.
import server/scenarios { CommandResult, write_file }
import /src/main
import /src/samples { table_text }

pub const check_in_use = "check table.csv --phones phones.csv --in-use"
pub const export_in_use = "export table.csv --phones phones.csv --in-use"
pub const export_header = "customer,network,status,campus,building,floor,room"
pub const never_exported = "warning: the previous table may never have been exported\n"

// ## Files

pub fn with_table(rows: [Text], scene: fn()) {
  scenarios.run(main.main, autostart: false, () => {
    write_table("table.csv", rows)
    scene()
  })
}

pub fn with_phones(rows: [Text], phones: [Text], scene: fn()) {
  with_table(rows, () => {
    write_phones("phones.csv", phones)
    scene()
  })
}

pub fn write_table(name: Str, rows: [Text]) {
  write_file(name, table_text(rows.map(row => row[..])))
}

pub fn write_phones(name: Str, phones: [Text]) {
  write_file(name, "customer,phone,address\n" + phones.map(phone => "{phone}\n").join(""))
}

// ## How a command ends

pub fn printed(exit_code: u8, lines: [Str]) -> CommandResult {
  CommandResult { exit_code, stdout: lines.join("\n") + "\n" }
}

pub fn refused(messages: [Str]) -> CommandResult {
  CommandResult { exit_code: 2, stderr: messages.map(text => "phone-audit: {text}\n").join("") }
}

pub fn stopped(headlines: [Str]) -> CommandResult {
  CommandResult { exit_code: 2, stderr: headlines.join("\n") + "\n" }
}

pub fn exported(lines: [Str], stderr: Str = "") -> CommandResult {
  CommandResult { ..printed(0, lines), stderr }
}
