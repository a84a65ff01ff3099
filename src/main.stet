// phone-audit: checks the tables that turn a phone's network address into an emergency location.
import cli
import io
import printf
import system
import ./audit { Outcome }
import ./phones
import ./range_table { RangeTable }
import ./ranges
import ./sheets { Unreadable }

// Checks the tables that turn an office phone's network address into an emergency location.
type Command =
  | check(table: cli.File, CheckOptions)                    // print the table's faults
  | locate(table: cli.File, customer: Text, address: Text)  // print one address's location

data CheckOptions {
  previous: cli.File?,  // also show whose location would change from this table
  phones: cli.File?,    // also check these phones, and name those that would change
}

Command is cli.Cli
CheckOptions is cli.Cli { previous as "--previous TABLE", phones as "--phones FILE" }

const exit_faults: u8 = 1
const exit_bad_input: u8 = 2
const exit_lost_output: u8 = 3

type BadInput { messages: List<Text> }

fn load<T: Owned>(file: cli.File, parse: fn(Str) -> T fails Unreadable) -> T {
  text = io.read_text(file.path()) catch e { fail BadInput { messages: [e.unquoted()] } }
  parse(text) catch e {
    fail BadInput { messages: e.problems.map(p => "{file}:{p.line}: {p.message}") }
  }
}

fn check(file: cli.File, options: CheckOptions) -> Outcome {
  table = load(file, RangeTable.read)
  previous = options.previous.map(named => load(named, RangeTable.read))
  inventory = options.phones.map(named => load(named, phones.read))
  audit.report(table, previous, inventory)
}

fn locate(file: cli.File, customer: Str, address_text: Str) -> Outcome {
  address = ranges.read_all([sheets.tidy(address_text)])[0].address()
    else fail BadInput { messages: ["\"{address_text}\" isn't one IP address"] }

  table = load(file, RangeTable.read)
  answer = table.locate(range_table.customer_key(customer), address)
  Outcome { lines: ["{answer}"], has_faults: not answer.is_usable() }
}

fn run(command: Command) -> Outcome {
  match command {
    :check(file, options) => check(file, options)
    :locate(file, customer, address) => locate(file, customer, address)
  }
}

fn complain(message: Str) { Log.line("phone-audit: {system.unquoted_line(message)}") }

fn main() -> u8 {
  command = cli.read<Command>("phone-audit") catch e { return cli.report(e) }
  outcome = run(command) catch e {
    for message in e.messages { complain(message) }
    return exit_bad_input
  }

  // Names come from customers, so they mustn't be able to redraw the terminal.
  io.with_stdout(add => {
    for line in outcome.lines { add("{printf.replace_control_chars(line)}\n") }
  }) catch e {
    complain("the output is incomplete: {e}")
    return exit_lost_output
  }

  if outcome.has_faults { exit_faults } else { 0 }
}
