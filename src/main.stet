// phone-audit: checks the tables that turn a phone's network address into an emergency location.
import cli
import io
import printf
import system
import ./answer_spec
import ./audit
import ./customer_names { customer_key }
import ./entries { Answer }
import ./exports { Untrusted }
import ./phone_list { Phone }
import ./range_table { RangeTable }
import ./ranges
import ./report_spec
import ./requests { Request }
import ./sheets { Unreadable }
import ./table_file

// Checks the tables that turn an office phone's network address into an emergency location.
type Command =
  | check(table: cli.File, Options)                         // print the table's faults
  | locate(table: cli.File, customer: Text, address: Text)  // print one address's location
  | export(table: cli.File, ExportOptions)                  // print every answer as CSV to load

data Options {
  previous: cli.File?,  // also show whose location would change from this table
  phones: cli.File?,    // also check these phones, and name those that would change
  in_use: Bool,         // pass over vague ranges that none of those phones is in
} where phones is not none or not in_use, "--in-use needs --phones"

// A field's comment is its help, so `export` declares the same options again in its own words.
data ExportOptions {
  previous: cli.File?,  // print only the rows to remove and add, if this table's are loaded
  phones: cli.File?,    // also check these phones, which never changes a row
  in_use: Bool,         // don't count vague ranges that none of those phones is in
} where phones is not none or not in_use, "--in-use needs --phones"

Command is cli.Cli
Options is cli.Cli { previous as "--previous TABLE", phones as "--phones FILE" }
ExportOptions is cli.Cli { previous as "--previous TABLE", phones as "--phones FILE" }

fn ExportOptions.as_options(self) -> Options {
  claim identical(result.previous, @previous) and identical(result.phones, @phones)
  claim result.in_use == @in_use

  Options { previous: @previous, phones: @phones, in_use: @in_use }
}

const exit_faults: u8 = 1
const exit_bad_input: u8 = 2
const exit_lost_output: u8 = 3

// `lines` go to standard output, and then `notices` to standard error.
data Outcome { lines: List<Text>, notices: List<Text> = [], exit_code: u8 }

type BadInput { messages: List<Text> }

fn load<T: Owned>(file: cli.File, parse: fn(Str) -> T fails Unreadable) -> T {
  text = io.read_text(file.path()) catch e { fail BadInput { messages: [e.unquoted()] } }
  parse(text) catch e {
    fail BadInput { messages: e.problems.map(p => "{file}:{p.line}: {p.message}") }
  }
}

fn load_table(file: cli.File) -> RangeTable {
  claim fails == (io.read_text failed _ or table_file.read failed _)
  claim if succeeds {
    any io.read_text(path, _) returned text {
      identical(path, file.path())
        and any table_file.read(given) returned table { given == text and identical(table, result) }
    }
  }

  load(file, text => table_file.read(text))
}

fn load_phones(file: cli.File) -> List<Phone> {
  claim fails == (io.read_text failed _ or phone_list.read failed _)
  claim if succeeds {
    any io.read_text(path, _) returned text {
      identical(path, file.path())
        and any phone_list.read(given) returned phones { given == text and phones == result }
    }
  }

  load(file, text => phone_list.read(text))
}

fn load_request(file: cli.File, options: Options) -> Request {
  claim fails == (load_table failed _ or load_phones failed _)

  // The request has the files that were named, each in its own role.
  claim if succeeds {
    any load_table(named) returned loaded {
      identical(named, file) and identical(loaded, result.table)
    }
  }

  claim if succeeds {
    if options.previous is some(wanted) {
      any load_table(named) returned loaded {
        identical(named, wanted) and identical(some(loaded), result.previous)
      }
    } else {
      result.previous is none
    }
  }

  claim if succeeds {
    if options.phones is some(wanted) {
      result.has_phone_list and any load_phones(named) returned loaded {
        identical(named, wanted) and result.phones == loaded
      }
    } else {
      not result.has_phone_list and result.phones.is_empty()
    }
  }

  claim if succeeds { result.in_use == options.in_use }

  Request {
    table: load_table(file),
    previous: options.previous.map(named => load_table(named)),
    phones: if options.phones is some(named) { load_phones(named) } else { [] },
    has_phone_list: options.phones is not none,
    in_use: options.in_use,
  }
}

fn check(request: Request) -> Outcome {
  claim any audit.report(given) returned report {
    identical(given, request)
      and result.lines == report.lines
      and result.exit_code == if report.has_faults { 1 } else { 0 }
  }

  report = audit.report(request)
  Outcome { lines: report.lines, exit_code: if report.has_faults { exit_faults } else { 0 } }
}

fn export(request: Request) -> Outcome {
  claim fails == exports.prepare failed _
  claim if succeeds {
    result.exit_code == 0 and any exports.prepare(given) returned prepared {
      identical(given, request)
        and result.lines == prepared.lines
        and result.notices == prepared.notices()
    }
  }

  prepared = exports.prepare(request)
  Outcome { notices: prepared.notices(), lines: prepared.lines, exit_code: 0 }
}

fn locate(file: cli.File, customer: Str, address_text: Str) -> Outcome {
  // It prints what the rules give for this file, customer and address, and nothing else.
  claim if succeeds {
    any load_table(named) returned table {
      identical(named, file) and any ranges.read_all(texts) returned readings {
        texts == [sheets.tidy(address_text)]
          and readings.first()?.address() is some(address)
          and any answer: Answer {
            table.gives(customer_key(customer), address, answer)
              and result.lines == ["{answer}"]
              and result.exit_code == if answer_spec.leaves_caller_lost(answer) { 1 } else { 0 }
          }
      }
    }
  }

  claim if load_table failed _ { fails }

  address = ranges.read_all([sheets.tidy(address_text)])[0].address()
    else fail BadInput { messages: ["\"{address_text}\" isn't one IP address"] }

  table = load_table(file)
  answer = table.locate(customer_key(customer), address)
  Outcome { lines: ["{answer}"], exit_code: if answer.is_usable() { 0 } else { exit_faults } }
}

fn run(command: Command) -> Outcome {
  claim if succeeds and command is :check(file, options) {
    any load_request(named, chosen) returned request {
      identical(named, file)
        and identical(chosen, options)
        and any check(given) returned outcome { identical(given, request) and outcome == result }
    }
  }

  claim if succeeds and command is :locate(file, customer, address) {
    any locate(named, name, written) returned outcome {
      identical(named, file) and name == customer and written == address and outcome == result
    }
  }

  claim if succeeds and command is :export(file, options) {
    any load_request(named, chosen) returned request {
      identical(named, file)
        and identical(chosen, options.as_options())
        and any export(given) returned outcome { identical(given, request) and outcome == result }
    }
  }

  claim if load_table failed _ or load_phones failed _ or exports.prepare failed _ { fails }

  match command {
    :check(file, options) => check(load_request(file, options))
    :locate(file, customer, address) => locate(file, customer, address)
    :export(file, options) => export(load_request(file, options.as_options()))
  }
}

fn complain(message: Str) { Log.line("phone-audit: {system.unquoted_line(message)}") }

spec fn printed_form(lines: [Text]) -> [u8] {
  lines.flat_map(line => "{printf.replace_control_chars(line)}\n".bytes)
}

fn print(lines: [Text]) fails io.Error {
  claim if succeeds { io.printed() == printed_form(lines) }

  // Names come from customers, so they mustn't be able to redraw the terminal.
  io.with_stdout(add => for line in lines { add("{printf.replace_control_chars(line)}\n") })
}

// Prints the outcome, and returns the exit code.
fn finish(outcome: Outcome) -> u8 {
  claim if print failed _ {
    result == 3
  } else {
    io.printed() == printed_form(outcome.lines) and result == outcome.exit_code
  }

  print(outcome.lines) catch e {
    complain("the output is incomplete: {e}")
    return exit_lost_output
  }

  for notice in outcome.notices { io.print_error(notice) }
  outcome.exit_code
}

fn perform(command: Command) -> u8 {
  claim run(command) called

  // A table passes only if it lists an address, and has no conflict or remote desk. Without
  // --in-use, it has no vague address either.
  claim if command is :check(file, options) and result == 0 {
    any load_table(named) returned table {
      identical(named, file)
        and table.lists_an_address()
        and table.has_no_clash()
        and (options.in_use or table.has_no_vague_address())
    }
  }

  // With or without --in-use, it passes only if a dispatcher could act on every listed phone.
  claim if command is :check(file, options) and options.phones is some(wanted) and result == 0 {
    any load_table(named) returned table {
      identical(named, file) and any load_phones(source) returned phones {
        identical(source, wanted) and report_spec.finds_every_phone(table, phones)
      }
    }
  }

  // Unless output was lost, all of the outcome is printed, and it decides the exit code.
  claim every run(_) returned outcome {
    if print failed _ {
      result == 3
    } else {
      io.printed() == printed_form(outcome.lines) and result == outcome.exit_code
    }
  }

  // Input that can't be used gives no answers, and nor does a table that can't be trusted.
  claim if run failed _ or load_table failed _ or load_phones failed _ or exports.prepare failed _ {
    result == 2 and print never called
  }

  outcome = run(command) catch e {
    match e {
      BadInput(input) => for message in input.messages { complain(message) }
      Untrusted(reason) => for headline in reason.headlines() { io.print_error(headline) }
    }

    return exit_bad_input
  }

  finish(outcome)
}

fn main() -> u8 {
  claim cli.read<Command>(_, _, _, _, _) called
  claim after cli.read<Command>(_, _, _, _, _) returned command {
    any perform(given) returned code { identical(given, command) and code == result }
  }

  command = cli.read<Command>("phone-audit", reject_repeats: true) catch e { return cli.report(e) }
  perform(command)
}
