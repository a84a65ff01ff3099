// Turns a table's answers into rows that a dispatch system can load.
import addr { Addr }
import csv
import ./address_spec { position }
import ./entries { Answer }
import ./export_spec {
  are_in_order, covers, is_export_of, is_right, is_untrusted, omits_nothing, prints,
}
import ./faults { Fault }
import ./inspection
import ./phone_list { Phone }
import ./places { Level, Place }
import ./range_table { RangeTable }
import ./ranges { Range }
import ./requests { Request }
import ./spans { Run }
import ./table_lemmas

const header = "customer,network,status,campus,building,floor,room"
const never_exported = "warning: the previous table may never have been exported"

// Every address in the network has this answer, as it's printed.
pub data Row { customer: Text, network: Range, answer: Answer }

// A customer's removes come before its adds, so that its ranges never overlap in between.
pub type Action = remove | add
pub data Step { action: Action, row: Row }

// The lines are safe to load, even if the table has faults.
pub data Export { lines: List<Text>, fault_count: Int, doubts_previous: Bool }

// Returns the lines for standard error.
pub fn Export.notices(self) -> List<Text> {
  // The warning is there exactly when the previous table is in doubt.
  claim result.size == [@doubts_previous, @fault_count > 0].count(is_due => is_due)
  claim if @doubts_previous { result[0] == never_exported }

  var notices = List<Text>()
  if @doubts_previous { notices.push(never_exported) }
  if @fault_count > 0 { notices.push(faults.describe_count(@fault_count)) }
  notices
}

// The failure for a table none of whose answers can be trusted.
pub type Untrusted = empty | no_office(customers: Set<Text>)

// Returns the first line of each fault that stops the export.
pub fn Untrusted.headlines(self) -> List<Text> {
  match self {
    :empty => [Fault.empty.headline()]
    :no_office(customers) =>
      customers.keys().sorted().map(customer => Fault.no_office(customer, rows: []).headline())
  }
}

fn reason_to_stop(table: RangeTable, phones: [Phone]) -> Untrusted? {
  claim (result is not none) == is_untrusted(table, phones)

  if table.is_empty() { return :empty }

  customers = inspection.customers_without_office(table, phones)
  if customers.is_empty() { none } else { :no_office(customers) }
}

pub fn prepare(request: Request) -> Export {
  claim fails == is_untrusted(request.table, request.phones)

  // Whatever would stop a table's export brings a warning when that table is the previous one.
  claim if succeeds {
    result.doubts_previous
      == (request.previous is some(earlier) and is_untrusted(earlier, request.phones))
  }

  // The phones and `in_use` have no say in the lines.
  claim if succeeds and request.previous is none {
    any full_lines(given) returned lines {
      identical(given, request.table) and lines == result.lines
    }
  }

  claim if succeeds and request.previous is some(earlier) {
    any changed_lines(from, to) returned lines {
      identical(from, earlier) and identical(to, request.table) and lines == result.lines
    }
  }

  Request { table, previous, phones, in_use, .. } = request
  if reason_to_stop(table, phones) is some(reason) { fail reason }

  // Nothing records what was loaded, but a table whose export would be stopped probably wasn't.
  doubts_previous = previous is some(earlier) and reason_to_stop(earlier, phones) is not none

  fault_count = inspection.faults_to_report(table, phones, in_use).faults.size
  lines = if previous is some(earlier) { changed_lines(earlier, table) } else { full_lines(table) }
  Export { lines, fault_count, doubts_previous }
}

// Returns the rows by customer, and then by address. None of a customer's overlap.
pub fn rows_of(table: RangeTable) -> List<Row> {
  claim is_export_of(result, table)

  customers = table.customers.keys().sorted()
  var rows = List<Row>()
  for at, customer in customers {
    invariant every row in rows { is_right(row, table) and customers[..at].has(row.customer) }
    invariant every done in customers[..at] { omits_nothing(rows, table, done) }
    invariant are_in_order(rows)

    prove every done in customers[..at] { done < customer }
    rows.append(of_customer(table, customer))
  }

  prove every customer: Text {
    customers.has(customer) or table.entries_of(customer).size == 0
  }

  rows
}

fn of_customer(table: RangeTable, customer: Str) -> List<Row> {
  claim every row in result { is_right(row, table) and row.customer == customer }
  claim omits_nothing(result, table, customer)
  claim are_in_order(result)

  runs = answered_runs(table, customer)
  var rows = List<Row>()
  for at, run in runs {
    invariant every row in rows { is_right(row, table) and row.customer == customer }
    invariant are_in_order(rows)
    invariant every row in rows {
      every later in at..runs.size {
        position(row.network.last()) < position(runs[later].span.first)
      }
    }

    invariant every done in runs[..at] {
      every address: Addr {
        if done.span.holds(address) and not ranges.is_mapped(address) {
          any row in rows { covers(row, customer, address) }
        }
      }
    }

    rows.append(of_run(customer, run))
  }

  rows
}

fn of_run(customer: Str, run: Run<Answer>) -> List<Row> {
  proved require run.span.holds(run.span.first)
  claim every row in result {
    row.customer == customer
      and row.answer == run.value
      and not ranges.is_mapped(row.network.first)
      and run.span.holds(row.network.first)
      and run.span.holds(row.network.last())
      and every address: Addr {
        if row.network.contains_exact(address) { run.span.holds(address) }
      }
  }

  claim every address: Addr {
    if run.span.holds(address) and not ranges.is_mapped(address) {
      any row in result { covers(row, customer, address) }
    }
  }

  claim are_in_order(result)

  // Cutting up an IPv6 range can leave ::ffff:0:0/96, which would be read as all of IPv4.
  networks = run.span.blocks().filter(block => not ranges.is_mapped(block.first))
  prove spans.are_ascending(networks)
  prove every block: Range {
    every address: Addr {
      if ranges.is_mapped(block.first) and block.contains_exact(address) {
        ranges.is_mapped(address)
      }
    }
  } by {
    address_spec.mapped_range_stays_mapped(block, address)
  }

  networks.map(network => Row { customer, network, answer: run.value })
}

// Answers that are printed alike are one answer to whoever loads them, so they're joined too.
//
// Unlike the report's runs, these are meant to keep any IPv4-mapped addresses at their ends.
// Trimming those would split a block such as ::/80 into many rows, and an export has the fewest
// that it can. So `of_run` only drops a block that has no other addresses.
fn answered_runs(table: RangeTable, customer: Str) -> List<Run<Answer>> {
  claim spans.are_in_order(result)
  claim every run in result {
    run.span.holds(run.span.first) and every address: Addr {
      if run.span.holds(address) { prints(table, customer, address, run.value) }
    }
  }

  claim every address: Addr {
    if any entry in table.entries_of(customer) { entry.covers(address) } {
      any run in result { run.span.holds(address) }
    }
  }

  networks = table.listing(customer).directory.ranges()
  runs = spans.survey(networks, address => {
    answer = table.locate(customer, address)
    if answer == :unlisted { none } else { some(answer.as_printed()) }
  })

  proof table_lemmas.ranges_decide_answers(table, customer, networks)
  runs
}

// Returns what turns one export into the other, by customer.
pub fn steps_between(before: [Row], after: [Row]) -> List<Step> {
  claim export_spec.are_the_difference(result, before, after)
  claim export_spec.removes_come_first(result)

  var steps = rows_only_in(before, after).map(row => Step { action: :remove, row })
    + rows_only_in(after, before).map(row => Step { action: :add, row })

  // The sort is stable, so each customer's steps keep their order.
  steps.sort_by(step => step.row.customer[..])
  steps
}

fn rows_only_in(rows: [Row], others: [Row]) -> List<Row> {
  claim every row: Row { result.has(row) == (rows.has(row) and not others.has(row)) }

  shared = Set.of(others)
  rows.filter(row => not shared.has(row))
}

fn full_lines(table: RangeTable) -> List<Text> {
  claim any rows_of(_) returned rows {
    is_export_of(rows, table) and result == [header] + rows.map(row => row.line())
  }

  [header] + rows_of(table).map(row => row.line())
}

fn changed_lines(previous: RangeTable, table: RangeTable) -> List<Text> {
  claim any steps_between(before, after) returned steps {
    is_export_of(before, previous)
      and is_export_of(after, table)
      and result == ["action,{header}"] + steps.map(step => step.line())
  }

  steps = steps_between(rows_of(previous), rows_of(table))
  ["action,{header}"] + steps.map(step => step.line())
}

fn Step.line(self) -> Text { "{@action},{@row.line()}" }

fn Row.line(self) -> Text {
  (status, place) = match @answer {
    :remote => ("remote", Place.named(""))
    :disputed(place) => ("conflict", place)
    :located(place) => (if @answer.is_too_vague() { "vague" } else { "office" }, place)
    :unlisted => panic("an unlisted address is in no row")
  }

  var cells: List<Text> = [@customer, "{@network}", status], line = ""
  for level in Level.all { cells.push(place.name_of(level) else "") }
  csv.add_exact_row(edit line, cells, ',', line_ending: :lf)
  line.trim_suffix("\n")
}
