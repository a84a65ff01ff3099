// Turns a table's answers into rows that a dispatch system can load.
import csv
import ./audit { Outcome }
import ./entries { Answer }
import ./faults
import ./phones { Phone }
import ./places { Level, Place }
import ./range_table { RangeTable }
import ./ranges { Range }
import ./spans { Run }

const header = "customer,network,status,campus,building,floor,room"

// Every address in the network has this answer, as it's printed.
pub data Row { customer: Text, network: Range, answer: Answer }

// A customer's removes come before its adds, so that its ranges never overlap in between.
pub type Action = remove | add
pub data Step { action: Action, row: Row }

// The failure for a table none of whose answers can be trusted. It has each reason's first line.
pub data Untrusted { headlines: List<Text> }

pub fn report(table: RangeTable, previous: RangeTable?, inventory: List<Phone>?) -> Outcome {
  found = faults.find(table, inventory)
  stopping = found.filter(fault => fault is :empty | :no_office(_, _))
  if not stopping.is_empty() {
    fail Untrusted { headlines: stopping.map(fault => fault.headline()) }
  }

  notice = if found.is_empty() { none } else { some(faults.summarize(found)) }
  lines = if previous is some(earlier) { changed_lines(earlier, table) } else { full_lines(table) }
  Outcome { lines, has_faults: false, notice }
}

// Returns the rows by customer, and then by address. None of a customer's overlap.
pub fn rows_of(table: RangeTable) -> List<Row> {
  var rows = List<Row>()
  for customer in table.customers.keys().sorted() {
    for run in answered_runs(table, customer) {
      // Cutting up an IPv6 range can leave ::ffff:0:0/96, which would be read as all of IPv4.
      for network in run.span.blocks().filter(block => not ranges.is_mapped(block.first)) {
        rows.push(Row { customer, network, answer: run.value })
      }
    }
  }

  rows
}

// Answers that are printed alike are one answer to whoever loads them, so they're joined too.
fn answered_runs(table: RangeTable, customer: Str) -> List<Run<Answer>> {
  spans.survey(table.listing(customer).directory.ranges(), address => {
    answer = table.locate(customer, address)
    if answer == :unlisted { none } else { some(answer.as_printed()) }
  })
}

// Returns what turns one export into the other, by customer.
pub fn steps_between(before: [Row], after: [Row]) -> List<Step> {
  var steps = rows_only_in(before, after).map(row => Step { action: :remove, row })
    + rows_only_in(after, before).map(row => Step { action: :add, row })

  // The sort is stable, so each customer's steps keep their order.
  steps.sort_by(step => step.row.customer[..])
  steps
}

fn rows_only_in(rows: [Row], others: [Row]) -> List<Row> {
  shared = Set.of(others)
  rows.filter(row => not shared.has(row))
}

fn full_lines(table: RangeTable) -> List<Text> { [header] + rows_of(table).map(row => row.line()) }

fn changed_lines(previous: RangeTable, table: RangeTable) -> List<Text> {
  steps = steps_between(rows_of(previous), rows_of(table))
  ["action,{header}"] + steps.map(step => "{step.action},{step.row.line()}")
}

fn Row.line(self) -> Text {
  (status, place) = match @answer {
    :remote => ("remote", Place.named(""))
    :disputed(place) => ("conflict", place)
    :located(place) => (if @answer.is_too_vague() { "vague" } else { "office" }, place)
    :unlisted => panic("an unlisted address is in no row")
  }

  var cells: List<Text> = [@customer, "{@network}", status], line = ""
  for level in Level.all { cells.push(place.name_of(level) else "") }
  csv.add_exact_row(edit line, cells, ',', line_ending: :lf)
  line.trim_suffix("\n")
}
