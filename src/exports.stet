// Turns a table's answers into rows that a dispatch system can load.
import csv
import ./entries { Answer }
import ./places { Level, Place }
import ./range_table { RangeTable }
import ./ranges { Range }
import ./spans { Run }

const header = "customer,network,status,campus,building,floor,room"

// Every address in the network has this answer.
pub data Row { customer: Text, network: Range, answer: Answer }

// Returns the rows by customer, and then by address. None of a customer's overlap.
pub fn rows_of(table: RangeTable) -> List<Row> {
  var rows = List<Row>()
  for customer in table.customers.keys().sorted() {
    for run in answered_runs(table, customer) {
      for network in run.span.blocks() { rows.push(Row { customer, network, answer: run.value }) }
    }
  }

  rows
}

fn answered_runs(table: RangeTable, customer: Str) -> List<Run<Answer>> {
  spans.survey(table.listing(customer).directory.ranges(), address => {
    answer = table.locate(customer, address)
    if answer == :unlisted { none } else { some(answer) }
  })
}

pub fn full_lines(table: RangeTable) -> List<Text> {
  [header] + rows_of(table).map(row => row.line())
}

fn Row.line(self) -> Text {
  (status, place) = match @answer {
    :remote => ("remote", Place.named(""))
    :disputed(place) => ("conflict", place)
    :located(place) => (if @answer.is_too_vague() { "vague" } else { "office" }, place)
    :unlisted => panic("an unlisted address is in no row")
  }

  var cells: List<Text> = [@customer, "{@network}", status], line = ""
  for level in Level.all { cells.push(place.name_of(level) else "") }
  csv.add_exact_row(edit line, cells, ',', line_ending: :lf)
  line.trim_suffix("\n")
}
