// Reads a vendor's table from CSV.
import ./customer_names { customer_key }
import ./entries { Entry, Kind }
import ./places { Place }
import ./range_table { LinesByCustomer, RangeTable, has_entry }
import ./ranges { Reading }
import ./sheets { Problem, Row, Unreadable }

const columns: List<Str> = ["network", "customer", "kind", "campus", "building", "floor", "room"]
const place_columns: List<Str> = ["campus", "building", "floor", "room"]

type BadRow { message: Text }

// Fails unless every row can be read, since a skipped row could leave a wrong answer behind.
pub fn read(text: Str) -> RangeTable {
  // Every row reaches its own customer, and a customer has no other entries.
  claim if succeeds {
    any group_rows(rows, readings) returned _ {
      every customer: Text {
        every entry: Entry {
          result.entries_of(customer).has(entry) == is_written(rows, readings, customer, entry)
        }
      }
    }
  }

  // No answer can send help to a place such as building "N/A".
  claim if succeeds {
    every customer: Text {
      every entry in result.entries_of(customer) {
        every part in entry.place.parts { not sheets.is_placeholder(part.name) }
      }
    }
  }

  claim before group_rows(grouped, _) {
    any sheets.read(given, _, _) returned found { given == text and found == grouped }
  }

  // Each row is paired with what Python made of its own network.
  claim before group_rows(rows, readings) {
    any ranges.read_all(texts) returned found {
      texts == rows.map(row => row.cells[0]) and found == readings
    }
  }

  claim fails == (sheets.read failed _ or group_rows failed _)

  // The rows are large, and are freed before the index is built.
  sheet = sheets.read(text, columns, optional: place_columns)
  lines_by_customer = group_rows(sheet, ranges.read_all(sheet.map(row => row.cells[0])))
  RangeTable.indexing(lines_by_customer)
}

spec fn is_written(rows: [Row], readings: [Reading], customer: Text, entry: Entry) -> Bool {
  any at in 0..min(rows.size, readings.size) { says(rows[at].cells, readings[at], customer, entry) }
}

// `readings` has what Python made of each row's network.
fn group_rows(rows: [Row], readings: [Reading]) -> LinesByCustomer {
  proved require readings.size == rows.size
  claim succeeds == every at in 0..rows.size { is_readable(rows[at].cells, readings[at]) }
  claim if succeeds {
    every _, lines in result { not lines.is_empty() }
  }

  claim if succeeds {
    every customer: Text {
      every entry: Entry {
        has_entry(result, customer, entry) == is_written(rows, readings, customer, entry)
      }
    }
  }

  var lines_by_customer = Map<Text, Map<Entry, List<Int>>>(), problems = List<Problem>()
  for index, row in rows {
    invariant problems.is_empty()
      == every at in 0..index { is_readable(rows[at].cells, readings[at]) }
    invariant every customer: Text {
      every entry: Entry {
        has_entry(lines_by_customer, customer, entry)
          == any at in 0..index { says(rows[at].cells, readings[at], customer, entry) }
      }
    }

    (customer, entry) = read_row(row.cells, readings[index]) catch e {
      problems.push(Problem { line: row.line, message: e.message })
      continue
    }

    lines_by_customer.get_or_insert(customer, Map()).get_or_insert(entry, []).push(row.line)
  }

  if not problems.is_empty() { fail Unreadable { problems } }

  lines_by_customer
}

// The cells are in the order of `columns`.
spec fn is_readable(cells: [Text], reading: Reading) -> Bool {
  [_, customer, kind, campus, building, floor, room] = cells else return false
  is_office_place = building != "" or (campus != "" and floor == "" and room == "")
  customer != ""
    and not has_control_char(customer)
    and reading is :range(_)
    and (kind.lower_ascii() == "remote" or (kind.lower_ascii() == "office" and is_office_place))
}

// Whether the row gives this customer this entry.
spec fn says(cells: [Text], reading: Reading, customer: Str, entry: Entry) -> Bool {
  [_, name, kind, campus, building, floor, room] = cells else return false
  is_readable(cells, reading)
    and customer == customer_key(name)
    and reading == :range(entry.range)
    and (entry.kind == :remote) == (kind.lower_ascii() == "remote")
    and entry.place == Place.named(campus, building, floor, room)
}

fn read_row(cells: [Text], reading: Reading) -> (Text, Entry) {
  claim succeeds == is_readable(cells, reading)
  claim every customer: Text {
    every entry: Entry {
      says(cells, reading, customer, entry)
        == (succeeds and result.0 == customer and result.1 == entry)
    }
  }

  [network, customer, kind_name, campus, building, floor, room] =
    cells else panic("there's a cell for each column")

  if customer.is_empty() { fail BadRow { message: "the customer is blank" } }
  if has_control_char(customer) {
    fail BadRow { message: "the customer has a control character" }
  }

  range = match reading {
    :range(parsed) => parsed
    :refused(reason) => fail BadRow { message: "\"{network}\" isn't a network: {reason}" }
  }

  kind = Kind.from_name(kind_name.lower_ascii())
    else fail BadRow { message: "the kind is \"{kind_name}\", but must be office or remote" }

  place = Place.named(campus, building, floor, room)
  if kind == :office and building.is_empty() {
    if place.names_a(:floor) or place.names_a(:room) {
      fail BadRow { message: "a floor or a room needs a building" }
    }

    if campus.is_empty() {
      fail BadRow { message: "an office range needs a campus or a building" }
    }
  }

  (customer_key(customer), Entry { range, kind, place })
}

// A spreadsheet doesn't show one, so nobody would see that the row was under another customer.
fn has_control_char(name: Str) -> Bool { name.chars.any(char => char.is_unsafe_to_print()) }
