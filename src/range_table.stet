// A vendor's table of ranges, read from CSV.
import addr { Addr }
import unicode
import ./directory { Directory }
import ./entries { Answer, Entry, Kind }
import ./places { Place }
import ./ranges { Reading }
import ./sheets { Problem, Unreadable }

const columns: List<Str> = ["network", "customer", "kind", "campus", "building", "floor", "room"]

// Customers reuse the same private ranges, so each has its own listing. `lines` says where in the
// file each entry was written.
pub data Listing { directory: Directory, lines: Map<Entry, List<Int>> }
pub type RangeTable { pub readonly customers: Map<Text, Listing> }

const no_rows = Listing { directory: Directory.of([]), lines: Map() }

type BadRow { message: Text }

// Case is ignored, or a remote range under "ACME" wouldn't apply to the offices under "Acme".
pub fn customer_key(name: Str) -> Text { unicode.name_key(sheets.tidy(name)) }

// Fails unless every row can be read, since a skipped row could leave a wrong answer behind.
pub fn RangeTable.read(text: Str) -> RangeTable {
  rows = sheets.read(text, columns)
  readings = ranges.read_all(rows.map(row => row.cells[0]))

  var lines_by_customer = Map<Text, Map<Entry, List<Int>>>(), problems = List<Problem>()
  for index, row in rows {
    (customer, entry) = read_row(row.cells, readings[index]) catch e {
      problems.push(Problem { line: row.line, message: e.message })
      continue
    }

    lines_by_customer.get_or_insert(customer, Map()).get_or_insert(entry, []).push(row.line)
  }

  if not problems.is_empty() { fail Unreadable { problems } }

  var customers = Map<Text, Listing>()
  for customer, lines in lines_by_customer {
    customers[customer] = Listing { directory: Directory.of(lines.keys()), lines }
  }

  RangeTable { customers }
}

fn read_row(cells: [Text], reading: Reading) -> (Text, Entry) {
  [network, customer, kind_name, campus, building, floor, room] =
    cells else panic("there's a cell for each column")

  if customer.is_empty() { fail BadRow { message: "the customer is blank" } }
  range = match reading {
    :range(parsed) => parsed
    :refused(reason) => fail BadRow { message: "\"{network}\" isn't a network: {reason}" }
  }

  kind = Kind.from_name(kind_name.lower_ascii())
    else fail BadRow { message: "the kind is \"{kind_name}\", but must be office or remote" }

  place = Place.named(campus, building, floor, room)
  if kind == :office and building.is_empty() {
    if place.names_a(:floor) or place.names_a(:room) {
      fail BadRow { message: "a floor or a room needs a building" }
    }

    if campus.is_empty() {
      fail BadRow { message: "an office range needs a campus or a building" }
    }
  }

  (customer_key(customer), Entry { range, kind, place })
}

// `customer` is a `customer_key`. One that isn't in the table has an empty listing.
pub fn RangeTable.listing(self, customer: Str) -> read Listing {
  @customers.get(customer) else no_rows
}

pub fn RangeTable.locate(self, customer: Str, address: Addr) -> Answer {
  @listing(customer).directory.locate(address)
}
