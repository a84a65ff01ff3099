// A vendor's table of ranges, read from CSV.
import addr { Addr }
import ./answer_spec
import ./clash_spec
import ./customer_names { customer_key }
import ./directory { Directory }
import ./entries { Answer, Clash, Entry, Kind }
import ./places { Place }
import ./ranges { Range, Reading }
import ./sheets { Problem, Row, Unreadable }
import ./spans

const columns: List<Str> = ["network", "customer", "kind", "campus", "building", "floor", "room"]
const place_columns: List<Str> = ["campus", "building", "floor", "room"]

// Customers reuse the same private ranges, so each has its own listing. `lines` says where in the
// file each entry was written.
pub data Listing { directory: Directory, lines: Map<Entry, List<Int>> }

pub type RangeTable { pub readonly customers: Map<Text, Listing> }
  claim every _, listing in @customers { listing.directory.entries.size > 0 }

const no_rows = Listing { directory: Directory.of([]), lines: Map() }

type LinesByCustomer = Map<Text, Map<Entry, List<Int>>>
type BadRow { message: Text }

// Fails unless every row can be read, since a skipped row could leave a wrong answer behind.
pub fn RangeTable.read(text: Str) -> RangeTable {
  // Every row reaches its own customer, and a customer has no other entries.
  claim if succeeds {
    any group_rows(rows, readings) returned _ {
      every customer: Text {
        every entry: Entry {
          result.entries_of(customer).has(entry) == is_written(rows, readings, customer, entry)
        }
      }
    }
  }

  // No answer can send help to a place such as building "N/A".
  claim if succeeds {
    every customer: Text {
      every entry in result.entries_of(customer) {
        every part in entry.place.parts { not sheets.is_placeholder(part.name) }
      }
    }
  }

  claim before group_rows(grouped, _) {
    any sheets.read(given, _, _) returned found { given == text and found == grouped }
  }

  // Each row is paired with what Python made of its own network.
  claim before group_rows(rows, readings) {
    any ranges.read_all(texts) returned found {
      texts == rows.map(row => row.cells[0]) and found == readings
    }
  }

  claim fails == (sheets.read failed _ or group_rows failed _)

  // The rows are large, and are freed before the index is built.
  sheet = sheets.read(text, columns, optional: place_columns)
  lines_by_customer = group_rows(sheet, ranges.read_all(sheet.map(row => row.cells[0])))
  RangeTable.indexing(lines_by_customer)
}

spec fn is_written(rows: [Row], readings: [Reading], customer: Text, entry: Entry) -> Bool {
  any at in 0..min(rows.size, readings.size) { says(rows[at].cells, readings[at], customer, entry) }
}

// `readings` has what Python made of each row's network.
fn group_rows(rows: [Row], readings: [Reading]) -> LinesByCustomer {
  proved require readings.size == rows.size
  claim succeeds == every at in 0..rows.size { is_readable(rows[at].cells, readings[at]) }
  claim if succeeds {
    every _, lines in result { not lines.is_empty() }
  }

  claim if succeeds {
    every customer: Text {
      every entry: Entry {
        is_listed(result, customer, entry) == is_written(rows, readings, customer, entry)
      }
    }
  }

  var lines_by_customer = Map<Text, Map<Entry, List<Int>>>(), problems = List<Problem>()
  for index, row in rows {
    invariant problems.is_empty()
      == every at in 0..index { is_readable(rows[at].cells, readings[at]) }
    invariant every customer: Text {
      every entry: Entry {
        is_listed(lines_by_customer, customer, entry)
          == any at in 0..index { says(rows[at].cells, readings[at], customer, entry) }
      }
    }

    (customer, entry) = read_row(row.cells, readings[index]) catch e {
      problems.push(Problem { line: row.line, message: e.message })
      continue
    }

    lines_by_customer.get_or_insert(customer, Map()).get_or_insert(entry, []).push(row.line)
  }

  if not problems.is_empty() { fail Unreadable { problems } }

  lines_by_customer
}

spec fn is_listed(lines_by_customer: LinesByCustomer, customer: Text, entry: Entry) -> Bool {
  lines_by_customer.get(customer) is some(lines) and lines.has(entry)
}

fn RangeTable.indexing(lines_by_customer: LinesByCustomer) -> RangeTable {
  proved require every _, lines in lines_by_customer { not lines.is_empty() }
  claim every customer: Text {
    every entry: Entry {
      result.entries_of(customer).has(entry) == is_listed(lines_by_customer, customer, entry)
    }
  }

  var customers = Map<Text, Listing>()
  for customer, lines in lines_by_customer {
    invariant every name: Text {
      customers.has(name) == (lines_by_customer.has(name) and not _rest.has(name))
    }

    invariant every name, listing in customers {
      every entry: Entry {
        listing.directory.entries.has(entry) == is_listed(lines_by_customer, name, entry)
      }
    }

    customers[customer] = Listing { directory: Directory.of(lines.keys()), lines }
  }

  RangeTable { customers }
}

// The cells are in the order of `columns`.
spec fn is_readable(cells: [Text], reading: Reading) -> Bool {
  [_, customer, kind, campus, building, floor, room] = cells else return false
  is_office_place = building != "" or (campus != "" and floor == "" and room == "")
  customer != ""
    and not has_control_char(customer)
    and reading is :range(_)
    and (kind.lower_ascii() == "remote" or (kind.lower_ascii() == "office" and is_office_place))
}

// Whether the row gives this customer this entry.
spec fn says(cells: [Text], reading: Reading, customer: Str, entry: Entry) -> Bool {
  [_, name, kind, campus, building, floor, room] = cells else return false
  is_readable(cells, reading)
    and customer == customer_key(name)
    and reading == :range(entry.range)
    and (entry.kind == :remote) == (kind.lower_ascii() == "remote")
    and entry.place == Place.named(campus, building, floor, room)
}

fn read_row(cells: [Text], reading: Reading) -> (Text, Entry) {
  claim succeeds == is_readable(cells, reading)
  claim every customer: Text {
    every entry: Entry {
      says(cells, reading, customer, entry)
        == (succeeds and result.0 == customer and result.1 == entry)
    }
  }

  [network, customer, kind_name, campus, building, floor, room] =
    cells else panic("there's a cell for each column")

  if customer.is_empty() { fail BadRow { message: "the customer is blank" } }
  if has_control_char(customer) {
    fail BadRow { message: "the customer has a control character" }
  }

  range = match reading {
    :range(parsed) => parsed
    :refused(reason) => fail BadRow { message: "\"{network}\" isn't a network: {reason}" }
  }

  kind = Kind.from_name(kind_name.lower_ascii())
    else fail BadRow { message: "the kind is \"{kind_name}\", but must be office or remote" }

  place = Place.named(campus, building, floor, room)
  if kind == :office and building.is_empty() {
    if place.names_a(:floor) or place.names_a(:room) {
      fail BadRow { message: "a floor or a room needs a building" }
    }

    if campus.is_empty() {
      fail BadRow { message: "an office range needs a campus or a building" }
    }
  }

  (customer_key(customer), Entry { range, kind, place })
}

// A spreadsheet doesn't show one, so nobody would see that the row was under another customer.
fn has_control_char(name: Str) -> Bool { name.chars.any(char => char.is_unsafe_to_print()) }

pub fn RangeTable.is_empty(self) -> Bool {
  claim result == not @lists_an_address()

  prove every customer, _ in @customers {
    @entries_of(customer)[0].covers(@entries_of(customer)[0].range.first)
  }

  @customers.is_empty()
}

// `customer` is a `customer_key`. One that isn't in the table has an empty listing.
pub fn RangeTable.listing(self, customer: Str) -> read Listing {
  claim result.directory.entries == @entries_of(customer)

  @customers.get(customer) else no_rows
}

pub spec fn RangeTable.entries_of(self, customer: Str) -> [Entry] {
  if @customers.get(customer) is some(listing) { listing.directory.entries } else { [] }
}

pub spec fn RangeTable.lists_an_address(self) -> Bool {
  opaque
  any customer: Text {
    any address: Addr {
      any entry in @entries_of(customer) { entry.covers(address) }
    }
  }
}

pub spec fn RangeTable.is_office_address(self, customer: Str, address: Addr) -> Bool {
  opaque
  any row in @entries_of(customer) { row.kind == :office and row.covers(address) }
    and every row in @entries_of(customer) { not (row.kind == :remote and row.covers(address)) }
}

pub spec fn RangeTable.has_no_clash(self) -> Bool {
  every customer: Text {
    every range: Range {
      every clash: Clash {
        not clash_spec.has_clash_at(@entries_of(customer), range, clash)
      }
    }
  }
}

// A mapped address is looked up as IPv4, so the IPv6 ranges around it can't make it vague.
pub spec fn RangeTable.is_vague_at(self, customer: Str, address: Addr, answer: Answer) -> Bool {
  not ranges.is_mapped(address)
    and @gives(customer, address, answer)
    and answer_spec.lacks_building(answer)
}

pub spec fn RangeTable.has_no_vague_address(self) -> Bool {
  every customer: Text {
    every address: Addr {
      every answer: Answer { not @is_vague_at(customer, address, answer) }
    }
  }
}

// Whether the rules give this answer, from this customer's entries alone.
pub spec fn RangeTable.gives(self, customer: Str, address: Addr, answer: Answer) -> Bool {
  opaque
  answer_spec.is_answer(@entries_of(customer).filter(entry => entry.covers(address)), answer)
}

pub fn RangeTable.locate(self, customer: Str, address: Addr) -> Answer {
  claim @gives(customer, address, result)

  @listing(customer).directory.locate(address)
}

// No other customer's rows can change an answer, and nor can the order of a customer's own.
pub proof fn only_own_entries_matter(a: RangeTable, b: RangeTable, customer: Str, address: Addr) {
  require every entry: Entry {
    a.entries_of(customer).has(entry) == b.entries_of(customer).has(entry)
  }

  claim a.locate(customer, address) == b.locate(customer, address)

  in_a = a.entries_of(customer).filter(entry => entry.covers(address))
  in_b = b.entries_of(customer).filter(entry => entry.covers(address))
  answer_spec.same_entries_same_rules(in_a, in_b, a.locate(customer, address))
  answer_spec.covering_ranges_nest(in_b, address)
  answer_spec.only_one_answer(in_b, a.locate(customer, address), b.locate(customer, address))
}

// So a claim that the table `gives` an answer is a claim about what `locate` returns.
pub proof fn locate_is_the_only_answer(
  table: RangeTable,
  customer: Str,
  address: Addr,
  answer: Answer,
) {
  require table.gives(customer, address, answer)
  claim answer == table.locate(customer, address)

  covering = table.entries_of(customer).filter(entry => entry.covers(address))
  answer_spec.covering_ranges_nest(covering, address)
  answer_spec.only_one_answer(covering, answer, table.locate(customer, address))
}

pub proof fn same_cover_same_answer(
  table: RangeTable,
  customer: Str,
  a: Addr,
  b: Addr,
  answer: Answer,
) {
  require every entry in table.entries_of(customer) { entry.covers(a) == entry.covers(b) }
  require table.gives(customer, a, answer)
  claim table.gives(customer, b, answer)

  at_a = table.entries_of(customer).filter(entry => entry.covers(a))
  at_b = table.entries_of(customer).filter(entry => entry.covers(b))
  answer_spec.same_entries_same_rules(at_a, at_b, answer)
}

pub proof fn answers_are_unique(table: RangeTable) {
  claim every customer: Text {
    every address: Addr {
      every first: Answer {
        every second: Answer {
          if table.gives(customer, address, first) and table.gives(customer, address, second) {
            first == second
          }
        }
      }
    }
  } by {
    covering = table.entries_of(customer).filter(entry => entry.covers(address))
    answer_spec.covering_ranges_nest(covering, address)
  }
}

pub proof fn only_offices_get_places(table: RangeTable) {
  claim every customer: Text {
    every address: Addr {
      every answer: Answer {
        if table.gives(customer, address, answer) {
          table.is_office_address(customer, address) == (answer is :located(_) | :disputed(_))
        }
      }
    }
  }
}

// What a survey relies on: an answer depends only on which of these ranges hold the address.
pub proof fn ranges_decide_answers(table: RangeTable, customer: Str, networks: [Range]) {
  require every entry in table.entries_of(customer) { networks.has(entry.range) }
  claim every a: Addr {
    every b: Addr {
      every answer: Answer {
        if spans.are_alike(networks, a, b) and table.gives(customer, a, answer) {
          table.gives(customer, b, answer)
        }
      }
    }
  } by {
    same_cover_same_answer(table, customer, a, b, answer)
  }

  claim every address: Addr {
    every answer: Answer {
      if table.gives(customer, address, answer) and answer != :unlisted {
        spans.is_in_any(networks, address)
      }
    }
  }
}
