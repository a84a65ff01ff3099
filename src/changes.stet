// Finds whose location would change if one table replaced another.
import addr { Addr }
import ./entries { Answer }
import ./phones { Phone }
import ./range_table { RangeTable }
import ./spans { Span }

pub data Move { before: Answer, after: Answer }
pub data Change { customer: Text, span: Span, move: Move }
pub data PhoneChange { phone: Phone, move: Move }

// Returns how the address's answer differs between the tables, or none if it doesn't.
fn move_of(previous: RangeTable, table: RangeTable, customer: Str, address: Addr) -> Move? {
  before = previous.locate(customer, address)
  after = table.locate(customer, address)
  if before == after { none } else { Move { before, after } }
}

// Returns the changes by customer, and then by address. It compares answers and not rows, since
// editing one row can move the addresses of another, and splitting a row may move nobody.
pub fn between(previous: RangeTable, table: RangeTable) -> List<Change> {
  customers = Set.of(previous.customers.keys() + table.customers.keys()).keys().sorted()
  customers.flat_map(customer => {
    listed =
      previous.listing(customer).directory.ranges() + table.listing(customer).directory.ranges()
    runs = spans.survey(listed, address => move_of(previous, table, customer, address))
    runs.map(run => Change { customer, span: run.span, move: run.value })
  })
}

pub fn of_phones(previous: RangeTable, table: RangeTable, listed: [Phone]) -> List<PhoneChange> {
  listed.filter_map(phone => {
    move = try move_of(previous, table, phone.customer, phone.address)
    PhoneChange { phone, move }
  })
}

pub fn Change.lines(self) -> List<Text> { @move.lines("changed: {@customer} {@span}") }

pub fn PhoneChange.lines(self) -> List<Text> { @move.lines("changed phone: {@phone}") }

fn Move.lines(self, take headline: Text) -> List<Text> {
  [headline, "  was: {@before}", "  now: {@after}"]
}
