// Finds whose location would change if one table replaced another.
import addr { Addr }
import ./entries { Answer }
import ./phones { Phone }
import ./range_table { RangeTable }
import ./spans { Span }

pub data Move { before: Answer, after: Answer }
pub data Change { customer: Text, span: Span, move: Move }
pub data PhoneChange { phone: Phone, move: Move }

// Whether the customer's address has these answers in the two tables, and they differ.
pub spec fn Move.happens(
  self,
  previous: RangeTable,
  table: RangeTable,
  customer: Str,
  address: Addr,
) -> Bool {
  previous.gives(customer, address, @before)
    and table.gives(customer, address, @after)
    and @before != @after
}

fn move_of(before: Answer, after: Answer) -> Move? {
  if before == after { none } else { Move { before, after } }
}

// Returns the changes by customer, and then by address. It compares answers and not rows, since
// editing one row can move the addresses of another, and splitting a row may move nobody.
pub fn between(previous: RangeTable, table: RangeTable) -> List<Change> {
  customers = Set.of(previous.customers.keys() + table.customers.keys()).keys().sorted()
  customers.flat_map(customer => {
    listed =
      previous.listing(customer).directory.ranges() + table.listing(customer).directory.ranges()
    runs = spans.survey(
      listed,
      address => move_of(previous.locate(customer, address), table.locate(customer, address)),
    )
    runs.map(run => Change { customer, span: run.span, move: run.value })
  })
}

pub fn of_phones(previous: RangeTable, table: RangeTable, listed: [Phone]) -> List<PhoneChange> {
  claim every phone: Phone {
    every move: Move {
      result.has(PhoneChange { phone, move })
        == (listed.has(phone) and move.happens(previous, table, phone.customer, phone.address))
    }
  }

  before = phones.locate_all(previous, listed)
  after = phones.locate_all(table, listed)

  proof range_table.answers_are_unique(previous)
  proof range_table.answers_are_unique(table)

  var moved = List<PhoneChange>()
  for index, phone in listed {
    invariant every done in 0..index {
      if before[done] != after[done] {
        moved.has(PhoneChange {
          phone: listed[done],
          move: Move { before: before[done], after: after[done] },
        })
      }
    }

    invariant every change in moved {
      listed.has(change.phone)
        and change.move.happens(previous, table, change.phone.customer, change.phone.address)
    }

    if move_of(before[index], after[index]) is some(move) {
      moved.push(PhoneChange { phone, move })
    }
  }

  moved
}

pub fn Change.lines(self) -> List<Text> { @move.lines("changed: {@customer} {@span}") }

pub fn PhoneChange.lines(self) -> List<Text> { @move.lines("changed phone: {@phone}") }

fn Move.lines(self, take headline: Text) -> List<Text> {
  [headline, "  was: {@before}", "  now: {@after}"]
}
