// Finds whose location would change if one table replaced another.
import addr { Addr }
import ./entries { Answer }
import ./phone_list { Phone }
import ./range_table { RangeTable }
import ./ranges
import ./spans { Run, Span }
import ./table_lemmas

pub data Move { before: Answer, after: Answer }
pub data Change { customer: Text, span: Span, move: Move }
pub data PhoneChange { phone: Phone, move: Move }

// Whether the customer's address has these answers in the two tables, and they differ.
pub spec fn Move.happens(
  self,
  previous: RangeTable,
  table: RangeTable,
  customer: Str,
  address: Addr,
) -> Bool {
  previous.gives(customer, address, @before)
    and table.gives(customer, address, @after)
    and @before != @after
}

fn move_of(before: Answer, after: Answer) -> Move? {
  if before == after { none } else { Move { before, after } }
}

// Returns the changes by customer, and then by address. It compares answers and not rows, since
// editing one row can move the addresses of another, and splitting a row may move nobody.
pub fn between(previous: RangeTable, table: RangeTable) -> List<Change> {
  claim every customer: Text { has_every_move(result, previous, table, customer) }
  claim every change in result { change.is_true_of(previous, table) }

  customers = Set.of(previous.customers.keys() + table.customers.keys()).keys().sorted()
  var found = List<Change>()
  for at, name in customers {
    invariant every done in customers[..at] { has_every_move(found, previous, table, done) }

    found.append(of_customer(previous, table, name))
  }

  prove every customer: Text {
    customers.has(customer)
      or (previous.entries_of(customer).size == 0 and table.entries_of(customer).size == 0)
  }

  found
}

pub spec fn Change.tells(self, customer: Str, address: Addr, move: Move) -> Bool {
  @customer == customer and @span.holds(address) and @move == move
}

pub spec fn Change.is_true_of(self, previous: RangeTable, table: RangeTable) -> Bool {
  @span.has_real_ends() and every address: Addr {
    if @span.holds(address) { @move.happens(previous, table, @customer, address) }
  }
}

// A mapped address is looked up as IPv4, so its move is shown as that address's.
pub spec fn has_every_move(
  found: [Change],
  previous: RangeTable,
  table: RangeTable,
  customer: Str,
) -> Bool {
  every address: Addr {
    every move: Move {
      if not ranges.is_mapped(address) and move.happens(previous, table, customer, address) {
        any change in found { change.tells(customer, address, move) }
      }
    }
  }
}

fn of_customer(previous: RangeTable, table: RangeTable, name: Str) -> List<Change> {
  claim has_every_move(result, previous, table, name)
  claim every change in result { change.is_true_of(previous, table) }

  runs = moved_runs(previous, table, name)
  runs.map(run => Change { customer: name, span: run.span, move: run.value })
}

// The report prints a run by its ends, so those are trimmed to addresses that `locate` agrees with.
fn moved_runs(previous: RangeTable, table: RangeTable, customer: Str) -> List<Run<Move>> {
  claim every run in result { run.span.has_real_ends() }
  claim every address: Addr {
    every move: Move {
      if move.happens(previous, table, customer, address) {
        spans.has_run(result, address, move) or ranges.is_mapped(address)
      } else {
        not spans.has_run(result, address, move)
      }
    }
  }

  networks =
    previous.listing(customer).directory.ranges() + table.listing(customer).directory.ranges()
  runs = spans.survey(
    networks,
    address => move_of(previous.locate(customer, address), table.locate(customer, address)),
  )

  proof table_lemmas.answers_are_unique(previous)
  proof table_lemmas.answers_are_unique(table)
  proof table_lemmas.ranges_decide_answers(previous, customer, networks)
  proof table_lemmas.ranges_decide_answers(table, customer, networks)
  spans.trim_mapped(runs)
}

pub fn of_phones(previous: RangeTable, table: RangeTable, phones: [Phone]) -> List<PhoneChange> {
  claim every phone: Phone {
    every move: Move {
      result.has(PhoneChange { phone, move })
        == (phones.has(phone) and move.happens(previous, table, phone.customer, phone.address))
    }
  }

  before = phone_list.locate_all(previous, phones)
  after = phone_list.locate_all(table, phones)

  proof table_lemmas.answers_are_unique(previous)
  proof table_lemmas.answers_are_unique(table)

  var moved = List<PhoneChange>()
  for index, phone in phones {
    if move_of(before[index], after[index]) is some(move) {
      moved.push(PhoneChange { phone, move })
    }
  }

  moved
}

pub fn Change.headline(self) -> Text { "changed: {@customer} {@span}" }

pub fn Change.lines(self) -> List<Text> {
  claim result.has(@headline())

  @move.lines(@headline())
}

pub fn PhoneChange.headline(self) -> Text { "changed phone: {@phone}" }

pub fn PhoneChange.lines(self) -> List<Text> {
  claim result.has(@headline())

  @move.lines(@headline())
}

fn Move.lines(self, take headline: Text) -> List<Text> {
  [headline, "  was: {@before}", "  now: {@after}"]
}
