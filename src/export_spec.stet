// What an export has to hold. Only proofs use this. Its `pub` lemmas are promises to the user,
// and the others are steps.
import addr { Addr }
import ./address_spec { position }
import ./entries { Answer, Entry }
import ./exports { Row, Step }
import ./fault_spec
import ./phone_list { Phone }
import ./range_table { RangeTable }
import ./ranges
import ./table_lemmas

pub spec fn is_untrusted(table: RangeTable, phones: [Phone]) -> Bool {
  not table.lists_an_address()
    or any customer: Text { fault_spec.lacks_office(table, phones, customer) }
}

pub spec fn covers(row: Row, customer: Str, address: Addr) -> Bool {
  row.customer == customer and row.network.contains_exact(address)
}

// Whether `locate` has this answer for the address, as it's printed.
pub spec fn prints(table: RangeTable, customer: Str, address: Addr, printed: Answer) -> Bool {
  any answer: Answer {
    table.gives(customer, address, answer) and answer != :unlisted and answer.prints_as(printed)
  }
}

// The network isn't one that would be read as IPv4, and all of it has the row's answer.
pub spec fn is_right(row: Row, table: RangeTable) -> Bool {
  not ranges.is_mapped(row.network.first) and every address: Addr {
    if row.network.contains_exact(address) { prints(table, row.customer, address, row.answer) }
  }
}

// `locate` reads a mapped address as IPv4, so it's never asked about one.
pub spec fn omits_nothing(rows: [Row], table: RangeTable, customer: Str) -> Bool {
  every address: Addr {
    if not ranges.is_mapped(address)
        and any entry in table.entries_of(customer) { entry.covers(address) } {
      any row in rows { covers(row, customer, address) }
    }
  }
}

pub spec fn precedes(a: Row, b: Row) -> Bool {
  a.customer < b.customer
    or (a.customer == b.customer and position(a.network.last()) < position(b.network.first))
}

pub spec fn are_in_order(rows: [Row]) -> Bool {
  every j in 0..rows.size {
    every i in 0..j { precedes(rows[i], rows[j]) }
  }
}

pub spec fn is_export_of(rows: [Row], table: RangeTable) -> Bool {
  are_in_order(rows)
    and every row in rows { is_right(row, table) }
    and every customer: Text { omits_nothing(rows, table, customer) }
}

pub proof fn address_is_in_one_row_at_most(rows: [Row], customer: Str, address: Addr) {
  require are_in_order(rows)
  claim every j in 0..rows.size {
    every i in 0..j {
      not (covers(rows[i], customer, address) and covers(rows[j], customer, address))
    }
  } by {
    address_spec.range_is_interval(rows[i].network, address)
    address_spec.range_is_interval(rows[j].network, address)
  }
}

// `answer` is what `locate` returns, by the claims of `RangeTable.locate`.
pub proof fn rows_agree_with_locate(
  rows: [Row],
  table: RangeTable,
  customer: Str,
  address: Addr,
  answer: Answer,
) {
  require is_export_of(rows, table), not ranges.is_mapped(address)
  require table.gives(customer, address, answer)
  claim (answer != :unlisted) == any row in rows { covers(row, customer, address) }
  claim every row in rows {
    if covers(row, customer, address) { answer.prints_as(row.answer) }
  }

  prove every row in rows {
    if covers(row, customer, address) { answer != :unlisted and answer.prints_as(row.answer) }
  } by {
    row_has_the_answer(table, row, address, answer)
  }
}

// This says what would hurt a caller, without leaning on the rules for an answer.
pub proof fn remote_address_gets_no_place(table: RangeTable, row: Row, pool: Entry, address: Addr) {
  require table.entries_of(row.customer).has(pool), pool.kind == :remote, pool.covers(address)
  require is_right(row, table), row.network.contains_exact(address)
  claim row.answer == :remote
}

proof fn row_has_the_answer(table: RangeTable, row: Row, address: Addr, answer: Answer) {
  require is_right(row, table), row.network.contains_exact(address)
  require table.gives(row.customer, address, answer)
  claim answer != :unlisted and answer.prints_as(row.answer)

  table_lemmas.answers_are_unique(table)
}

// ## Only what changed

pub spec fn are_the_difference(steps: [Step], before: [Row], after: [Row]) -> Bool {
  every row: Row {
    steps.has(Step { action: :remove, row }) == (before.has(row) and not after.has(row))
      and steps.has(Step { action: :add, row }) == (after.has(row) and not before.has(row))
  }
}

pub spec fn removes_come_first(steps: [Step]) -> Bool {
  every j in 0..steps.size {
    every i in 0..j {
      if steps[i].row.customer == steps[j].row.customer and steps[i].action == :add {
        steps[j].action == :add
      }
    }
  }
}

// Whether a system that began with `before` has the row once it's applied the first `count` steps.
spec fn is_loaded(row: Row, before: [Row], steps: [Step], count: Int) -> Bool {
  step = steps.get(count - 1) else return before.has(row)
  if step.row == row { step.action == :add } else { is_loaded(row, before, steps, count - 1) }
}

proof fn one_step_decides(row: Row, before: [Row], after: [Row], steps: [Step], count: Int) {
  require are_the_difference(steps, before, after), 0 <= count <= steps.size
  claim is_loaded(row, before, steps, count)
    == if any at in 0..count { steps[at].row == row } { after.has(row) } else { before.has(row) }
  decreases count

  if count > 0 { one_step_decides(row, before, after, steps, count - 1) }
}

pub proof fn steps_lead_to_the_new_export(row: Row, before: [Row], after: [Row], steps: [Step]) {
  require are_the_difference(steps, before, after)
  claim is_loaded(row, before, steps, steps.size) == after.has(row)

  one_step_decides(row, before, after, steps, steps.size)
}

// At no point while the steps are applied is an address in two rows.
pub proof fn loaded_rows_never_overlap(
  before: [Row],
  after: [Row],
  steps: [Step],
  count: Int,
  a: Row,
  b: Row,
  address: Addr,
) {
  require are_in_order(before), are_in_order(after), 0 <= count <= steps.size
  require are_the_difference(steps, before, after), removes_come_first(steps)
  require is_loaded(a, before, steps, count), is_loaded(b, before, steps, count)
  require a.network.contains_exact(address), covers(b, a.customer, address)
  claim a == b

  // Once any of a customer's adds is in, all of its removes are. So both rows are of one export.
  one_step_decides(a, before, after, steps, count)
  one_step_decides(b, before, after, steps, count)
  prove (before.has(a) and before.has(b)) or (after.has(a) and after.has(b))
  address_is_in_one_row_at_most(before, a.customer, address)
  address_is_in_one_row_at_most(after, a.customer, address)
}
