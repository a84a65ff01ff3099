// Compares the report with the slow model. Each comparison is made on tables over eight neighboring
// addresses, and on tables that have both families, wide ranges and the ends of each family.
import random
import ./model {
  CloseRow, Customer, Family, Host, NearbyRow, Row, WideRow, close_rows, nearby_rows, wide_rows,
}
import ./phone_list { Phone }
import ./samples { address, table_of }

// A line of the report that's about a span of addresses.
data SpanLine { position: Int, first: Text, last: Text }

fn SpanLine.includes(self, host: Str) -> Bool { @first <= host <= @last }

fn span_lines(lines: [Text], label: Str) -> List<SpanLine> {
  var found = List<SpanLine>()
  for position, line in lines {
    rest = line.strip_prefix(label) else continue
    (first, last) = model.ends_of(rest.cut(' ').0)
    expect not model.is_mapped(first) and not model.is_mapped(last)
    found.push(SpanLine { position, first, last })
  }

  found
}

// A span that's too long or too short is wrong at one of its own edges, so those are tried too.
fn with_edges(hosts: [Text], spans: [SpanLine]) -> List<Text> {
  Set.of(hosts + spans.flat_map(span => model.edges(span.first, span.last)))
    .keys()
    .filter(host => not model.is_mapped(host))
}

fn compare_answers(rows: [Row], hosts: [Text]) {
  table = table_of(rows)
  lines = report(Request { table }).lines
  for customer in Customer.all {
    spans = span_lines(lines, "too vague: {customer} ")
    for host in with_edges(hosts, spans) {
      expected = model.answer(rows, customer, host)
      expect "{table.locate(customer.name, address(model.written(host)))}" == expected

      shown = spans.filter(span => span.includes(host)).map(span => lines[span.position])
      expect shown.size == if model.is_vague(expected) { 1 } else { 0 }
      expect shown.all(line => line.ends_with(" {expected}"))
    }
  }
}

test "each address's answer and vagueness match the model" (rows: List<CloseRow>, family: Family) {
  compare_answers(close_rows(rows, family), model.neighbors(family))
}

test "answers and vagueness match the model on wide tables" (rows: List<WideRow>) {
  compare_answers(wide_rows(rows), model.landmarks(wide_rows(rows)))
}

fn phones_of(owned: [(Customer, Text)]) -> List<Phone> {
  var phones = List<Phone>()
  for number, (customer, host) in owned {
    at = address(model.written(host))
    phones.push(Phone { customer: customer.name, name: "{number}", address: at })
  }

  phones
}

fn compare_phones(earlier: [Row], rows: [Row], owned: [(Customer, Text)]) {
  phones = phones_of(owned)
  var answers = List<Text>()
  var lost = List<Text>(), moved = List<Text>()
  for number, (customer, host) in owned {
    (before, after) = (model.answer(earlier, customer, host), model.answer(rows, customer, host))
    answers.push(after)
    who = "{customer} \"{number}\" at {phones[number].address}"
    if after.starts_with("no location") {
      lost.push("phone: {who} has {after}")
    } else if after == "campus Main" or after.ends_with("(conflict)") {
      lost.push("phone: {who} resolves only to {after}")
    }

    if before != after {
      moved.append(["changed phone: {who}", "  was: {before}", "  now: {after}"])
    }
  }

  table = table_of(rows)
  expect phone_list.locate_all(table, phones).map(answer => "{answer}") == answers

  checked = report(Request { table, previous: table_of(earlier), phones, has_phone_list: true })
  expect checked.lines.filter(line => line.starts_with("phone: ")) == lost

  expect (checked.lines[0] == "empty: the table has no rows") == rows.is_empty()

  owners = owned.map(((customer, _)) => customer)
  expect checked.has_faults == (model.fails_check(rows, owners) or not lost.is_empty())
  expect checked.lines.filter(line => line.starts_with("no office: "))
    == Customer.all
      .filter(customer => model.has_no_office(rows, owners, customer))
      .map(customer => "no office: {customer} has only remote rows")

  summary_at = checked.lines.size - 1
  moved_at = checked.lines.find_where(line => line.starts_with("changed phone: ")) else summary_at
  expect checked.lines[moved_at..summary_at] == moved

  // Each count in the summary is that of its own lines, and no line is repeated.
  headlines = checked.lines[..summary_at].filter(line => not line.starts_with("  "))
  range_count = headlines.count(line => line.starts_with("changed: "))
  fault_count = headlines.count(line => not line.starts_with("changed"))
  expect checked.lines[summary_at].words().filter_map(word => word.to_int())
    == [fault_count, range_count, moved.size / 3]
  expect Set.of(headlines).size == headlines.size
}

test "each phone's answer, fault and change match the model" (
  earlier: List<CloseRow>,
  rows: List<CloseRow>,
  owned: List<(Customer, Host)>,
  family: Family,
) {
  compare_phones(
    close_rows(earlier, family),
    close_rows(rows, family),
    owned.map(((customer, host)) => (customer, model.neighbor(family, host))),
  )
}

test "phones match the model on wide tables" (earlier: List<WideRow>, rows: List<WideRow>) {
  var owned = List<(Customer, Text)>()
  for host in model.landmarks(wide_rows(rows)) {
    for customer in Customer.all { owned.push((customer, host)) }
  }

  compare_phones(wide_rows(earlier), wide_rows(rows), owned)
}

// With --in-use, the report loses the lines that the model calls unused, and no others.
fn compare_in_use(earlier: [Row], rows: [Row], owned: [(Customer, Text)]) {
  request = Request {
    table: table_of(rows),
    previous: table_of(earlier),
    phones: phones_of(owned),
    has_phone_list: true,
  }

  var full = report(request).lines
  full_summary = full.pop() else panic("a report ends with its summary")

  var unused = List<Text>()
  for customer in Customer.all {
    for span in span_lines(full, "too vague: {customer} ") {
      if model.is_unused(rows, owned, customer, span.first, span.last) {
        unused.push(full[span.position])
      }
    }
  }

  kept = full.filter(line => not unused.has(line))
  fault_count = kept.count(line => not line.starts_with("  ") and not line.starts_with("changed"))
  summary = fault_count.with_noun("fault", "faults")
    + full_summary[full_summary.find_or_end(',')..]
    + ", {unused.size.with_noun("unused range", "unused ranges")}"

  expect report(Request { ..request, in_use: true })
    == Report { lines: kept + [summary], has_faults: fault_count > 0 }
}

test "the ranges that are passed over are those that the model calls unused" (
  earlier: List<CloseRow>,
  rows: List<CloseRow>,
  owned: List<(Customer, Host)>,
  family: Family,
) {
  compare_in_use(
    close_rows(earlier, family),
    close_rows(rows, family),
    owned.map(((customer, host)) => (customer, model.neighbor(family, host))),
  )
}

test "unused ranges match the model on wide tables" (
  rows: List<WideRow>,
  picks: List<(Customer, u8)>,
) {
  hosts = model.landmarks(wide_rows(rows))
  owned = picks.map(((customer, pick)) => (customer, copy hosts[pick % hosts.size]))
  compare_in_use([], wide_rows(rows), owned)
}

// Drawn phones seldom leave a span with just one, at its very edge.
test "a lone phone is judged as the model does at each edge of a range" (
  inner: WideRow,
  family: Family,
) {
  campus = Row { customer: inner.customer, block: family.digit, use: :office(:main) }
  rows = wide_rows([inner]) + [campus]
  for host in model.landmarks(rows) { compare_in_use([], rows, [(inner.customer, host)]) }
}

fn compare_changes(earlier: [Row], rows: [Row], hosts: [Text]) {
  lines = report(Request { table: table_of(rows), previous: table_of(earlier) }).lines
  for customer in Customer.all {
    spans = span_lines(lines, "changed: {customer} ")
    for host in with_edges(hosts, spans) {
      (before, after) = (model.answer(earlier, customer, host), model.answer(rows, customer, host))
      shown = spans
        .filter(span => span.includes(host))
        .map(span => "{lines[span.position + 1]}{lines[span.position + 2]}")

      expect shown == if before == after { [] } else { ["  was: {before}  now: {after}"] }
    }
  }
}

test "the addresses shown as changed are those whose answer differs" (
  kept: List<CloseRow>,
  removed: List<CloseRow>,
  added: List<CloseRow>,
  family: Family,
) {
  earlier = close_rows(removed + kept, family)
  compare_changes(earlier, close_rows(kept + added, family), model.neighbors(family))
}

test "changes match the model on wide tables" (
  kept: List<WideRow>,
  removed: List<WideRow>,
  added: List<WideRow>,
) {
  hosts = model.landmarks(wide_rows(removed + kept + added))
  compare_changes(wide_rows(removed + kept), wide_rows(kept + added), hosts)
}

test "lines agree with locate around the IPv4-mapped addresses" (
  kept: List<NearbyRow>,
  removed: List<NearbyRow>,
  added: List<NearbyRow>,
) {
  (earlier, rows) = (nearby_rows(removed + kept), nearby_rows(kept + added))
  hosts = model.landmarks(earlier + rows)
  compare_answers(rows, hosts)
  compare_changes(earlier, rows, hosts)
}

// Returns the line numbers of the rows that are listed under the faults with this label.
fn rows_under(lines: [Text], label: Str) -> List<Int> {
  var numbers = List<Int>(), is_wanted = false
  for line in lines {
    if not line.starts_with("  ") { is_wanted = line.starts_with(label) }
    if is_wanted and line.strip_prefix("  line ") is some(rest) {
      numbers.push(rest.cut(':').0.to_int() else panic("that's a line number"))
    }
  }

  numbers
}

fn compare_flagged_rows(rows: [Row]) {
  // A row that's repeated is shown once, by its first line.
  distinct = rows.group_by(row => row.csv()).values().map(group => group[0])
  checked = report(Request { table: table_of(distinct) })
  clashing = rows_under(checked.lines, "conflict: ") + rows_under(checked.lines, "remote desk: ")
  for index, row in distinct {
    expect clashing.has(index + 2) == model.is_at_fault(distinct, row)
  }

  // The model's blocks sort by address, and then wider first.
  for customer in Customer.all {
    expect rows_under(checked.lines, "no office: {customer} ").map(line => distinct[line - 2])
      == distinct
        .filter(row => row.customer == customer and model.has_no_office(rows, [], customer))
        .sorted_by(row => row.block[..])
  }

  expect checked.has_faults == model.fails_check(rows, [])
}

test "the rows that are flagged are those that the model faults" (
  rows: List<CloseRow>,
  family: Family,
) {
  compare_flagged_rows(close_rows(rows, family))
}

test "the flagged rows match the model on wide tables" (rows: List<WideRow>) {
  compare_flagged_rows(wide_rows(rows))
}

fn compare_orders(rows: [Row], seed: u64) {
  var shuffled = copy rows, rng = random.new(seed)
  rng.shuffle(edit shuffled)

  original = table_of(rows)
  reordered = report(Request { table: table_of(shuffled), previous: original })
  unchanged = report(Request { table: original, previous: original })
  expect reordered.lines.filter(line => not line.starts_with("  "))
    == unchanged.lines.filter(line => not line.starts_with("  "))
}

test "reordering the rows changes only the rows listed under a fault" (
  rows: List<CloseRow>,
  seed: u64,
) {
  compare_orders(close_rows(rows, :v4), seed)
}

test "reordering a wide table changes only the rows listed under a fault" (
  rows: List<WideRow>,
  seed: u64,
) {
  compare_orders(wide_rows(rows), seed)
}
