// Compares the report with a slow model, on tables over eight addresses. The model works on
// numbers and strings, and shares no code with the program.
import random
import ./samples { address, table_text }

type Host = Int where 0 <= it < 8
type HostBits = Int where 0 <= it <= 3
type Customer = acme | birch

// The eight addresses are this stem and a last digit.
table Family | stem: Str      | width: Int {
  v4         | "10.0.0."      | 32
  v6         | "2001:db8::a:" | 128
}

table Spot | cells: Str         | words: Str {
  main     | "Main,,,"          | "campus Main"
  north    | "Main,North,,"     | "campus Main, building North"
  first    | "Main,North,1,"    | "campus Main, building North, floor 1"
  lab      | "Main,North,1,Lab" | "campus Main, building North, floor 1, room Lab"
  second   | "Main,North,2,"    | "campus Main, building North, floor 2"
  south    | "Main,South,,"     | "campus Main, building South"
  depot    | ",Depot,,"         | "building Depot"
}

type Use = office(Spot) | remote | remote_at(Spot)
data Row { customer: Customer, host: Host, host_bits: HostBits, use: Use }

fn Row.holds(self, host: Int) -> Bool { host >> @host_bits == @host >> @host_bits }

fn Row.is_within(self, other: Row) -> Bool {
  @customer == other.customer and @host_bits <= other.host_bits and other.holds(@host)
}

fn Row.csv(self, family: Family) -> Text {
  network = "{family.stem}{(@host >> @host_bits) << @host_bits}/{family.width - @host_bits}"
  match @use {
    :office(spot) => "{@customer},{network},office,{spot.cells}"
    :remote => "{@customer},{network},remote,,,,"
    :remote_at(spot) => "{@customer},{network},remote,{spot.cells}"
  }
}

fn table_of(rows: [Row], family: Family) -> RangeTable {
  RangeTable.read(table_text([]) + rows.map(row => row.csv(family)).join("\n"))
}

fn encloses(outer: Spot, inner: Spot) -> Bool { inner.words.starts_with(outer.words) }

fn disagree(a: Row, b: Row) -> Bool {
  a.use is :office(x)
    and b.use is :office(y)
    and ((a.is_within(b) and not encloses(y, x)) or (b.is_within(a) and not encloses(x, y)))
}

fn gives_desk(pool: Row, row: Row) -> Bool {
  pool.use is not :office(_)
    and row.use is :office(spot)
    and (row.is_within(pool) or (pool.is_within(row) and spot == :lab))
}

fn spots_of(rows: [Row]) -> List<Spot> {
  rows.filter_map(row => if row.use is :office(spot) { some(spot) } else { none })
}

fn model_answer(rows: [Row], customer: Customer, host: Int) -> Text {
  covering = rows.filter(row => row.customer == customer and row.holds(host))
  if covering.any(row => row.use is not :office(_)) { return "remote access" }

  rivals = spots_of(covering.filter(a => covering.any(b => disagree(a, b))))
  if rivals.is_empty() {
    exact =
      spots_of(covering).max_by(spot => spot.words.size) else return "no location (not listed)"
    return exact.words
  }

  safe = Spot.all.filter(spot => rivals.all(rival => encloses(spot, rival)))
  best = safe.max_by(spot => spot.words.size) else return "no location (conflict)"
  "{best.words} (conflict)"
}

// Whether a span, as the report writes it, includes the host.
fn includes(span: Str, family: Family, host: Int) -> Bool {
  wanted = address("{family.stem}{host}")
  (first, some(last)) = span.cut('-') else return samples.range(span).contains_exact(wanted)
  not wanted.is_before(address(first)) and not address(last).is_before(wanted)
}

// Returns the positions of the lines that begin with `label` and are about this host.
fn lines_about(lines: [Text], label: Str, family: Family, host: Int) -> List<Int> {
  var positions = List<Int>()
  for position, line in lines {
    if line.strip_prefix(label) is some(rest) and includes(rest.cut(' ').0, family, host) {
      positions.push(position)
    }
  }

  positions
}

test "each address's answer and vagueness match the model" (rows: List<Row>, family: Family) {
  table = table_of(rows, family)
  lines = report(table, none, none).lines
  for customer in Customer.all {
    for host in 0..8 {
      expected = model_answer(rows, customer, host)
      expect "{table.locate(customer.name, address("{family.stem}{host}"))}" == expected

      is_vague = expected is "campus Main" | "campus Main (conflict)" | "no location (conflict)"
      expect lines_about(lines, "too vague: {customer} ", family, host).size
        == if is_vague { 1 } else { 0 }
    }
  }
}

test "each phone's answer matches the model" (
  rows: List<Row>,
  owned: List<(Customer, Host)>,
  family: Family,
) {
  listed = owned.map(((customer, host)) => Phone {
    customer: customer.name,
    name: "Al",
    address: address("{family.stem}{host}"),
  })

  expect phones.locate_all(table_of(rows, family), listed).map(answer => "{answer}")
    == owned.map(((customer, host)) => model_answer(rows, customer, host))
}

test "the addresses shown as changed are those whose answer differs" (
  kept: List<Row>,
  removed: List<Row>,
  added: List<Row>,
  family: Family,
) {
  lines = report(table_of(kept + added, family), table_of(removed + kept, family), none).lines
  for customer in Customer.all {
    for host in 0..8 {
      before = model_answer(removed + kept, customer, host)
      after = model_answer(kept + added, customer, host)
      shown = lines_about(lines, "changed: {customer} ", family, host)
        .map(at => "{lines[at + 1]}{lines[at + 2]}")

      expect shown == if before == after { [] } else { ["  was: {before}  now: {after}"] }
    }
  }
}

test "the rows that are flagged are those that the model faults" (rows: List<Row>, family: Family) {
  // A row that's repeated is shown once, by its first line.
  distinct = rows.group_by(row => row.csv(family)).values().map(group => group[0])
  outcome = report(table_of(distinct, family), none, none)
  for index, row in distinct {
    is_at_fault = row.use is :remote_at(_)
      or distinct.any(
        other => disagree(row, other) or gives_desk(row, other) or gives_desk(other, row)
      )

    expect outcome.lines.any(line => line.starts_with("  line {index + 2}:")) == is_at_fault
    if is_at_fault { expect outcome.has_faults }
  }
}

test "reordering the rows changes only the rows listed under a fault" (rows: List<Row>, seed: u64) {
  var shuffled = copy rows, rng = random.new(seed)
  rng.shuffle(edit shuffled)

  original = table_of(rows, :v4)
  reordered = report(table_of(shuffled, :v4), original, none)
  expect reordered.lines.filter(line => not line.starts_with("  "))
    == report(original, original, none).lines.filter(line => not line.starts_with("  "))
}
