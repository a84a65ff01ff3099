// A slow model of the rules, and tables to try it on. It works on strings, and shares no code with
// the program. An address is its family's digit and then its bits, as in "400001010…", and a block
// is the start that its addresses share.
import ./samples

pub type Customer = acme | birch

pub table Family | digit: Str | width: Int {
  v4             | "4"        | 32
  v6             | "6"        | 128
}

pub table Spot | cells: Str         | words: Str {
  main         | "Main,,,"          | "campus Main"
  north        | "Main,North,,"     | "campus Main, building North"
  first        | "Main,North,1,"    | "campus Main, building North, floor 1"
  lab          | "Main,North,1,Lab" | "campus Main, building North, floor 1, room Lab"
  second       | "Main,North,2,"    | "campus Main, building North, floor 2"
  south        | "Main,South,,"     | "campus Main, building South"
  depot        | ",Depot,,"         | "building Depot"
}

pub type Use = office(Spot) | remote | remote_at(Spot)
pub data Row { customer: Customer, block: Text, use: Use }

fn Row.holds(self, host: Str) -> Bool { host.starts_with(@block) }

fn Row.is_within(self, other: Row) -> Bool { @customer == other.customer and other.holds(@block) }

fn encloses(outer: Spot, inner: Spot) -> Bool { inner.words.starts_with(outer.words) }

fn disagree(a: Row, b: Row) -> Bool {
  a.use is :office(x)
    and b.use is :office(y)
    and ((a.is_within(b) and not encloses(y, x)) or (b.is_within(a) and not encloses(x, y)))
}

fn gives_desk(pool: Row, row: Row) -> Bool {
  pool.use is not :office(_)
    and row.use is :office(spot)
    and (row.is_within(pool) or (pool.is_within(row) and spot == :lab))
}

fn spots_of(rows: [Row]) -> List<Spot> {
  rows.filter_map(row => if row.use is :office(spot) { some(spot) } else { none })
}

pub fn answer(rows: [Row], customer: Customer, host: Str) -> Text {
  covering = rows.filter(row => row.customer == customer and row.holds(host))
  if covering.any(row => row.use is not :office(_)) { return "remote access" }

  rivals = spots_of(covering.filter(a => covering.any(b => disagree(a, b))))
  if rivals.is_empty() {
    exact =
      spots_of(covering).max_by(spot => spot.words.size) else return "no location (not listed)"
    return exact.words
  }

  safe = Spot.all.filter(spot => rivals.all(rival => encloses(spot, rival)))
  best = safe.max_by(spot => spot.words.size) else return "no location (conflict)"
  "{best.words} (conflict)"
}

pub fn is_at_fault(rows: [Row], row: Row) -> Bool {
  row.use is :remote_at(_)
    or rows.any(other => disagree(row, other) or gives_desk(row, other) or gives_desk(other, row))
}

pub fn has_no_office(rows: [Row], phone_owners: [Customer], customer: Customer) -> Bool {
  own = rows.filter(row => row.customer == customer)
  not own.is_empty() and spots_of(own).is_empty() and not phone_owners.has(customer)
}

pub fn fails_check(rows: [Row], phone_owners: [Customer]) -> Bool {
  hosts = landmarks(rows)
  rows.is_empty()
    or rows.any(row => is_at_fault(rows, row))
    or Customer.all.any(customer => has_no_office(rows, phone_owners, customer))
    or Customer.all.any(customer => hosts.any(host => is_vague(answer(rows, customer, host))))
}

pub fn is_vague(words: Str) -> Bool {
  words is "campus Main" | "campus Main (conflict)" | "no location (conflict)"
}

fn is_office_address(rows: [Row], customer: Customer, host: Str) -> Bool {
  covering = rows.filter(row => row.customer == customer and row.holds(host))
  not covering.is_empty() and covering.all(row => row.use is :office(_))
}

// Whether --in-use passes over a `too vague` line for these addresses.
pub fn is_unused(
  rows: [Row],
  owned: [(Customer, Text)],
  customer: Customer,
  first: Str,
  last: Str,
) -> Bool {
  own = owned.filter(((owner, _)) => owner == customer)
  own.any(((_, host)) => is_office_address(rows, customer, host))
    and not own.any(((_, host)) => first <= host <= last)
}

// ## Exports

// Returns each block and its answer. A block is halved until no row is inside it, and two halves
// with one answer are put back together.
fn uniform_blocks(rows: [Row], customer: Customer, block: Str) -> List<(Text, Text)> {
  if not rows.any(row => row.block != block and row.block.starts_with(block)) {
    return [(block, answer(rows, customer, filled(block, "0")))]
  }

  halves = uniform_blocks(rows, customer, block + "0") + uniform_blocks(rows, customer, block + "1")
  if halves is [low, high] and low.1 == high.1 { [(block, low.1)] } else { halves }
}

// Returns the status and the place, or none for an address that isn't listed.
fn cells_for(words: Str) -> Text? {
  if words == "remote access" { return "remote,,,," }
  if words == "no location (conflict)" { return "conflict,,,," }

  spot = try Spot.all.first_where(spot => spot.words == words.trim_suffix(" (conflict)"))
  if words != spot.words { return "conflict,{spot.cells}" }
  if spot == :main { "vague,{spot.cells}" } else { "office,{spot.cells}" }
}

// Returns the customer's lines of a full export.
pub fn full_export(rows: [Row], customer: Customer) -> List<Text> {
  blocks = Family.all.flat_map(family => uniform_blocks(rows, customer, family.digit))
  blocks.filter_map(((block, words)) => {
    "{customer},{samples.address(written(block))}/{block.size - 1},{try cells_for(words)}"
  })
}

// Returns the customer's lines of an export that has a previous table.
pub fn removes_and_adds(earlier: [Row], rows: [Row], customer: Customer) -> List<Text> {
  (before, after) = (full_export(earlier, customer), full_export(rows, customer))
  before.filter(line => not after.has(line)).map(line => "remove,{line}")
    + after.filter(line => not before.has(line)).map(line => "add,{line}")
}

// ## Addresses

fn family_of(block: Str) -> Family {
  if block.starts_with("4") { :v4 } else { :v6 }
}

fn filled(block: Str, bit: Str) -> Text {
  block + bit.repeat(family_of(block).width + 1 - block.size)
}

// Returns the address just below the block if `bit` is "1", and just above it if that's "0".
fn beside(block: Str, bit: Str) -> Text? {
  at = try block.find_last(bit[0])
  filled(block[..at] + if bit == "0" { "1" } else { "0" }, bit)
}

// Returns both ends of a span, and the addresses just outside it. Answers can change only there.
pub fn edges(first: Str, last: Str) -> List<Text> {
  outside: List<Text?> = [beside(first, "1"), beside(last, "0")]
  ends: List<Text> = [first, last]
  ends + outside.filter_map(host => host)
}

pub fn Row.edges(self) -> List<Text> { edges(filled(@block, "0"), filled(@block, "1")) }

// Writes a block's first address in the usual way.
pub fn written(block: Str) -> Text {
  bits = filled(block, "0")
  match family_of(block) {
    :v4 => List.filled_by(4, n => "{number_at(bits, 1 + n * 8, 8)}").join(".")
    :v6 => List.filled_by(8, n => number_at(bits, 1 + n * 16, 16).hex(1)).join(":")
  }
}

fn number_at(bits: Str, at: Int, size: Int) -> Int {
  bits[at..at + size].parse_digits(2) else panic("those are bits")
}

fn host_of(text: Str) -> Text {
  bits = samples.address(text).bytes().map(byte => Int(byte).to_radix(2, 8)).join("")
  (if text.has(':') { "6" } else { "4" }) + bits
}

// Returns the first and last addresses of a span, as the report writes it.
pub fn ends_of(span: Str) -> (Text, Text) {
  if span.cut('-') is (first, some(last)) { return (host_of(first), host_of(last)) }

  (host_of(span.cut('/').0), filled(block_of(span), "1"))
}

fn block_of(network: Str) -> Text {
  (start, some(digits)) = network.cut('/') else panic("a network has a slash")
  length = digits.to_int() else panic("that's a prefix length")
  host_of(start)[..length + 1]
}

pub fn Row.csv(self) -> Text {
  network = "{written(@block)}/{@block.size - 1}"
  match @use {
    :office(spot) => "{@customer},{network},office,{spot.cells}"
    :remote => "{@customer},{network},remote,,,,"
    :remote_at(spot) => "{@customer},{network},remote,{spot.cells}"
  }
}

// ## Tables over eight neighboring addresses, whose rows often overlap

pub type Host = Int where 0 <= it < 8
pub type HostBits = Int where 0 <= it <= 3
pub data CloseRow { customer: Customer, host: Host, host_bits: HostBits, use: Use }

pub fn neighbor(family: Family, host: Host) -> Text {
  host_of(if family == :v4 { "10.0.0.{host}" } else { "2001:db8::a:{host}" })
}

pub fn neighbors(family: Family) -> List<Text> { List.filled_by(8, host => neighbor(family, host)) }

pub fn close_rows(drawn: [CloseRow], family: Family) -> List<Row> {
  drawn.map(row => Row {
    customer: row.customer,
    block: neighbor(family, row.host)[..1 + family.width - row.host_bits],
    use: row.use,
  })
}

// ## Tables over all of both families, with ranges of every width

// The two ends of a family, the two sides of its middle, and the two sides of the carry between
// an address's halves.
pub table Landmark | v4: Str           | v6: Str {
  lowest           | "0.0.0.0"         | "::"
  highest          | "255.255.255.255" | "ffff:ffff:ffff:ffff:ffff:ffff:ffff:ffff"
  below_middle     | "127.255.255.255" | "7fff:ffff:ffff:ffff:ffff:ffff:ffff:ffff"
  above_middle     | "128.0.0.0"       | "8000::"
  before_carry     | "0.0.255.255"     | "::ffff:ffff:ffff:ffff"
  after_carry      | "0.1.0.0"         | "0:0:0:1::"
}

// The prefix length in each family.
pub table Reach | v4: Int | v6: Int {
  whole_family  | 0       | 0
  half_family   | 1       | 1
  quarter       | 2       | 2
  above_half    | 15      | 63
  at_half       | 16      | 64
  below_half    | 17      | 65
  pair          | 31      | 127
  single        | 32      | 128
}

pub data WideRow { customer: Customer, family: Family, at: Landmark, reach: Reach, use: Use }

pub fn wide_rows(drawn: [WideRow]) -> List<Row> {
  drawn.map(row => Row {
    customer: row.customer,
    block: match row.family {
      :v4 => host_of(row.at.v4)[..1 + row.reach.v4]
      :v6 => host_of(row.at.v6)[..1 + row.reach.v6]
    },
    use: row.use,
  })
}

// Returns the ends of both families, and the edges of each row.
pub fn landmarks(rows: [Row]) -> List<Text> {
  ends = Family.all.flat_map(family => edges(filled(family.digit, "0"), filled(family.digit, "1")))
  Set.of(ends + rows.flat_map(row => row.edges())).keys()
}

// ## Tables whose ranges hold the IPv4-mapped addresses, or end right beside them

pub table Nearby   | network: Str {
  whole_family     | "::/0"
  past_both_sides  | "::/79"
  ending_with_them | "::/80"
  twice_their_size | "::fffe:0:0/95"
  block_below      | "::fffe:0:0/96"
  address_below    | "::fffe:ffff:ffff/128"
  address_above    | "::1:0:0:0/128"
  block_above      | "::1:0:0:0/80"
  ipv4             | "0.0.0.0/0"
}

pub data NearbyRow { at: Nearby, use: Use }

pub fn nearby_rows(drawn: [NearbyRow]) -> List<Row> {
  drawn.map(row => Row { customer: :acme, block: block_of(row.at.network), use: row.use })
}

// `locate` reads such an address as IPv4, so no IPv6 range gives it an answer.
pub fn is_mapped(host: Str) -> Bool { host.starts_with("6" + "0".repeat(80) + "1".repeat(16)) }
