// The kinds of fault, and how each is worded. inspection.stet finds them.
import ./entries { Answer, Clash, Entry }
import ./phone_list { Phone }
import ./places
import ./range_table { Listing }
import ./ranges { Range }
import ./spans { Span }

// A range with many rows has a fault of its own that shows them all. Repeating them under every
// range inside it would bury the rest of the report.
const max_rows_per_wider_range = 5

pub type Fault =
  | empty
  | no_office(customer: Text, rows: List<Text>)
  | clash(customer: Text, Range, Clash, Evidence)
  | too_vague(customer: Text, Span, Answer)
  | lost_phone(Phone, Answer)

// A clash's rows are kept as words, since a copy of them all for each range would be too large.
pub data Evidence { summary: Text, rows: List<Text> }

pub fn Fault.headline(self) -> Text {
  match self {
    :empty => "empty: the table has no rows"
    :no_office(customer, _) => "no office: {customer} has only remote rows"
    :clash(customer, range, :conflict, evidence) =>
      "conflict: {customer} {range} {evidence.summary}"
    :clash(customer, range, :remote_desk, evidence) =>
      "remote desk: {customer} {range} {evidence.summary}"
    :too_vague(customer, span, answer) => "too vague: {customer} {span} {describe_answer(answer)}"
    :lost_phone(phone, answer) => "phone: {phone} {describe_answer(answer)}"
  }
}

pub fn Fault.details(self) -> [Text] {
  match self {
    :no_office(_, rows) => rows
    :clash(_, _, _, evidence) => evidence.rows
    else => []
  }
}

pub fn Fault.lines(self) -> List<Text> {
  claim result.has(@headline()) and result[0] == @headline()

  [@headline()] + @details().map(detail => "  {detail}")
}

pub fn describe_count(count: Int) -> Text { count.with_noun("fault", "faults") }

fn describe_answer(answer: Answer) -> Text {
  match answer {
    :located(place) | :disputed(place) if not place.is_anywhere() => "resolves only to {answer}"
    else => "has {answer}"
  }
}

// Returns all of a customer's rows, by address and then wider first.
pub fn describe_listing(listing: Listing) -> List<Text> {
  var sorted = copy listing.directory.entries
  sorted.sort_with((a, b) => a.range.is_before(b.range))
  sorted.map(entry => describe_row(entry, listing.lines[entry]))
}

// `involved` has both sides of the clash, widest first.
pub fn describe_clash(listing: Listing, range: Range, clash: Clash, involved: [Entry]) -> Evidence {
  summary = match clash {
    :conflict => describe_conflict(involved)
    :remote_desk => "is remote access, but is given a fixed place"
  }

  Evidence { summary, rows: describe_rows(listing, range, involved) }
}

fn describe_conflict(rivals: [Entry]) -> Text {
  shared = places.enclosing(rivals.map(entry => entry.place))
  claimants = Set.of(rivals.filter_map(entry => entry.place.parts.get(shared.parts.size))).keys()
  if claimants.size < 2 {
    return "is given a vaguer place than another row that covers it"
  }

  level = claimants[0].level
  noun = if claimants.all(part => part.level == level) { level.plural } else { "places" }
  inside = if shared.is_anywhere() { "" } else { " in {shared}" }
  "is claimed by {claimants.size} {noun}{inside}"
}

fn describe_rows(listing: Listing, range: Range, involved: [Entry]) -> List<Text> {
  var details = List<Text>()
  for group in involved.chunks_by(entry => entry.range) {
    shown = if group[0].range == range { copy group } else { sample_of(group) }
    for entry in shown { details.push(describe_row(entry, listing.lines[entry])) }
    if shown.size < group.size {
      details.push("and {group.size - shown.size} more for {group[0].range}")
    }
  }

  details
}

// A remote row with no place is always kept, since it may be in no fault of its own range.
fn sample_of(group: [Entry]) -> List<Entry> {
  var sample = copy group.first_items(max_rows_per_wider_range)
  if group[sample.size..].first_where(entry => entry.place.is_anywhere()) is some(pool) {
    sample[sample.size - 1] = pool
  }

  sample
}

fn describe_row(entry: Entry, lines: [Int]) -> Text {
  repeats = if lines.size > 1 { " (and {lines.size - 1} more like it)" } else { "" }
  place = if entry.place.is_anywhere() { "" } else { " at {entry.place}" }
  "line {lines[0]}{repeats}: {entry.range} {entry.kind}{place}"
}
