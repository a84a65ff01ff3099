// Finds a table's faults, and words them.
import ./entries { Answer, Clash, Entry }
import ./phones { Phone }
import ./places
import ./range_table { Listing, RangeTable }
import ./ranges { Range }
import ./spans

// A range with many rows has a fault of its own that shows them all. Repeating them under every
// range inside it would bury the rest of the report.
const max_rows_per_wider_range = 5

pub data Fault { headline: Text, details: List<Text> = [] }

pub fn Fault.lines(self) -> List<Text> { [@headline] + @details.map(detail => "  {detail}") }

// Returns each customer's clashes and then its vague addresses, both in order of address.
pub fn in_table(table: RangeTable) -> List<Fault> {
  table.customers.keys().sorted().flat_map(customer => {
    listing = table.listing(customer)
    clashes(customer, listing) + vague_spans(customer, listing)
  })
}

// Returns a fault for each phone whose answer a dispatcher couldn't act on.
pub fn in_phones(table: RangeTable, listed: [Phone]) -> List<Fault> {
  var found = List<Fault>()
  for index, answer in phones.locate_all(table, listed) {
    if not answer.is_usable() {
      found.push(Fault { headline: "phone: {listed[index]} {describe_answer(answer)}" })
    }
  }

  found
}

fn clashes(customer: Str, listing: Listing) -> List<Fault> {
  var found = List<Fault>()
  for range in listing.directory.ranges() {
    for clash in Clash.all {
      involved = listing.directory.clashing_at(range, clash)
      if involved.is_empty() { continue }

      headline = match clash {
        :conflict => "conflict: {customer} {range} {describe_conflict(involved)}"
        :remote_desk =>
          "remote desk: {customer} {range} is remote access, but is given a fixed place"
      }

      found.push(Fault { headline, details: describe_rows(listing, range, involved) })
    }
  }

  found
}

fn vague_spans(customer: Str, listing: Listing) -> List<Fault> {
  runs = spans.survey(listing.directory.ranges(), address => {
    answer = listing.directory.locate(address)
    if answer.is_too_vague() { some(answer) } else { none }
  })

  runs.map(run => Fault {
    headline: "too vague: {customer} {run.span} {describe_answer(run.value)}",
  })
}

fn describe_answer(answer: Answer) -> Text {
  match answer {
    :located(place) | :disputed(place) if not place.is_anywhere() => "resolves only to {answer}"
    else => "has {answer}"
  }
}

fn describe_conflict(rivals: [Entry]) -> Text {
  shared = places.enclosing(rivals.map(entry => entry.place))
  claimants = Set.of(rivals.filter_map(entry => entry.place.parts.get(shared.parts.size))).keys()
  if claimants.size < 2 {
    return "is given a vaguer place than another row that covers it"
  }

  level = claimants[0].level
  noun = if claimants.all(part => part.level == level) { level.plural } else { "places" }
  inside = if shared.is_anywhere() { "" } else { " in {shared}" }
  "is claimed by {claimants.size} {noun}{inside}"
}

fn describe_rows(listing: Listing, range: Range, involved: [Entry]) -> List<Text> {
  var details = List<Text>()
  for group in involved.chunks_by(entry => entry.range) {
    shown = if group[0].range == range {
      group
    } else {
      group.first_items(max_rows_per_wider_range)
    }

    for entry in shown { details.push(describe_row(entry, listing.lines[entry])) }
    if shown.size < group.size {
      details.push("and {group.size - shown.size} more for {group[0].range}")
    }
  }

  details
}

fn describe_row(entry: Entry, lines: [Int]) -> Text {
  repeats = if lines.size > 1 { " (and {lines.size - 1} more like it)" } else { "" }
  place = if entry.place.is_anywhere() { "" } else { " at {entry.place}" }
  "line {lines[0]}{repeats}: {entry.range} {entry.kind}{place}"
}
