// Puts together the report that `check` prints.
import ./changes
import ./faults
import ./range_table { RangeTable }

// What a command found, as lines to print. A change isn't a fault.
pub data Outcome { lines: List<Text>, has_faults: Bool }

pub fn report(table: RangeTable, previous: RangeTable?) -> Outcome {
  found = faults.in_table(table)
  var lines = found.flat_map(fault => fault.lines())
  var summary = found.size.with_noun("fault", "faults")

  if previous is some(earlier) {
    changed = changes.between(earlier, table)
    lines.append(changed.flat_map(change => change.lines()))
    summary.add(", {changed.size.with_noun("changed range", "changed ranges")}")
  }

  lines.push(summary)
  Outcome { lines, has_faults: not found.is_empty() }
}
