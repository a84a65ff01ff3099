// Puts together the report that `check` prints.
import ./changes
import ./faults
import ./phones { Phone }
import ./range_table { RangeTable }

// What a command found, as lines to print. A change isn't a fault.
pub data Outcome { lines: List<Text>, has_faults: Bool }

pub fn report(table: RangeTable, previous: RangeTable?, inventory: List<Phone>?) -> Outcome {
  var found = faults.in_table(table)
  if inventory is some(listed) { found.append(faults.in_phones(table, listed)) }

  var lines = found.flat_map(fault => fault.lines())
  var summary = found.size.with_noun("fault", "faults")

  if previous is some(earlier) {
    changed = changes.between(earlier, table)
    lines.append(changed.flat_map(change => change.lines()))
    summary.add(", {changed.size.with_noun("changed range", "changed ranges")}")

    if inventory is some(listed) {
      moved = changes.of_phones(earlier, table, listed)
      lines.append(moved.flat_map(change => change.lines()))
      summary.add(", {moved.size.with_noun("changed phone", "changed phones")}")
    }
  }

  lines.push(summary)
  Outcome { lines, has_faults: not found.is_empty() }
}
