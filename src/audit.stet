// Puts together the report that `check` prints.
import ./changes
import ./clash_spec
import ./entries { Clash }
import ./faults { Fault }
import ./phones { Phone }
import ./range_table { RangeTable }
import ./ranges { Range }

// What a command found, as lines to print. A change isn't a fault.
pub data Outcome { lines: List<Text>, has_faults: Bool }

pub spec fn Outcome.reports(self, fault: Fault) -> Bool {
  @has_faults and @lines.has(fault.headline())
}

// Every conflict and every remote desk is a fault, and has a line that names its customer and
// range.
pub spec fn Outcome.flags_every_clash(self, table: RangeTable) -> Bool {
  every customer: Text {
    every range: Range {
      every clash: Clash {
        if clash_spec.has_clash_at(table.entries_of(customer), range, clash) {
          any fault: Fault { fault.flags(customer, range, clash) and @reports(fault) }
        }
      }
    }
  }
}

pub fn report(table: RangeTable, previous: RangeTable?, inventory: List<Phone>?) -> Outcome {
  claim result.flags_every_clash(table)

  var found = faults.in_table(table)
  if inventory is some(listed) { found.append(faults.in_phones(table, listed)) }

  prove every customer: Text { faults.flags_clashes(found, table, customer) }

  var lines = found.flat_map(fault => fault.lines())
  prove every fault in found { lines.has(fault.headline()) }
  var summary = found.size.with_noun("fault", "faults")

  if previous is some(earlier) {
    changed = changes.between(earlier, table)
    lines.append(changed.flat_map(change => change.lines()))
    summary.add(", {changed.size.with_noun("changed range", "changed ranges")}")

    if inventory is some(listed) {
      moved = changes.of_phones(earlier, table, listed)
      lines.append(moved.flat_map(change => change.lines()))
      summary.add(", {moved.size.with_noun("changed phone", "changed phones")}")
    }
  }

  lines.push(summary)
  prove every fault in found { lines.has(fault.headline()) }
  Outcome { lines, has_faults: not found.is_empty() }
}
