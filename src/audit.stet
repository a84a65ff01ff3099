// Puts together the report that `check` prints.
import ./changes
import ./fault_spec { is_unused_range }
import ./faults { Fault }
import ./inspection { Findings }
import ./phone_list { Phone }
import ./range_table { RangeTable }
import ./report_spec

// What a command found, as lines to print. `has_faults` says whether those show a fault, which a
// change isn't. An export's lines are safe to load, so it counts the table's faults in `notice`,
// which goes to standard error after any `warning`.
pub data Outcome {
  lines: List<Text>,
  has_faults: Bool,
  warning: Text? = none,
  notice: Text? = none,
}

pub fn report(
  table: RangeTable,
  previous: RangeTable?,
  inventory: List<Phone>?,
  in_use: Bool = false,
) -> Outcome {
  claim table.lists_an_address() or result.lines.first() == Fault.empty.headline()
  claim report_spec.flags_every_missing_office(result, table, inventory else [])
  claim report_spec.flags_every_clash(result, table)
  claim report_spec.flags_every_vague_address(result, table, inventory else [], in_use)
  claim if inventory is some(phones) { report_spec.flags_every_lost_phone(result, table, phones) }

  // A span isn't cut down to the part that's in use.
  claim any inspection.table_and_phone_faults(_, _, _) returned full {
    every fault in full {
      report_spec.reports(result, fault)
        or (in_use and is_unused_range(fault, table, inventory else []))
    }
  }

  // An unsafe table doesn't pass.
  claim result.has_faults or table.lists_an_address()
  claim result.has_faults or table.has_no_clash()
  claim result.has_faults or in_use or table.has_no_vague_address()
  claim result.has_faults or report_spec.has_no_stray_remote_row(table, inventory else [])
  claim result.has_faults or report_spec.finds_every_phone(table, inventory else [])
  claim result.has_faults or report_spec.has_no_wholly_vague_customer(table, inventory else [])

  // A sound table isn't held up. With `in_use`, nor is one whose only faults are unused ranges.
  claim if result.has_faults { report_spec.has_real_fault(table, inventory else [], in_use) }

  claim if previous is some(earlier) {
    report_spec.shows_every_change(result.lines, earlier, table)
  }

  claim if previous is some(earlier) and inventory is some(phones) {
    report_spec.shows_every_changed_phone(result.lines, earlier, table, phones)
  }

  Findings { faults: found, unused_count } = inspection.faults_to_report(table, inventory, in_use)
  var lines = found.flat_map(fault => fault.lines())
  var summary = faults.summarize(found)

  if previous is some(earlier) {
    changed = changes.between(earlier, table)
    lines.append(changed.flat_map(change => change.lines()))
    summary.add(", {changed.size.with_noun("changed range", "changed ranges")}")
    prove every change in changed { lines.has(change.headline()) }

    if inventory is some(phones) {
      moved = changes.of_phones(earlier, table, phones)
      lines.append(moved.flat_map(change => change.lines()))
      summary.add(", {moved.size.with_noun("changed phone", "changed phones")}")
      prove every change in moved { lines.has(change.headline()) }
      prove report_spec.shows_every_changed_phone(lines, earlier, table, phones)
    }
  }

  if in_use {
    summary.add(", {unused_count.with_noun("unused range", "unused ranges")}")
  }

  lines.push(summary)
  proof range_table.only_offices_get_places(table)
  prove every fault in found { lines.has(fault.headline()) }
  Outcome { lines, has_faults: not found.is_empty() }
}
