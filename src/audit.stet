// Puts together the report that `check` prints.
import ./changes
import ./fault_spec { is_unused_range }
import ./faults { Fault }
import ./inspection { Findings }
import ./report_spec
import ./requests { Request }

// `has_faults` says whether the lines show a fault, which a change isn't.
pub data Report { lines: List<Text>, has_faults: Bool }

pub fn report(request: Request) -> Report {
  spec table = request.table
  spec phones = request.phones
  spec in_use = request.in_use
  claim table.lists_an_address() or result.lines.first() == Fault.empty.headline()
  claim report_spec.flags_every_missing_office(result, table, phones)
  claim report_spec.flags_every_clash(result, table)
  claim report_spec.flags_every_vague_address(result, table, phones, in_use)
  claim report_spec.flags_every_lost_phone(result, table, phones)

  // A span isn't cut down to the part that's in use.
  claim any inspection.table_and_phone_faults(_, _, _) returned full {
    every fault in full {
      report_spec.reports(result, fault) or (in_use and is_unused_range(fault, table, phones))
    }
  }

  // An unsafe table doesn't pass.
  claim result.has_faults or table.lists_an_address()
  claim result.has_faults or table.has_no_clash()
  claim result.has_faults or in_use or table.has_no_vague_address()
  claim result.has_faults or report_spec.has_no_stray_remote_row(table, phones)
  claim result.has_faults or report_spec.finds_every_phone(table, phones)
  claim result.has_faults or report_spec.has_no_wholly_vague_customer(table, phones)

  // A sound table isn't held up. With `in_use`, nor is one whose only faults are unused ranges.
  claim if result.has_faults { report_spec.has_real_fault(table, phones, in_use) }

  claim if request.previous is some(earlier) {
    report_spec.shows_every_change(result.lines, earlier, table)
  }

  claim if request.previous is some(earlier) {
    report_spec.shows_every_changed_phone(result.lines, earlier, table, phones)
  }

  Findings { faults: found, unused_count } =
    inspection.faults_to_report(request.table, request.phones, request.in_use)
  var lines = found.flat_map(fault => fault.lines())
  var summary = faults.describe_count(found.size)

  if request.previous is some(earlier) {
    changed = changes.between(earlier, request.table)
    lines.append(changed.flat_map(change => change.lines()))
    summary.add(", {changed.size.with_noun("changed range", "changed ranges")}")
    prove every change in changed { lines.has(change.headline()) }

    moved = changes.of_phones(earlier, request.table, request.phones)
    lines.append(moved.flat_map(change => change.lines()))
    if request.has_phone_list {
      summary.add(", {moved.size.with_noun("changed phone", "changed phones")}")
    }

    prove every change in moved { lines.has(change.headline()) }
    prove report_spec.shows_every_changed_phone(lines, earlier, request.table, request.phones)
  }

  if request.in_use {
    summary.add(", {unused_count.with_noun("unused range", "unused ranges")}")
  }

  lines.push(summary)
  prove every fault in found { lines.has(fault.headline()) }
  finished = Report { lines, has_faults: not found.is_empty() }
  proof report_spec.vague_customers_need_a_building(finished, table, phones, in_use)
  finished
}
