// What the report of `check` has to hold. Only proofs use this.
import addr { Addr }
import ./answer_spec { lacks_building, leaves_caller_lost }
import ./changes { Change, Move, PhoneChange }
import ./clash_spec { has_clash_at }
import ./entries { Answer, Clash }
import ./fault_spec {
  calls_vague, flags_clash, is_true_of, is_unused_range, lacks_office, says_no_office,
}
import ./faults { Fault }
import ./phone_list { Phone }
import ./range_table { RangeTable }
import ./ranges { Range }
import ./audit { Report }
import ./table_lemmas

pub spec fn reports(report: Report, fault: Fault) -> Bool {
  report.has_faults and report.lines.has(fault.headline())
}

pub spec fn flags_every_missing_office(report: Report, table: RangeTable, phones: [Phone]) -> Bool {
  every customer: Text {
    if lacks_office(table, phones, customer) {
      any fault: Fault { says_no_office(fault, customer) and reports(report, fault) }
    }
  }
}

pub spec fn flags_every_clash(report: Report, table: RangeTable) -> Bool {
  every customer: Text {
    every range: Range {
      every clash: Clash {
        if has_clash_at(table.entries_of(customer), range, clash) {
          any fault: Fault {
            flags_clash(fault, customer, range, clash) and reports(report, fault)
          }
        }
      }
    }
  }
}

pub spec fn flags_every_vague_address(
  report: Report,
  table: RangeTable,
  phones: [Phone],
  in_use: Bool,
) -> Bool {
  every customer: Text {
    every address: Addr {
      every answer: Answer {
        if table.is_vague_at(customer, address, answer) {
          any fault: Fault {
            calls_vague(fault, customer, address, answer)
              and (reports(report, fault) or (in_use and is_unused_range(fault, table, phones)))
          }
        }
      }
    }
  }
}

pub spec fn flags_every_lost_phone(report: Report, table: RangeTable, phones: [Phone]) -> Bool {
  every phone in phones {
    every answer: Answer {
      if table.gives(phone.customer, phone.address, answer) and leaves_caller_lost(answer) {
        reports(report, :lost_phone(phone, answer))
      }
    }
  }
}

// A remote row protects nobody unless an office row or a phone is under the same customer.
pub spec fn has_no_stray_remote_row(table: RangeTable, phones: [Phone]) -> Bool {
  every customer: Text {
    if any row in table.entries_of(customer) { row.kind == :remote } {
      any row in table.entries_of(customer) { row.kind == :office }
        or any phone in phones { phone.customer == customer }
    }
  }
}

pub spec fn has_real_fault(table: RangeTable, phones: [Phone], in_use: Bool) -> Bool {
  any fault: Fault {
    is_true_of(fault, table, phones) and not (in_use and is_unused_range(fault, table, phones))
  }
}

// Whoever calls from one of these phones can be found.
pub spec fn finds_every_phone(table: RangeTable, phones: [Phone]) -> Bool {
  every phone in phones {
    every answer: Answer {
      if table.gives(phone.customer, phone.address, answer) { not leaves_caller_lost(answer) }
    }
  }
}

// A customer that has a vague address also has a phone whose caller would be found in a building.
pub spec fn has_no_wholly_vague_customer(table: RangeTable, phones: [Phone]) -> Bool {
  every customer: Text {
    every address: Addr {
      every answer: Answer {
        if table.is_vague_at(customer, address, answer) {
          any phone in phones {
            phone.customer == customer and is_in_a_building(table, phone)
          }
        }
      }
    }
  }
}

spec fn is_in_a_building(table: RangeTable, phone: Phone) -> Bool {
  every answer: Answer {
    if table.gives(phone.customer, phone.address, answer) {
      answer is :located(_) and not lacks_building(answer)
    }
  }
}

// A vague address passes only if its customer has a phone at an office address, and that phone
// would be a fault if it weren't in a building.
pub proof fn vague_customers_need_a_building(
  report: Report,
  table: RangeTable,
  phones: [Phone],
  in_use: Bool,
) {
  require flags_every_vague_address(report, table, phones, in_use)
  require flags_every_lost_phone(report, table, phones)
  claim report.has_faults or has_no_wholly_vague_customer(table, phones)

  table_lemmas.only_offices_get_places(table)
}

pub spec fn shows_every_change(lines: [Text], previous: RangeTable, table: RangeTable) -> Bool {
  every customer: Text {
    every address: Addr {
      every move: Move {
        if not ranges.is_mapped(address) and move.happens(previous, table, customer, address) {
          any change: Change {
            change.tells(customer, address, move) and lines.has(change.headline())
          }
        }
      }
    }
  }
}

pub spec fn shows_every_changed_phone(
  lines: [Text],
  previous: RangeTable,
  table: RangeTable,
  phones: [Phone],
) -> Bool {
  every phone in phones {
    every move: Move {
      if move.happens(previous, table, phone.customer, phone.address) {
        lines.has(PhoneChange { phone, move }.headline())
      }
    }
  }
}
