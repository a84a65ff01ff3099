// Which faults a table has, and what a list of them has to hold. Only proofs use this.
import addr { Addr }
import ./answer_spec { lacks_building, leaves_caller_lost }
import ./clash_spec { has_clash_at }
import ./entries { Answer, Clash }
import ./faults { Fault }
import ./phone_list { Phone }
import ./range_table { RangeTable }
import ./ranges { Range }

pub spec fn lacks_office(table: RangeTable, phones: [Phone], customer: Str) -> Bool {
  table.entries_of(customer).size > 0
    and every entry in table.entries_of(customer) { entry.kind == :remote }
    and every phone in phones { phone.customer != customer }
}

// Whether the table, with these phones, really has this fault.
pub spec fn is_true_of(fault: Fault, table: RangeTable, phones: [Phone]) -> Bool {
  match fault {
    :empty => not table.lists_an_address()
    :no_office(customer, _) => lacks_office(table, phones, customer)
    :clash(customer, range, clash, _) => has_clash_at(table.entries_of(customer), range, clash)
    :too_vague(customer, span, answer) => lacks_building(answer)
      and span.has_real_ends()
      and every address: Addr {
        if span.holds(address) { table.gives(customer, address, answer) }
      }
    :lost_phone(phone, answer) => phones.has(phone)
      and table.gives(phone.customer, phone.address, answer)
      and leaves_caller_lost(answer)
  }
}

// Whether the table has these faults, whichever phones are listed.
pub spec fn are_table_faults(found: [Fault], table: RangeTable) -> Bool {
  every fault in found {
    fault is :clash(_, _, _, _) | :too_vague(_, _, _) and is_true_of(fault, table, [])
  }
}

// ## That no fault is left out

pub spec fn says_no_office(fault: Fault, customer: Str) -> Bool {
  fault is :no_office(name, _) and name == customer
}

pub spec fn flags_missing_office(
  found: [Fault],
  table: RangeTable,
  phones: [Phone],
  customer: Str,
) -> Bool {
  not lacks_office(table, phones, customer)
    or any fault in found { says_no_office(fault, customer) }
}

pub spec fn flags_clash(fault: Fault, customer: Str, range: Range, clash: Clash) -> Bool {
  fault is :clash(name, at, kind, _) and name == customer and at == range and kind == clash
}

pub spec fn has_flag(found: [Fault], customer: Str, range: Range, clash: Clash) -> Bool {
  any fault in found { flags_clash(fault, customer, range, clash) }
}

pub spec fn flags_clashes(found: [Fault], table: RangeTable, customer: Str) -> Bool {
  every range: Range {
    every clash: Clash {
      if has_clash_at(table.entries_of(customer), range, clash) {
        has_flag(found, customer, range, clash)
      }
    }
  }
}

pub spec fn calls_vague(fault: Fault, customer: Str, address: Addr, answer: Answer) -> Bool {
  fault is :too_vague(name, span, shown)
    and name == customer
    and span.holds(address)
    and shown == answer
}

pub spec fn flags_vague_addresses(found: [Fault], table: RangeTable, customer: Str) -> Bool {
  every address: Addr {
    every answer: Answer {
      if table.is_vague_at(customer, address, answer) {
        any fault in found { calls_vague(fault, customer, address, answer) }
      }
    }
  }
}

pub spec fn flags_lost_phones(found: [Fault], table: RangeTable, phones: [Phone]) -> Bool {
  every phone in phones {
    every answer: Answer {
      if table.gives(phone.customer, phone.address, answer) and leaves_caller_lost(answer) {
        found.has(:lost_phone(phone, answer))
      }
    }
  }
}

// ## What --in-use may pass over

pub spec fn has_office_phone(table: RangeTable, phones: [Phone], customer: Str) -> Bool {
  any phone in phones {
    phone.customer == customer and table.is_office_address(customer, phone.address)
  }
}

// Whether it's a vague span, whose customer has a phone at an office address, but none in it.
pub spec fn is_unused_range(fault: Fault, table: RangeTable, phones: [Phone]) -> Bool {
  fault is :too_vague(customer, span, _)
    and has_office_phone(table, phones, customer)
    and every phone in phones { phone.customer != customer or not span.holds(phone.address) }
}
