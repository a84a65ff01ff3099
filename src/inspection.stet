// Finds the faults of a table and its phones.
import addr { Addr }
import ./answer_spec { lacks_building }
import ./clash_spec { has_clash_at }
import ./entries { Answer, Clash }
import ./fault_spec {
  are_table_faults, calls_vague, flags_clash, flags_clashes, flags_lost_phones,
  flags_missing_office, flags_vague_addresses, has_flag, is_true_of, is_unused_range, lacks_office,
}
import ./faults { Fault }
import ./phone_list { Phone }
import ./range_table { RangeTable }
import ./ranges { Range }
import ./spans { Run }
import ./table_lemmas
import ./usage

// The faults to report, and how many unused ranges were passed over.
pub data Findings { faults: List<Fault>, unused_count: Int }

// Returns the table's and the phones' faults, less any that `in_use` passes over.
pub fn faults_to_report(table: RangeTable, phones: [Phone], in_use: Bool) -> Findings {
  // Each fault is kept whole, unless it's an unused range, and those are counted.
  claim any table_and_phone_faults(_, _, _) returned full {
    result.unused_count == full.size - result.faults.size
      and result.faults
        == if in_use {
          full.filter(fault => not is_unused_range(fault, table, phones))
        } else {
          full
        }
  }

  // A missing office, a clash or a lost phone is never passed over.
  claim every customer: Text { flags_missing_office(result.faults, table, phones, customer) }

  claim every customer: Text { flags_clashes(result.faults, table, customer) }
  claim flags_lost_phones(result.faults, table, phones)
  claim every fault in result.faults {
    is_true_of(fault, table, phones) and not (in_use and is_unused_range(fault, table, phones))
  }

  answers = phone_list.locate_all(table, phones)
  full = table_and_phone_faults(table, phones, answers)
  if not in_use { return Findings { faults: full, unused_count: 0 } }

  kept = usage.without_unused(full, table, phones, answers)
  Findings { unused_count: full.size - kept.size, faults: kept }
}

// Returns the table's faults, and then those of any listed phones, with none passed over.
pub fn table_and_phone_faults(
  table: RangeTable,
  phones: [Phone],
  answers: [Answer],
) -> List<Fault> {
  proved require phone_list.are_answers(table, phones, answers)
  claim every customer: Text { flags_vague_addresses(result, table, customer) }

  var found = table_faults(table, phones)
  found.append(phone_faults(table, phones, answers))
  found
}

// Returns the faults by customer. A missing office comes first, then the clashes and then the vague
// addresses, both in order of address.
fn table_faults(table: RangeTable, phones: [Phone]) -> List<Fault> {
  claim table.lists_an_address() or result == [:empty]
  claim every customer: Text { flags_missing_office(result, table, phones, customer) }
  claim every customer: Text { flags_clashes(result, table, customer) }
  claim every customer: Text { flags_vague_addresses(result, table, customer) }
  claim every fault in result { is_true_of(fault, table, phones) }

  if table.is_empty() { return [:empty] }

  customers = table.customers.keys().sorted()
  without_office = customers_without_office(table, phones)
  var found = List<Fault>()
  for at, customer in customers {
    invariant every done in customers[..at] { flags_missing_office(found, table, phones, done) }
    invariant every done in customers[..at] { flags_clashes(found, table, done) }
    invariant every done in customers[..at] { flags_vague_addresses(found, table, done) }

    if without_office.has(customer) {
      found.push(:no_office(customer, faults.describe_listing(table.listing(customer))))
    }

    found.append(clashes(table, customer) + vague_spans(table, customer))
  }

  prove every customer: Text {
    customers.has(customer) or table.entries_of(customer).size == 0
  }

  found
}

// Returns a fault for each phone whose answer a dispatcher couldn't act on.
fn phone_faults(table: RangeTable, phones: [Phone], answers: [Answer]) -> List<Fault> {
  proved require phone_list.are_answers(table, phones, answers)
  claim flags_lost_phones(result, table, phones)
  claim every fault in result {
    fault is :lost_phone(_, _) and is_true_of(fault, table, phones)
  }

  proof table_lemmas.answers_are_unique(table)
  var found = List<Fault>()
  for index, answer in answers {
    if not answer.is_usable() { found.push(:lost_phone(phones[index], answer)) }
  }

  found
}

// Returns the customers that have a `no office` fault. Remote rows with no office beside them may
// be another customer's, under a misspelled name.
pub fn customers_without_office(table: RangeTable, phones: [Phone]) -> Set<Text> {
  claim every customer: Text {
    result.has(customer) == lacks_office(table, phones, customer)
  }

  // Some customers really have no office, and a listed phone vouches for the name.
  var phone_owners = Set<Str>()
  for at, phone in phones {
    invariant every name: Text {
      phone_owners.has(name) == any done in phones[..at] { done.customer == name }
    }

    phone_owners.add(phone.customer)
  }

  var found = Set<Text>()
  for customer, listing in table.customers {
    if not phone_owners.has(customer)
        and not listing.directory.entries.any(entry => entry.kind == :office) {
      found.add(customer)
    }
  }

  found
}

fn clashes(table: RangeTable, customer: Str) -> List<Fault> {
  claim flags_clashes(result, table, customer)
  claim are_table_faults(result, table)

  networks = table.listing(customer).directory.ranges()
  var found = List<Fault>()
  for at, range in networks {
    invariant every done in networks[..at] {
      every clash: Clash {
        if has_clash_at(table.entries_of(customer), done, clash) {
          has_flag(found, customer, done, clash)
        }
      }
    }

    invariant are_table_faults(found, table)

    found.append(Clash.all.filter_map(clash => clash_at(table, customer, range, clash)))
  }

  found
}

fn clash_at(table: RangeTable, customer: Str, range: Range, clash: Clash) -> Fault? {
  claim (result is not none) == has_clash_at(table.entries_of(customer), range, clash)
  claim if result is some(fault) { flags_clash(fault, customer, range, clash) }

  listing = table.listing(customer)
  involved = listing.directory.clashing_at(range, clash)
  if involved.is_empty() { return none }

  Fault.clash(customer, range, clash, faults.describe_clash(listing, range, clash, involved))
}

fn vague_spans(table: RangeTable, customer: Str) -> List<Fault> {
  claim flags_vague_addresses(result, table, customer)
  claim are_table_faults(result, table)

  runs = vague_runs(table, customer)
  found = runs.map(run => Fault.too_vague(customer, run.span, run.value))
  prove every address: Addr {
    every answer: Answer {
      if spans.has_run(runs, address, answer) {
        any fault in found { calls_vague(fault, customer, address, answer) }
      }
    }
  }

  found
}

// The report prints a run by its ends, so those are trimmed to addresses that `locate` agrees with.
fn vague_runs(table: RangeTable, customer: Str) -> List<Run<Answer>> {
  claim every run in result { run.span.has_real_ends() }
  claim every address: Addr {
    every answer: Answer {
      if spans.has_run(result, address, answer) {
        table.gives(customer, address, answer) and lacks_building(answer)
      } else {
        not table.is_vague_at(customer, address, answer)
      }
    }
  }

  networks = table.listing(customer).directory.ranges()
  runs = spans.survey(networks, address => {
    answer = table.locate(customer, address)
    if answer.is_too_vague() { some(answer) } else { none }
  })

  proof table_lemmas.answers_are_unique(table)
  proof table_lemmas.ranges_decide_answers(table, customer, networks)
  spans.trim_mapped(runs)
}
