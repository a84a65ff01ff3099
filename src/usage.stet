// The rule of --in-use. A `too vague` span is unused if its customer has a listed phone at an
// office address, but none in that span. No other fault is ever passed over.
import addr { Addr }
import ./address_spec { position }
import ./entries { Answer }
import ./fault_spec { has_office_phone, is_true_of, is_unused_range }
import ./faults { Fault }
import ./phone_list { Phone }
import ./range_table { RangeTable }
import ./spans { Span }
import ./table_lemmas

// `answers` has each phone's answer.
pub fn without_unused(
  found: [Fault],
  table: RangeTable,
  phones: [Phone],
  answers: [Answer],
) -> List<Fault> {
  proved require phone_list.are_answers(table, phones, answers)
  proved require every fault in found { is_true_of(fault, table, phones) }
  claim result == found.filter(fault => not is_unused_range(fault, table, phones))

  used = Usage.of(phones_at_offices(table, phones, answers))
  proof table_lemmas.only_offices_get_places(table)
  prove every fault in found {
    every address: Addr {
      if fault is :too_vague(customer, span, _) and span.holds(address) {
        table.is_office_address(customer, address)
      }
    }
  }

  prove every customer: Text {
    has_office_phone(table, phones, customer)
      == any address: Addr { used.has_phone_at(customer, address) }
  }

  prove every fault in found {
    if fault is :too_vague(customer, span, _) {
      used.is_unused(customer, span) == is_unused_range(fault, table, phones)
    }
  }

  found.filter(
    fault => not (fault is :too_vague(customer, span, _) and used.is_unused(customer, span))
  )
}

// A remote or unlisted phone says nothing about its customer's offices, and is in no vague span.
fn phones_at_offices(table: RangeTable, phones: [Phone], answers: [Answer]) -> List<Phone> {
  proved require phone_list.are_answers(table, phones, answers)
  claim every phone: Phone {
    result.has(phone)
      == (phones.has(phone) and table.is_office_address(phone.customer, phone.address))
  }

  proof table_lemmas.only_offices_get_places(table)
  var found = List<Phone>()
  for index, answer in answers {
    if answer is :located(_) | :disputed(_) { found.push(phones[index]) }
  }

  found
}

// The office addresses that each customer's phones are at. They're in order, since there may be as
// many spans to look up as phones.
type Usage { by_customer: Map<Text, List<Addr>> }
  claim every _, addresses in @by_customer { addresses.size > 0 and are_in_order(addresses) }

spec fn are_in_order(addresses: [Addr]) -> Bool {
  every j in 0..addresses.size {
    every i in 0..j { position(addresses[i]) <= position(addresses[j]) }
  }
}

spec fn Usage.has_phone_at(self, customer: Str, address: Addr) -> Bool {
  @by_customer.get(customer) is some(addresses) and addresses.has(address)
}

fn Usage.of(take office_phones: List<Phone>) -> Usage {
  claim every customer: Text {
    every address: Addr {
      result.has_phone_at(customer, address)
        == any phone in office_phones { phone.customer == customer and phone.address == address }
    }
  }

  var by_address = office_phones
  by_address.sort_with((a, b) => a.address.is_before(b.address))
  prove every j in 0..by_address.size {
    every i in 0..j {
      position(by_address[i].address) <= position(by_address[j].address)
    }
  }

  var by_customer = Map<Text, List<Addr>>()
  for at, phone in by_address {
    invariant every _, addresses in by_customer { addresses.size > 0 and are_in_order(addresses) }
    invariant every customer: Text {
      every address: Addr {
        (by_customer.get(customer) is some(addresses) and addresses.has(address))
          == any done in by_address[..at] { done.customer == customer and done.address == address }
      }
    }

    by_customer.get_or_insert(phone.customer, []).push(phone.address)
  }

  Usage { by_customer }
}

// Nothing is known of a customer with no phone at an office, so none of its spans is unused.
fn Usage.is_unused(self, customer: Str, span: Span) -> Bool {
  claim result
    == (any address: Addr { @has_phone_at(customer, address) } and every address: Addr {
      not (@has_phone_at(customer, address) and span.holds(address))
    })

  addresses = @by_customer.get(customer) else return false
  at = addresses.partition_point(address => address.is_before(span.first))
  at == addresses.size or span.last.is_before(addresses[at])
}
