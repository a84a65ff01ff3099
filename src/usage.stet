// Tells which of a customer's addresses its listed phones use.
import addr { Addr }
import ./address_spec { position }
import ./phones { Phone }
import ./spans { Span }

// Each customer's addresses are in order, since there may be as many spans to look up as phones.
pub type Usage { by_customer: Map<Text, List<Addr>> }
  claim every _, addresses in @by_customer { addresses.size > 0 and are_in_order(addresses) }

spec fn are_in_order(addresses: [Addr]) -> Bool {
  every j in 0..addresses.size {
    every i in 0..j { position(addresses[i]) <= position(addresses[j]) }
  }
}

pub spec fn Usage.has_phone_at(self, customer: Str, address: Addr) -> Bool {
  @by_customer.get(customer) is some(addresses) and addresses.has(address)
}

pub fn Usage.of(take listed: List<Phone>) -> Usage {
  claim every customer: Text {
    every address: Addr {
      result.has_phone_at(customer, address)
        == any phone in listed { phone.customer == customer and phone.address == address }
    }
  }

  var by_address = listed
  by_address.sort_with((a, b) => a.address.is_before(b.address))
  prove every j in 0..by_address.size {
    every i in 0..j {
      position(by_address[i].address) <= position(by_address[j].address)
    }
  }

  var by_customer = Map<Text, List<Addr>>()
  for at, phone in by_address {
    invariant every _, addresses in by_customer { addresses.size > 0 and are_in_order(addresses) }
    invariant every customer: Text {
      every address: Addr {
        (by_customer.get(customer) is some(addresses) and addresses.has(address))
          == any done in by_address[..at] { done.customer == customer and done.address == address }
      }
    }

    by_customer.get_or_insert(phone.customer, []).push(phone.address)
  }

  Usage { by_customer }
}

// Nothing is known of a customer with no listed phone, so none of its spans is unused.
pub fn Usage.is_unused(self, customer: Str, span: Span) -> Bool {
  claim result
    == (any address: Addr { @has_phone_at(customer, address) } and every address: Addr {
      not (@has_phone_at(customer, address) and span.holds(address))
    })

  addresses = @by_customer.get(customer) else return false
  at = addresses.partition_point(address => address.is_before(span.first))
  at == addresses.size or span.last.is_before(addresses[at])
}
