// Tells which of a customer's addresses its listed phones use.
import addr { Addr }
import ./phones { Phone }
import ./spans { Span }

// Each customer's addresses are in order, since there may be as many spans to look up as phones.
pub type Usage { by_customer: Map<Text, List<Addr>> }

pub fn Usage.of(listed: [Phone]) -> Usage {
  var by_customer = Map<Text, List<Addr>>()
  for phone in listed {
    by_customer.get_or_insert(phone.customer, []).push(phone.address)
  }

  for _, edit addresses in by_customer { addresses.sort_with((a, b) => a.is_before(b)) }
  Usage { by_customer }
}

// Nothing is known of a customer with no listed phone, so none of its spans is unused.
pub fn Usage.is_unused(self, customer: Str, span: Span) -> Bool {
  addresses = @by_customer.get(customer) else return false
  at = addresses.partition_point(address => address.is_before(span.first))
  at == addresses.size or span.last.is_before(addresses[at])
}
