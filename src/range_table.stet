// A vendor's table of ranges, and the answers that it gives. table_file.stet reads one.
import addr { Addr }
import ./answer_spec
import ./clash_spec
import ./directory { Directory }
import ./entries { Answer, Clash, Entry }
import ./ranges { Range }
import ./table_lemmas

// Customers reuse the same private ranges, so each has its own listing. `lines` says where in the
// file each entry was written.
pub data Listing { directory: Directory, lines: Map<Entry, List<Int>> }

pub type RangeTable { pub readonly customers: Map<Text, Listing> }
  claim every _, listing in @customers { listing.directory.entries.size > 0 }

const no_rows = Listing { directory: Directory.of([]), lines: Map() }

pub type LinesByCustomer = Map<Text, Map<Entry, List<Int>>>

pub spec fn has_entry(lines_by_customer: LinesByCustomer, customer: Text, entry: Entry) -> Bool {
  lines_by_customer.get(customer) is some(lines) and lines.has(entry)
}

pub fn RangeTable.indexing(lines_by_customer: LinesByCustomer) -> RangeTable {
  proved require every _, lines in lines_by_customer { not lines.is_empty() }
  claim every customer: Text {
    every entry: Entry {
      result.entries_of(customer).has(entry) == has_entry(lines_by_customer, customer, entry)
    }
  }

  var customers = Map<Text, Listing>()
  for customer, lines in lines_by_customer {
    invariant every name: Text {
      customers.has(name) == (lines_by_customer.has(name) and not _rest.has(name))
    }

    invariant every name, listing in customers {
      every entry: Entry {
        listing.directory.entries.has(entry) == has_entry(lines_by_customer, name, entry)
      }
    }

    customers[customer] = Listing { directory: Directory.of(lines.keys()), lines }
  }

  RangeTable { customers }
}

pub fn RangeTable.is_empty(self) -> Bool {
  claim result == not @lists_an_address()

  prove every customer, _ in @customers {
    @entries_of(customer)[0].covers(@entries_of(customer)[0].range.first)
  }

  @customers.is_empty()
}

// `customer` is a `customer_key`. One that isn't in the table has an empty listing.
pub fn RangeTable.listing(self, customer: Str) -> read Listing {
  claim result.directory.entries == @entries_of(customer)

  @customers.get(customer) else no_rows
}

pub fn RangeTable.locate(self, customer: Str, address: Addr) -> Answer {
  claim @gives(customer, address, result)

  // So a claim that the table `gives` an answer is a claim about what this returns.
  claim every answer: Answer {
    if @gives(customer, address, answer) { answer == result }
  }

  proof table_lemmas.answers_are_unique(self)
  @listing(customer).directory.locate(address)
}

// ## Terms for claims

pub spec fn RangeTable.entries_of(self, customer: Str) -> [Entry] {
  if @customers.get(customer) is some(listing) { listing.directory.entries } else { [] }
}

pub spec fn RangeTable.lists_an_address(self) -> Bool {
  opaque
  any customer: Text {
    any address: Addr {
      any entry in @entries_of(customer) { entry.covers(address) }
    }
  }
}

pub spec fn RangeTable.is_office_address(self, customer: Str, address: Addr) -> Bool {
  opaque
  any row in @entries_of(customer) { row.kind == :office and row.covers(address) }
    and every row in @entries_of(customer) { not (row.kind == :remote and row.covers(address)) }
}

pub spec fn RangeTable.has_no_clash(self) -> Bool {
  every customer: Text {
    every range: Range {
      every clash: Clash {
        not clash_spec.has_clash_at(@entries_of(customer), range, clash)
      }
    }
  }
}

// A mapped address is looked up as IPv4, so the IPv6 ranges around it can't make it vague.
pub spec fn RangeTable.is_vague_at(self, customer: Str, address: Addr, answer: Answer) -> Bool {
  not ranges.is_mapped(address)
    and @gives(customer, address, answer)
    and answer_spec.lacks_building(answer)
}

pub spec fn RangeTable.has_no_vague_address(self) -> Bool {
  every customer: Text {
    every address: Addr {
      every answer: Answer { not @is_vague_at(customer, address, answer) }
    }
  }
}

// Whether the rules give this answer, from this customer's entries alone.
pub spec fn RangeTable.gives(self, customer: Str, address: Addr, answer: Answer) -> Bool {
  opaque
  answer_spec.is_answer(@entries_of(customer).filter(entry => entry.covers(address)), answer)
}
