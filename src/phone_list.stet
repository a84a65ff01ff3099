// A list of phones, read from CSV, so that the report can name the people who are affected.
import addr { Addr }
import ./customer_names { customer_key }
import ./directory { is_covered_like }
import ./entries { Answer }
import ./range_table { RangeTable }
import ./ranges { Range, Reading }
import ./sheets { Problem, Unreadable }
import ./table_lemmas

const columns: List<Str> = ["address", "customer", "phone"]

pub data Phone { customer: Text, name: Text, address: Addr }

// Returns the phones by customer, and then by address. Fails unless every row can be read.
pub fn read(text: Str) -> List<Phone> {
  // Every phone that's written is there once, and no other is.
  claim if succeeds {
    any sheets.read(given, _, _) returned rows {
      given == text and any ranges.read_all(texts) returned readings {
        texts == rows.map(row => row.cells[0]) and every phone: Phone {
          result.has(phone) == any at in 0..rows.size { says(rows[at].cells, readings[at], phone) }
        }
      }
    }
  }

  claim if succeeds {
    every i in 0..result.size {
      every j in 0..i { result[i] != result[j] }
    }
  }

  // The list is refused exactly when a row names no phone.
  claim sheets.read failed _ or any sheets.read(_, _, _) returned rows {
    any ranges.read_all(_) returned readings {
      succeeds == every at in 0..rows.size { is_readable(rows[at].cells, readings[at]) }
    }
  }

  rows = sheets.read(text, columns)
  readings = ranges.read_all(rows.map(row => row.cells[0]))

  var phones = List<Phone>(), problems = List<Problem>()
  for index, row in rows {
    invariant problems.is_empty()
      == every at in 0..index { is_readable(rows[at].cells, readings[at]) }
    invariant every phone: Phone {
      phones.has(phone) == any at in 0..index { says(rows[at].cells, readings[at], phone) }
    }

    [written, customer, name] = row.cells else panic("there's a cell for each column")
    if customer.is_empty() or name.is_empty() {
      problems.push(Problem { line: row.line, message: "the customer or the phone is blank" })
    } else if readings[index].address() is some(address) {
      phones.push(Phone { customer: customer_key(customer), name, address })
    } else {
      problems.push(Problem { line: row.line, message: "\"{written}\" isn't one IP address" })
    }
  }

  if not problems.is_empty() { fail Unreadable { problems } }

  each_once_in_order(phones)
}

fn each_once_in_order(phones: [Phone]) -> List<Phone> {
  claim every phone: Phone { result.has(phone) == phones.has(phone) }
  claim every i in 0..result.size {
    every j in 0..i { result[i] != result[j] }
  }

  var distinct = Set.of(phones).keys()
  distinct.sort_with(is_before)
  distinct
}

// The cells are in the order of `columns`.
spec fn is_readable(cells: [Text], reading: Reading) -> Bool {
  [_, customer, name] = cells else return false
  customer != "" and name != "" and reading.address() is not none
}

spec fn says(cells: [Text], reading: Reading, phone: Phone) -> Bool {
  [_, customer, name] = cells else return false
  is_readable(cells, reading)
    and phone.customer == customer_key(customer)
    and phone.name == name
    and reading.address() == phone.address
}

fn is_before(a: Phone, b: Phone) -> Bool {
  if a.customer != b.customer { return a.customer < b.customer }
  if a.address != b.address { return a.address.is_before(b.address) }
  a.name < b.name
}

pub spec fn are_answers(table: RangeTable, phones: [Phone], answers: [Answer]) -> Bool {
  answers.size == phones.size
    and every at, phone in phones { table.gives(phone.customer, phone.address, answers[at]) }
}

// Returns each phone's answer, in order. A range that has a row for each of its desks is slow to
// resolve, and has as many phones, so the phones in one range share the work.
pub fn locate_all(table: RangeTable, phones: [Phone]) -> List<Answer> {
  claim are_answers(table, phones, result)

  var answers = List<Answer>(), known = Map<(Text, Range?), Answer>()
  for phone in phones {
    invariant every key, answer in known { can_be_shared(table, key.0, key.1, answer) }

    range = table.listing(phone.customer).directory.narrowest_range(phone.address)
    answers.push(known.get_or_insert_by((phone.customer, range), () => {
      answer = table.locate(phone.customer, phone.address)
      proof one_phone_answers_for_all(table, phone, range, answer)
      answer
    }))
  }

  answers
}

spec fn can_be_shared(table: RangeTable, customer: Str, range: Range?, answer: Answer) -> Bool {
  every address: Addr {
    if is_covered_like(table.entries_of(customer), address, range) {
      table.gives(customer, address, answer)
    }
  }
}

proof fn one_phone_answers_for_all(table: RangeTable, phone: Phone, range: Range?, answer: Answer) {
  require is_covered_like(table.entries_of(phone.customer), phone.address, range)
  require table.gives(phone.customer, phone.address, answer)
  claim can_be_shared(table, phone.customer, range, answer)

  prove every address: Addr {
    if is_covered_like(table.entries_of(phone.customer), address, range) {
      table.gives(phone.customer, address, answer)
    }
  } by {
    table_lemmas.same_cover_same_answer(table, phone.customer, phone.address, address, answer)
  }
}

pub Phone is Shown {
  fn text(self) -> Text { "{@customer} \"{@name}\" at {@address}" }
}
