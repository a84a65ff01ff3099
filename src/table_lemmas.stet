// Steps about a table's answers that other proofs use. Promises to the user are in promises.stet.
import addr { Addr }
import ./answer_spec
import ./entries { Answer }
import ./range_table { RangeTable }
import ./ranges { Range }
import ./spans

pub proof fn same_cover_same_answer(
  table: RangeTable,
  customer: Str,
  a: Addr,
  b: Addr,
  answer: Answer,
) {
  require every entry in table.entries_of(customer) { entry.covers(a) == entry.covers(b) }
  require table.gives(customer, a, answer)
  claim table.gives(customer, b, answer)

  at_a = table.entries_of(customer).filter(entry => entry.covers(a))
  at_b = table.entries_of(customer).filter(entry => entry.covers(b))
  answer_spec.same_entries_same_rules(at_a, at_b, answer)
}

pub proof fn answers_are_unique(table: RangeTable) {
  claim every customer: Text {
    every address: Addr {
      every first: Answer {
        every second: Answer {
          if table.gives(customer, address, first) and table.gives(customer, address, second) {
            first == second
          }
        }
      }
    }
  } by {
    covering = table.entries_of(customer).filter(entry => entry.covers(address))
    answer_spec.covering_ranges_nest(covering, address)
  }
}

pub proof fn only_offices_get_places(table: RangeTable) {
  claim every customer: Text {
    every address: Addr {
      every answer: Answer {
        if table.gives(customer, address, answer) {
          table.is_office_address(customer, address) == (answer is :located(_) | :disputed(_))
        }
      }
    }
  }
}

// What a survey relies on: an answer depends only on which of these ranges hold the address.
pub proof fn ranges_decide_answers(table: RangeTable, customer: Str, networks: [Range]) {
  require every entry in table.entries_of(customer) { networks.has(entry.range) }
  claim every a: Addr {
    every b: Addr {
      every answer: Answer {
        if spans.are_alike(networks, a, b) and table.gives(customer, a, answer) {
          table.gives(customer, b, answer)
        }
      }
    }
  } by {
    same_cover_same_answer(table, customer, a, b, answer)
  }

  claim every address: Addr {
    every answer: Answer {
      if table.gives(customer, address, answer) and answer != :unlisted {
        spans.is_in_any(networks, address)
      }
    }
  }
}
