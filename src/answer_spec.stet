// What the right answer is, given the entries that cover an address. Only proofs use this.
import addr { Addr }
import ./clash_spec
import ./entries { Answer, Entry }
import ./places { Place }

pub spec fn is_answer(covering: [Entry], answer: Answer) -> Bool {
  match answer {
    :unlisted => covering.size == 0
    :remote => is_remote(covering)
    :located(place) => not is_remote(covering)
      and not has_conflict(covering)
      and any entry in covering { is_narrowest(covering, entry) and entry.place == place }
    :disputed(place) => not is_remote(covering)
      and has_conflict(covering)
      and contains_rivals(covering, place)
      and every other: Place {
        if contains_rivals(covering, other) { other.contains(place) }
      }
  }
}

pub spec fn is_remote(covering: [Entry]) -> Bool {
  any entry in covering { entry.kind == :remote }
}

pub spec fn is_narrowest(covering: [Entry], entry: Entry) -> Bool {
  every other in covering { other.range.prefix_length <= entry.range.prefix_length }
}

pub spec fn is_rival(covering: [Entry], entry: Entry) -> Bool {
  any other in covering { clash_spec.disagree(entry, other) }
}

pub spec fn has_conflict(covering: [Entry]) -> Bool {
  any entry in covering { is_rival(covering, entry) }
}

pub spec fn contains_rivals(covering: [Entry], place: Place) -> Bool {
  every entry in covering {
    if is_rival(covering, entry) { place.contains(entry.place) }
  }
}

pub spec fn lacks_building(answer: Answer) -> Bool {
  answer is :located(place) | :disputed(place)
    and every part in place.parts { part.level != :building }
}

pub spec fn leaves_caller_lost(answer: Answer) -> Bool {
  lacks_building(answer) or answer is :disputed(_) | :unlisted
}

pub spec fn are_apart(a: Place, b: Place) -> Bool { not a.contains(b) and not b.contains(a) }

pub spec fn are_nested(covering: [Entry]) -> Bool {
  every a in covering {
    every b in covering {
      if a.range.prefix_length <= b.range.prefix_length { a.range.contains_net(b.range) }
    }
  }
}

// CIDR blocks can't partly overlap.
pub proof fn covering_ranges_nest(covering: [Entry], address: Addr) {
  require every entry in covering { entry.covers(address) }
  claim are_nested(covering)
}

pub proof fn same_entries_same_rules(a: [Entry], b: [Entry], answer: Answer) {
  require every entry: Entry { a.has(entry) == b.has(entry) }
  require is_answer(a, answer)
  claim is_answer(b, answer)

  prove every entry: Entry { is_rival(a, entry) == is_rival(b, entry) }
  prove every entry: Entry { is_narrowest(a, entry) == is_narrowest(b, entry) }
  prove every place: Place { contains_rivals(a, place) == contains_rivals(b, place) }
  prove has_conflict(a) == has_conflict(b)
  prove is_remote(a) == is_remote(b)
}

// The rules leave no choice.
pub proof fn only_one_answer(covering: [Entry], first: Answer, second: Answer) {
  require are_nested(covering), is_answer(covering, first), is_answer(covering, second)
  claim first == second
}

pub proof fn separate_places_are_enclosed(covering: [Entry], answer: Answer) {
  require are_nested(covering), is_answer(covering, answer)
  claim if answer is :located(place) | :disputed(place) {
    every a in covering {
      every b in covering {
        if are_apart(a.place, b.place) {
          answer is :disputed(_) and place.contains(a.place) and place.contains(b.place)
        }
      }
    }
  }
}
