// Surveys every address in some ranges, without visiting each one.
import addr { Addr, Net }
import ./ranges { Range }

// Consecutive addresses of one family, including both ends.
pub data Span { first: Addr, last: Addr }
pub data Run<T> { span: Span, value: T }

// Returns, in order, the longest spans within the ranges over which `value_at` gives one value. It
// leaves out those where that's none. `value_at` must depend only on which ranges hold the address,
// and be none if none of them does, since it's asked only where a range begins or has just ended.
pub fn survey<T: Equal + Owned>(listed: [Range], value_at: fn(Addr) -> T?) -> List<Run<T>> {
  var runs = List<Run<T>>()
  for span in cut_at_edges(listed) {
    value = value_at(span.first) else continue
    if edit runs.last() is some(run) and run.value == value and run.span.last.next() == span.first {
      run.span.last = span.last
    } else {
      runs.push(Run { span, value })
    }
  }

  runs
}

fn cut_at_edges(listed: [Range]) -> List<Span> {
  var starts = listed.map(range => range.first) + listed.filter_map(range => range.last().next())
  starts.sort_with((a, b) => a.is_before(b))
  starts.dedup()

  var pieces = List<Span>()
  for index, first in starts {
    // IPv6 sorts after IPv4, so a family's last piece runs to the end of that family.
    family = Net.new(first, 0) else panic("every family has a /0")
    last = if starts.get(index + 1) is some(next) and family.contains_exact(next) {
      next.previous() else panic("it's after `first`")
    } else {
      family.last()
    }

    pieces.push(Span { first, last })
  }

  pieces
}

pub Span is Shown {
  // A span that's exactly a CIDR block is written as one.
  fn text(self) -> Text {
    for length in 0..=ranges.only(@first).prefix_length {
      if Net.new(@first, length) is some(block)
          and block.first == @first
          and block.last() == @last {
        return "{block}"
      }
    }

    "{@first}-{@last}"
  }
}
