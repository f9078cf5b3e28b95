// The weeks in which a supplier takes no orders. A week is known by its Monday.
import ./calendar { Monday }

// The weeks from `first` through `last`.
pub data Span { first: Monday, last: Monday } where @first <= @last

pub type Closures { pub readonly spans: List<Span> }
  // The spans are in order, with an open week between any two.
  claim are_apart(@spans)

spec fn are_apart(spans: [Span]) -> Bool {
  every j in 0..spans.size {
    every i in 0..j { spans[i].last + 7 < spans[j].first }
  }
}

spec fn covers(spans: [Span], monday: Int) -> Bool {
  any span in spans { span.first <= monday <= span.last }
}

pub spec fn Closures.has(self, monday: Int) -> Bool { covers(@spans, monday) }

// The spans may come in any order. Those that overlap or touch are joined.
pub fn Closures.of(spans: [Span]) -> Closures {
  claim every monday: Monday { result.has(monday) == covers(spans, monday) }

  in_order = spans.sorted_by(each => each.first)
  var joined = List<Span>()
  for at, span in in_order {
    invariant every monday: Monday { covers(joined, monday) == covers(in_order[..at], monday) }
    invariant if at < in_order.size {
      every each in joined { each.first <= in_order[at].first }
    }

    if joined.last() is some(previous) and span.first <= previous.last + 7 {
      joined[joined.size - 1] = Span { first: previous.first, last: max(previous.last, span.last) }
    } else {
      joined.push(span)
    }
  }

  Closures { spans: joined }
}

// Returns this Monday if the supplier is open on it, and otherwise the last open one before it.
pub fn Closures.last_open(self, monday: Monday) -> Monday {
  claim result <= monday and not @has(result)
  claim every later: Monday {
    if result < later <= monday { @has(later) }
  }

  span = @spans.get(@spans.partition_point(each => each.last < monday)) else return monday
  if span.first <= monday { span.first - 7 } else { monday }
}
