type WeekCount = Int where 0 <= it <= 20

// Counts from 2026-12-21.
fn monday(week: Int) -> Monday { 20_808 + 7 * week }

fn weeks(first: Int, last: Int) -> Span { Span { first: monday(first), last: monday(last) } }

test "spans that overlap, touch or lie inside another are passed over together" {
  closed = Closures.of([weeks(7, 7), weeks(5, 5), weeks(1, 4), weeks(2, 2), weeks(1, 3)])
  expect List.filled_by(9, week => closed.last_open(monday(week)))
    == [0, 0, 0, 0, 0, 0, 6, 6, 8].map(week => monday(week))
}

test "the last open Monday is the one found by going back a week at a time" (
  rows: List<(WeekCount, WeekCount)>,
) {
  spans = rows.map(((first, length)) => weeks(first, first + length / 5))
  closed = Closures.of(spans)
  for week in -1..26 {
    var open = monday(week)
    while spans.any(span => span.first <= open <= span.last) { open -= 7 }
    expect closed.last_open(monday(week)) == open
  }
}
