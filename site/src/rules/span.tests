import ./helpers { day }

fn span(first: Str, last: Str) -> Span { Span { first: day(first), last: day(last) } }

test "a date is placed in proportion, and never off the end" {
  ten_days = span("2026-03-01", "2026-03-11")
  expect ["2025-01-01", "2026-03-01", "2026-03-04", "2026-03-11", "2027-01-01"].map(
    date => ten_days.percent(day(date))
  ) == [0.0, 0.0, 30.0, 100.0, 100.0]
  expect span("2026-03-01", "2026-03-01").percent(day("2026-03-01")) == 0.0
}

test "the ticks are the months that begin in the span" {
  expect span("2026-01-15", "2026-03-01").ticks() == [day("2026-02-01"), day("2026-03-01")]
}

test "however long a span is, it has few ticks" (a: Date, b: Date) {
  expect Span { first: min(a, b), last: max(a, b) }.ticks().size <= 8
}
