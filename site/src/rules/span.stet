// The stretch of time that a timeline shows.
import time { Date }
import ./audit { Entry }
import ./records { Agreement }

const max_ticks = 8

// A span has both of its end days.
pub data Span { first: Date, last: Date } where first <= last

// Returns the span that has a rental's term and everything in its account.
pub fn of_rental(agreement: Agreement, account: [Entry]) -> Span {
  var span = Span { first: agreement.starts, last: agreement.starts }.reaching(agreement.ends)
  for entry in account { span = span.reaching(entry.date()) }
  span
}

// Returns the span from `before` days ahead of a date to `after` days past it.
pub fn around(date: Date, before: Size, after: Size) -> Span {
  Span { first: date.plus_days(-before) else date, last: date.plus_days(after) else date }
}

// Returns the shortest span that has the date and all of the spans.
pub fn covering(spans: [Span], date: Date) -> Span {
  var whole = Span { first: date, last: date }
  for span in spans { whole = whole.reaching(span.first).reaching(span.last) }
  whole
}

pub fn Span.has(self, date: Date) -> Bool { @first <= date <= @last }

pub fn Span.reaching(self, date: Date) -> Span {
  Span { first: min(@first, date), last: max(@last, date) }
}

// Returns the part of this span that's inside the other, if there is one.
pub fn Span.within(self, other: Span) -> Span? {
  (first, last) = (max(@first, other.first), min(@last, other.last))
  if first <= last { Span { first, last } } else { none }
}

// Returns how far along the span a date is, from 0 to 100. One that's outside it is at the nearer
// end.
pub fn Span.percent(self, date: Date) -> F64 {
  length = max(1, time.days_between(@first, @last))
  100.0 * F64(time.days_between(@first, date).clamp(0, length)) / F64(length)
}

// Returns the first days of some evenly spaced months.
pub fn Span.ticks(self) -> List<Date> {
  start = @first.with_day(1)
  months = start.months_until(@last)
  var ticks = List<Date>()
  for month in 0..=months by months / max_ticks + 1 {
    if start.plus_months(month) is some(tick) and @has(tick) { ticks.push(tick) }
  }

  ticks
}
