// Time that's made up of several spans, which may overlap and be in any order.
import ./span { Minute, Span }

pub fn has(list: [Span], minute: Int) -> Bool { list.any(span => span.has(minute)) }

// The parts of these spans that are inside `period`.
pub fn within(list: [Span], period: Span) -> List<Span> {
  claim every minute: Int {
    has(result, minute) == (period.has(minute) and has(list, minute))
  }

  list.map(span => span.within(period)).filter(span => span.minutes() > 0)
}

// Adds a span, and joins it to the last if that ends where it starts.
pub fn append(edit list: List<Span>, added: Span) {
  claim every minute: Int {
    has(list, minute) == (has(old list, minute) or added.has(minute))
  }

  if list.last()?.end == added.start {
    list[list.size - 1].end = added.end
  } else {
    list.push(added)
  }
}

// The first minute after `now` at which one of them starts or ends, or else `limit`.
pub fn next_change(list: [Span], now: Minute, limit: Minute) -> Minute {
  require now < limit
  claim now < result <= limit
  claim every minute in now..result { has(list, minute) == has(list, now) }

  var next = limit
  for span in list {
    if now < span.start < next { next = span.start }
    if now < span.end < next { next = span.end }
  }

  next
}

// The start of the unbroken time that they cover up to `end`, which is `end` if there's none.
pub fn start_of_run(list: [Span], end: Minute) -> Minute {
  claim result <= end and not has(list, result - 1)
  claim every minute in result..end { has(list, minute) }

  var start = end
  while list.first_where(span => span.has(start - 1)) is some(span) { start = span.start }
  start
}
