// Time as the clocks count it: in whole minutes since the start of 1970, in UTC.

pub const forever = 1 << 33

pub type Minute = Int where 0 <= it <= forever

// A span has its first minute but not its last, so one may begin just where another ends.
pub data Span { start: Minute, end: Minute } where start <= end

pub const all_time = Span { start: 0, end: forever }

pub fn Span.minutes(self) -> Int { @end - @start }

pub fn Span.has(self, minute: Int) -> Bool { @start <= minute < @end }

// The part of this span that's inside `other`, which may be empty.
pub fn Span.within(self, other: Span) -> Span {
  claim every minute: Int { result.has(minute) == (@has(minute) and other.has(minute)) }

  start = max(@start, other.start)
  Span { start, end: max(start, min(@end, other.end)) }
}
