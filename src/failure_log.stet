// The failures of one piece of equipment. Its type keeps any two from overlapping, so however many
// people report a breakdown, it's only here once.
import ./span { Minute, Span, forever }

// One that's withdrawn was a false alarm. It stays in the log, and counts for nothing.
pub data Failure { start: Minute, repaired: Minute? = none, is_withdrawn: Bool = false }
  where start <= (repaired else forever)

pub fn Failure.is_open(self) -> Bool { @repaired is none and not @is_withdrawn }

// The minutes for which it had the equipment down.
pub fn Failure.span(self) -> Span {
  claim every minute in 0..forever {
    result.has(minute)
      == (not @is_withdrawn and @start <= minute and not (@repaired is some(end) and end <= minute))
  }

  Span { start: @start, end: if @is_withdrawn { @start } else { @repaired else forever } }
}

fn Failure.is_over_by(self, minute: Minute) -> Bool { @repaired is some(end) and end <= minute }

pub fn clash(a: Failure, b: Failure) -> Bool {
  not (a.is_withdrawn or b.is_withdrawn or a.is_over_by(b.start) or b.is_over_by(a.start))
}

fn has_no_clash(failures: [Failure]) -> Bool {
  every i, a in failures {
    every j, b in failures { i == j or not clash(a, b) }
  }
}

// The failures are in the order that they were reported, and each keeps its position for good.
pub data FailureLog { failures: List<Failure> = [] } where has_no_clash(failures)

pub proof fn never_fails_twice_at_once(log: FailureLog, i: Size, j: Size, minute: Int) {
  require i < j < log.failures.size
  claim not (log.failures[i].is_open() and log.failures[j].is_open())
  claim not (log.failures[i].span().has(minute) and log.failures[j].span().has(minute))
}

// A change was refused, since it would overlap this failure.
pub data Clash { failure: Failure }

pub fn FailureLog.open_position(self) -> Int? { @failures.find_where(it => it.is_open()) }

// With no position, that's all of them.
pub fn FailureLog.apart_from(self, position: Int?) -> List<Failure> {
  i = position else return @failures
  @failures[..i] + @failures[i + 1..]
}

pub fn FailureLog.is_down(self, minute: Int) -> Bool { @failures.any(it => it.span().has(minute)) }

// The parts of `period` in which it was down.
pub fn FailureLog.spans_in(self, period: Span) -> List<Span> {
  claim every minute: Int {
    (any span in result { span.has(minute) }) == (period.has(minute) and @is_down(minute))
  }

  @failures.map(it => it.span().within(period)).filter(span => span.minutes() > 0)
}

// The latest time that's anywhere in the log.
pub fn FailureLog.latest_time(self) -> Minute {
  claim every it in @failures { it.start <= result and (it.repaired else 0) <= result }
  claim result == 0 or any it in @failures { result == (it.repaired else it.start) }

  @failures.map(it => it.repaired else it.start).max() else 0
}

// Logs a report, and returns the position of its failure. If the equipment is already down, the
// report joins that failure, and the earlier of their two starts stands.
pub fn FailureLog.report(edit self, reported: Failure) -> Int {
  spec was = old self
  claim if fails { identical(self, was) } else { 0 <= result < @failures.size }

  // A second report of a breakdown opens no second failure.
  claim if reported.is_open() and was.open_position() is not none {
    @failures.size == was.failures.size
  }

  // Nor does a report of just what's there already, however short that was.
  claim if was.failures.has(reported) and not reported.is_withdrawn {
    @failures.size == was.failures.size
  }

  claim if succeeds {
    joins = reported.is_open() and was.open_position() is not none
    (result < was.failures.size) == joins
      and @failures.size == was.failures.size + Int(not joins)
      and @failures[result].is_open() == reported.is_open()
  }

  claim if succeeds {
    @failures
      == if result < was.failures.size {
        was.failures.with_item_at(result, Failure {
          start: min(reported.start, was.failures[result].start),
        })
      } else {
        was.failures + [reported]
      }
  }

  // The equipment is then down for the minutes that were reported, and no others are changed.
  claim if succeeds {
    every minute: Int {
      @is_down(minute) == (was.is_down(minute) or reported.span().has(minute))
    }
  }

  // A breakdown is never turned away if it began after every repair.
  claim if reported.is_open()
      and (every it in was.failures { (it.repaired else 0) <= reported.start }) {
    succeeds
  }

  if reported.is_open() and @open_position() is some(position) {
    @replace(position, Failure { start: min(reported.start, @failures[position].start) })
    return position
  }

  if @failures.first_where(it => clash(it, reported)) is some(failure) { fail Clash { failure } }

  // One that's over within its first minute overlaps nothing, not even itself.
  if @failures.has(reported) { fail Clash { failure: reported } }

  // allow(slow-guard): One piece of equipment has hundreds of failures at most, and few a day.
  @failures.push(reported)
  @failures.size - 1
}

pub fn FailureLog.replace(edit self, position: Int, changed: Failure) {
  require 0 <= position < @failures.size
  claim fails == any i, other in old @failures { i != position and clash(other, changed) }
  claim @failures
    == if fails { old @failures } else { (old @failures).with_item_at(position, changed) }

  for i, failure in @failures {
    if i != position and clash(failure, changed) { fail Clash { failure } }
  }

  @failures[position] = changed
}
