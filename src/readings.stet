// Which minutes a failure's times mean, in the hour that the clocks show twice. That goes the
// tenants' way, unless it's all that would make two failures overlap.
import ./calendar { Calendar }
import ./failure_log { Failure, clash }
import ./span { Minute }

// `failure` has its times read the tenants' way. A time has another reading only if it's being
// typed now, the clocks showed it twice, and both of those have passed.
pub data Entered { failure: Failure, other_start: Minute? = none, other_end: Minute? = none }

fn Entered.readings(self) -> List<Failure> {
  claim every it in result { @is_read_as(it) }
  claim every it: Failure {
    if @is_read_as(it) { result.has(it) }
  }

  starts = [@failure.start, @other_start else @failure.start]
  ends: List<Minute?> = [
    @failure.repaired,
    if @other_end is none { @failure.repaired } else { @other_end },
  ]
  ends.flat_map(repaired => starts.filter_map(start => {
    if start <= (repaired else start) {
      some(Failure { ..@failure, start, repaired })
    } else {
      none
    }
  }))
}

pub spec fn Entered.is_read_as(self, failure: Failure) -> Bool {
  (failure.start == @failure.start or failure.start == @other_start)
    and (failure.repaired == @failure.repaired
      or (@other_end is not none and failure.repaired == @other_end))
    and failure.is_withdrawn == @failure.is_withdrawn
}

// The reading to log beside `others`. If none will do, it's the usual one, which the log refuses.
pub fn Entered.among(self, local: Calendar, others: [Failure]) -> Failure {
  spec is_in_the_way = any it in others { clash(it, @failure) }
  spec is_as_typed = any it in others {
    clash(it, @failure) and overlap_as_typed(local, it, @failure)
  }

  claim @is_read_as(result)

  // It's read another way only to end an overlap that wasn't typed, and always if that can be done.
  claim if result != @failure {
    is_in_the_way and not is_as_typed and every it in others { not clash(it, result) }
  }

  claim every reading: Failure {
    if not is_as_typed and @is_read_as(reading) and every it in others { not clash(it, reading) } {
      every it in others { not clash(it, result) }
    }
  }

  in_the_way = others.filter(it => clash(it, @failure))
  if in_the_way.is_empty() or in_the_way.any(it => overlap_as_typed(local, it, @failure)) {
    return @failure
  }

  @readings().first_where(reading => not others.any(it => clash(it, reading))) else @failure
}

fn overlap_as_typed(local: Calendar, a: Failure, b: Failure) -> Bool {
  (a_start, a_end) = (local.local(a.start), a.repaired.map(end => local.local(end)))
  (b_start, b_end) = (local.local(b.start), b.repaired.map(end => local.local(end)))
  are_apart = (a.repaired is some(end) and not local.shows_earlier(b.start, end))
    or (b.repaired is some(end) and not local.shows_earlier(a.start, end))

  // One that lasted through the change may seem to end before it began, or just as it did. It's
  // then apart from everything, even a second report of itself.
  are_alike = (a_start == b_start or a_end == b_end) and (a_end == a_start) == (b_end == b_start)
  are_alike or not are_apart
}
