// Which minutes the times that the crew type mean. When the clocks go back they show an hour twice,
// so a time can have two readings, and this file is the only one that chooses between them:
// - `TypedFailure.new` reads each time the tenants' way.
// - `among` takes the other reading, if that's all that would make two failures overlap.
// - `making_room` takes a repair's other reading, so that a report can be kept.
import calls
import zone { LocalTime }
import ./calendar { Calendar }
import ./failure_log { Failure, clash }
import ./span { Minute }
import ./state { FiledReport }

// The tenants' way is the earlier reading of a start, and the later of a repair. A time has another
// reading only if it's being typed now, the clocks showed it twice, and both of those have passed.
pub data TypedFailure {
  tenants_way: Failure,
  other_start: Minute? = none,
  other_end: Minute? = none,
}

// Gives `failure` the times that were typed. It keeps the others, which aren't read again.
pub fn TypedFailure.new(
  local: Calendar,
  failure: Failure,
  failed_at: LocalTime?,
  repaired_at: LocalTime?,
) -> TypedFailure {
  start = failed_at.map(wall => read_start(local, wall))
  end = repaired_at.map(wall => local.past_minute(wall, :later, "repaired_at"))
  TypedFailure {
    tenants_way: failure_of(
      local,
      start else failure.start,
      if end is none { failure.repaired } else { end },
    ),
    other_start: if start is some(minute) { local.other_reading(minute) } else { none },
    other_end: if end is some(minute) { local.other_reading(minute) } else { none },
  }
}

// An older start is far more likely to be a slip in the year, which would earn a huge credit.
const max_days_back = 360

fn read_start(local: Calendar, wall: LocalTime) -> Minute {
  start = local.past_minute(wall, :earlier, "failed_at")
  if local.now - start > max_days_back * 24 * 60 {
    fail calls.invalid("That's over {max_days_back} days ago. Check the year.", field: "failed_at")
  }

  start
}

// Refuses a repair that's before the start.
pub fn failure_of(local: Calendar, start: Minute, repaired: Minute?) -> Failure {
  if repaired is some(end) and end < start {
    message: Text = "That's before it failed, on {local.describe(start)}."
    fail calls.invalid(message, field: "repaired_at")
  }

  Failure { start, repaired }
}

fn TypedFailure.readings(self) -> List<Failure> {
  claim every it in result { @is_read_as(it) }
  claim every it: Failure {
    if @is_read_as(it) { result.has(it) }
  }

  starts = [@tenants_way.start, @other_start else @tenants_way.start]
  ends: List<Minute?> = [
    @tenants_way.repaired,
    if @other_end is none { @tenants_way.repaired } else { @other_end },
  ]
  ends.flat_map(repaired => starts.filter_map(start => {
    if start <= (repaired else start) {
      some(Failure { ..@tenants_way, start, repaired })
    } else {
      none
    }
  }))
}

pub spec fn TypedFailure.is_read_as(self, failure: Failure) -> Bool {
  (failure.start == @tenants_way.start or failure.start == @other_start)
    and (failure.repaired == @tenants_way.repaired
      or (@other_end is not none and failure.repaired == @other_end))
    and failure.is_withdrawn == @tenants_way.is_withdrawn
}

// The reading to log beside `others`. If none will do, it's the tenants', which the log refuses.
pub fn TypedFailure.among(self, local: Calendar, others: [Failure]) -> Failure {
  spec is_in_the_way = any it in others { clash(it, @tenants_way) }
  spec is_as_typed = any it in others {
    clash(it, @tenants_way) and overlap_as_typed(local, it, @tenants_way)
  }

  claim @is_read_as(result)

  // It's read another way only to end an overlap that wasn't typed, and always if that can be done.
  claim if result != @tenants_way {
    is_in_the_way and not is_as_typed and every it in others { not clash(it, result) }
  }

  claim every reading: Failure {
    if not is_as_typed and @is_read_as(reading) and every it in others { not clash(it, reading) } {
      every it in others { not clash(it, result) }
    }
  }

  in_the_way = others.filter(it => clash(it, @tenants_way))
  if in_the_way.is_empty() or in_the_way.any(it => overlap_as_typed(local, it, @tenants_way)) {
    return @tenants_way
  }

  @readings().first_where(reading => not others.any(it => clash(it, reading))) else @tenants_way
}

fn overlap_as_typed(local: Calendar, a: Failure, b: Failure) -> Bool {
  (a_start, a_end) = (local.local(a.start), a.repaired.map(end => local.local(end)))
  (b_start, b_end) = (local.local(b.start), b.repaired.map(end => local.local(end)))
  are_apart = (a.repaired is some(end) and not local.shows_earlier(b.start, end))
    or (b.repaired is some(end) and not local.shows_earlier(a.start, end))

  // One that lasted through the change may seem to end before it began, or just as it did. It's
  // then apart from everything, even a second report of itself.
  are_alike = (a_start == b_start or a_end == b_end) and (a_end == a_start) == (b_end == b_start)
  are_alike or not are_apart
}

// A repair at 1:10 is read as after a report from 1:40, though it's earlier on the clock. This
// gives `chosen` the repair's other reading, if that makes room for one of these reports.
pub fn TypedFailure.making_room(
  self,
  local: Calendar,
  chosen: Failure,
  filed: [FiledReport],
) -> Failure {
  (some(early), some(late)) = (@other_end, chosen.repaired) else return chosen
  is_needed = chosen.start <= early and filed.any(it => {
    early < it.start < late and local.shows_earlier(early, it.start)
  })

  if is_needed { Failure { ..chosen, repaired: early } } else { chosen }
}
