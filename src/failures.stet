// What the crew do about a failure: report it, mark it repaired, correct it, withdraw it or add a
// note. A failure is known by its equipment's id and its position in that equipment's log.
import calls { Edit, Seen }
import zone { LocalTime }
import server/backend { Tx }
import ./access
import ./calendar { Calendar }
import ./failure_log { Clash, Failure, FailureLog }
import ./owed
import ./span { Minute }
import ./state { Action, Event, Note, State }

pub data FailureId { equipment_id: Text, position: Int }

// A failure with no time has only just happened. One that has a repair's time is already over.
pub data Report { failed_at: LocalTime? = none, repaired_at: LocalTime? = none, note: Note = "" }

pub type Outcome = opened | joined

// How many times a repair of it has been logged or corrected. This is counted in the history, so
// that it doesn't go back down when a failure is opened again.
pub fn repair_count(db: State, equipment_id: Str) -> Int {
  db.history.all().under(equipment_id).values().count(event => {
    event.action is :reported | :repaired | :corrected and event.failure.repaired is not none
  })
}

// `seen` is this equipment's `repair_count` when the form was opened. If that has changed, the
// report is most likely about a breakdown that's over, and mustn't open it again.
export mutation report(
  edit db: State,
  edit tx: Tx,
  equipment_id: Text,
  seen: Seen<Int>,
  entered: Report,
) -> Outcome {
  spec was = old db.log_of(equipment_id)
  spec is_down = entered.repaired_at is none

  // A report of what's already down joins that failure. Any other that's accepted opens just one.
  claim if succeeds {
    (result is :joined) == (is_down and owed.awaits_repair(old db, equipment_id))
      and db.log_of(equipment_id).failures.size == was.failures.size + Int(result is :opened)
  }

  // A breakdown isn't lost.
  claim if succeeds and is_down { owed.awaits_repair(db, equipment_id) }

  var log = access.log_to_change(db, tx, equipment_id)
  seen.check_unchanged(
    repair_count(db, equipment_id),
    message: "Someone has just logged a repair of this, or corrected one. If it has failed again, send this once more.",
  )

  calendar = db.calendar(tx.now)
  start = if entered.failed_at is some(wall) { read_start(calendar, wall) } else { calendar.now }
  reported = failure_of(calendar, start, entered.repaired_at.map(wall => read_end(calendar, wall)))
  count = log.failures.size
  position = log.report(reported) catch clash { fail refusal(calendar, clash) }
  is_new = position == count
  action: Action = if is_new { :reported } else { :reported_again }
  save(edit db, edit tx, FailureId { equipment_id, position }, log, action, reported, entered.note)
  if is_new { :opened } else { :joined }
}

export mutation repair(
  edit db: State,
  edit tx: Tx,
  id: FailureId,
  repaired_at: LocalTime?,
  note: Note,
) {
  (log, failure) = find(db, tx, id)
  calendar = db.calendar(tx.now)
  if failure.repaired is some(minute) {
    fail calls.invalid("Someone has already logged its repair, on {calendar.describe(minute)}.")
  }

  end = if repaired_at is some(wall) { read_end(calendar, wall) } else { calendar.now }
  replace(edit db, edit tx, id, log, :repaired, failure_of(calendar, failure.start, end), note)
}

// Clearing `repaired_at` opens the failure again, for a repair that didn't hold.
pub data Times { failed_at: LocalTime, repaired_at: LocalTime? }

pub fn times_of(calendar: Calendar, failure: Failure) -> Times {
  Times {
    failed_at: calendar.local(failure.start),
    repaired_at: failure.repaired.map(minute => calendar.local(minute)),
  }
}

pub type Reason = Text
  where not it.is_blank() and it.char_count() <= 1_000, "Say why, in up to 1,000 characters."

export mutation correct(
  edit db: State,
  edit tx: Tx,
  id: FailureId,
  change: Edit<Times>,
  reason: Reason,
) -> Times {
  (log, failure) = find(db, tx, id)
  calendar = db.calendar(tx.now)
  was = times_of(calendar, failure)
  times = change.over(was)
  if times == was { fail calls.invalid("Neither time has been changed.") }

  // A time that's left alone isn't read again, since it may be one that the clocks showed twice.
  var start = failure.start, end = failure.repaired
  if times.failed_at != was.failed_at { start = read_start(calendar, times.failed_at) }
  if times.repaired_at != was.repaired_at {
    end = times.repaired_at.map(wall => read_end(calendar, wall))
  }

  corrected = failure_of(calendar, start, end)
  replace(edit db, edit tx, id, log, :corrected, corrected, reason)
  times_of(calendar, corrected)
}

export mutation withdraw(
  edit db: State,
  edit tx: Tx,
  id: FailureId,
  seen: Seen<Times>,
  reason: Reason,
) {
  (log, failure) = find(db, tx, id)
  seen.check_unchanged(times_of(db.calendar(tx.now), failure))
  replace(edit db, edit tx, id, log, :withdrawn, Failure { ..failure, is_withdrawn: true }, reason)
}

export mutation add_note(edit db: State, edit tx: Tx, id: FailureId, note: Note) {
  (log, failure) = find(db, tx, id)
  if note.is_blank() { fail calls.invalid("Write a note first.", field: "note") }
  save(edit db, edit tx, id, log, :noted, failure, note)
}

// ## Reading what was entered

// An older start is far more likely to be a slip in the year, which would earn a huge credit.
const max_days_back = 360

// If the clocks showed a time twice, these two give the tenants the benefit of the doubt.
fn read_start(calendar: Calendar, wall: LocalTime) -> Minute {
  start = calendar.past_minute(wall, :earlier, "failed_at")
  if calendar.now - start > max_days_back * 24 * 60 {
    fail calls.invalid("That's over {max_days_back} days ago. Check the year.", field: "failed_at")
  }

  start
}

fn read_end(calendar: Calendar, wall: LocalTime) -> Minute {
  calendar.past_minute(wall, :later, "repaired_at")
}

fn failure_of(calendar: Calendar, start: Minute, repaired: Minute?) -> Failure {
  if repaired is some(end) and end < start {
    message: Text = "That's before it failed, on {calendar.describe(start)}."
    fail calls.invalid(message, field: "repaired_at")
  }

  Failure { start, repaired }
}

fn refusal(calendar: Calendar, clash: Clash) -> calls.CallError {
  start = calendar.describe(clash.failure.start)
  end = if clash.failure.repaired is some(minute) { calendar.describe(minute) } else { "now" }
  calls.invalid(
    "It's already logged as down from {start} until {end}, and two failures can't overlap. Check the times, or correct that one in the log."
  )
}

// ## Finding and saving

fn find(db: State, tx: Tx, id: FailureId) -> (FailureLog, Failure) {
  log = access.log_to_change(db, tx, id.equipment_id)
  failure =
    copy (log.failures.get(id.position) else fail calls.not_found("There's no such failure."))
  if failure.is_withdrawn {
    fail calls.invalid("That failure has been withdrawn as a false alarm.")
  }

  (log, failure)
}

fn replace(
  edit db: State,
  edit tx: Tx,
  id: FailureId,
  take log: FailureLog,
  action: Action,
  changed: Failure,
  note: Note,
) {
  log.replace(id.position, changed) catch clash { fail refusal(db.calendar(tx.now), clash) }
  save(edit db, edit tx, id, log, action, changed, note)
}

fn save(
  edit db: State,
  edit tx: Tx,
  id: FailureId,
  log: FailureLog,
  action: Action,
  failure: Failure,
  note: Note,
) {
  db.logs.put(id.equipment_id, log)
  event = Event { author_id: tx.user_id, at: tx.now, action, failure, note }
  db.history.insert((id.equipment_id, id.position, tx.new_id()), event)
}
