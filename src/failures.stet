// What the crew do about a failure: report it, mark it repaired, correct it, withdraw it or add a
// note. A failure is known by its equipment's id and its position in that equipment's log.
import calls { Edit, Seen }
import zone { LocalTime }
import server/backend { Now, Tx, User }
import ./access
import ./calendar { Calendar }
import ./failure_log { Clash, Failure, FailureLog }
import ./owed
import ./readings { TypedFailure }
import ./reports { Answer, Decision, Question, ShownReport }
import ./state { Action, Event, FiledReport, Note, State }

pub data FailureId { equipment_id: Text, position: Int }

// A failure with no time has only just happened. One that has a repair's time is already over.
pub data Report { failed_at: LocalTime? = none, repaired_at: LocalTime? = none, note: Note = "" }

pub type Outcome = opened | joined

// How many times a repair of it has been logged or corrected. This is counted in the history, so
// that it doesn't go back down when a failure is opened again.
pub fn repair_count(db: State, equipment_id: Str) -> Int {
  db.history.all().under(equipment_id).values().count(event => {
    event.action is :reported | :repaired | :corrected and event.failure.repaired is not none
  })
}

// `seen` is this equipment's `repair_count` when the form was opened. If that has changed, the
// report is most likely about a breakdown that's over, and mustn't open it again.
export mutation report(
  edit db: State,
  edit tx: Tx,
  equipment_id: Text,
  seen: Seen<Int>,
  entered: Report,
) -> Outcome {
  spec was = old db.log_of(equipment_id)
  spec is_down = entered.repaired_at is none

  // A report of what's already down joins that failure. Any other that's accepted opens just one.
  claim if succeeds {
    (result is :joined) == (is_down and owed.awaits_repair(old db, equipment_id))
      and db.log_of(equipment_id).failures.size == was.failures.size + Int(result is :opened)
  }

  // A breakdown isn't lost.
  claim if succeeds and is_down { owed.awaits_repair(db, equipment_id) }

  var log = access.crew_log(db, tx.role, equipment_id)
  seen.check_unchanged(
    repair_count(db, equipment_id),
    message: "Someone has just logged a repair of this, or corrected one. If it has failed again, send this once more.",
  )

  calendar = db.calendar(tx.now)
  just_now = Failure { start: calendar.now }
  typed = TypedFailure(calendar, just_now, entered.failed_at, entered.repaired_at)
  joined = if typed.tenants_way.is_open() { log.open_position() } else { none }
  reported = typed.among(calendar, log.apart_from(joined))
  count = log.failures.size
  position = log.report(reported) catch clash { fail refusal(calendar, clash) }
  is_new = position == count
  action: Action = if is_new { :reported } else { :reported_again }
  event = event_of(tx, action, reported, entered.note)
  save(edit db, edit tx, FailureId { equipment_id, position }, log, event)

  // The proof that each change is recorded needs this.
  prove every i, failure in log.failures {
    i == position or (i < count and failure == was.failures[i])
  }

  if is_new { :opened } else { :joined }
}

export mutation repair(
  edit db: State,
  edit tx: Tx,
  id: FailureId,
  repaired_at: LocalTime?,
  note: Note,
  answer: Answer? = none,
) {
  (log, failure) = find(db, tx.role, id)
  repaired = as_repaired(db.calendar(tx.now), failure, repaired_at)
  amend(edit db, edit tx, id, log, :repaired, repaired, note, answer)
}

fn as_repaired(calendar: Calendar, failure: Failure, repaired_at: LocalTime?) -> TypedFailure {
  if failure.repaired is some(minute) {
    fail calls.invalid("Someone has already logged its repair, on {calendar.describe(minute)}.")
  }

  if repaired_at is none {
    return TypedFailure { tenants_way: readings.failure_of(calendar, failure.start, calendar.now) }
  }

  TypedFailure(calendar, failure, none, repaired_at)
}

// Clearing `repaired_at` opens the failure again, for a repair that didn't hold.
pub data Times { failed_at: LocalTime, repaired_at: LocalTime? }

pub fn times_of(calendar: Calendar, failure: Failure) -> Times {
  Times {
    failed_at: calendar.local(failure.start),
    repaired_at: failure.repaired.map(minute => calendar.local(minute)),
  }
}

pub type Reason = Text
  where not it.is_blank() and it.char_count() <= 1_000, "Say why, in up to 1,000 characters."

export mutation correct(
  edit db: State,
  edit tx: Tx,
  id: FailureId,
  change: Edit<Times>,
  reason: Reason,
  answer: Answer? = none,
) -> Times {
  (log, failure) = find(db, tx.role, id)
  calendar = db.calendar(tx.now)
  corrected = as_corrected(calendar, failure, change.over(times_of(calendar, failure)))
  amend(edit db, edit tx, id, log, :corrected, corrected, reason, answer)
  times_of(calendar, corrected.tenants_way)
}

fn as_corrected(calendar: Calendar, failure: Failure, times: Times) -> TypedFailure {
  // However it's read, a time is left alone or is past. The proofs of the log's rules lean on this.
  claim if succeeds {
    every it: Failure {
      if result.is_read_as(it) {
        not it.is_withdrawn
          and (it.start == failure.start or it.start <= calendar.now)
          and (it.repaired == failure.repaired or (it.repaired else 0) <= calendar.now)
      }
    }
  }

  was = times_of(calendar, failure)
  if times == was { fail calls.invalid("Neither time has been changed.") }

  // Only a time that was changed counts as typed.
  TypedFailure(
    calendar,
    if times.repaired_at is none { Failure { start: failure.start } } else { failure },
    if times.failed_at == was.failed_at { none } else { some(times.failed_at) },
    if times.repaired_at == was.repaired_at { none } else { times.repaired_at },
  )
}

export mutation withdraw(
  edit db: State,
  edit tx: Tx,
  id: FailureId,
  seen: Seen<Times>,
  reason: Reason,
  answer: Answer? = none,
) {
  (log, failure) = find(db, tx.role, id)
  seen.check_unchanged(times_of(db.calendar(tx.now), failure))
  amend(edit db, edit tx, id, log, :withdrawn, as_withdrawn(failure), reason, answer)
}

fn as_withdrawn(failure: Failure) -> TypedFailure {
  TypedFailure { tenants_way: Failure { ..failure, is_withdrawn: true } }
}

export mutation add_note(edit db: State, edit tx: Tx, id: FailureId, note: Note) {
  (log, failure) = find(db, tx.role, id)
  if note.is_blank() { fail calls.invalid("Write a note first.", field: "note") }
  save(edit db, edit tx, id, log, event_of(tx, :noted, failure, note))
}

// ## Reports that would be cancelled

// What a form sent, to end a failure.
pub type Ending = repair(LocalTime?) | correction(Times) | withdrawal

// What to ask about, once a mutation has been refused with the code "reports_in_question".
export query reports_in_question(
  user: User,
  db: State,
  now: Now,
  id: FailureId,
  ending: Ending,
) -> List<ShownReport> {
  (_, failure) = find(db, user.role, id)
  calendar = db.calendar(now)
  typed = match ending {
    :repair(repaired_at) => as_repaired(calendar, failure, repaired_at)
    :correction(times) => as_corrected(calendar, failure, times)
    :withdrawal => as_withdrawn(failure)
  }

  reports.shown(db, calendar, Question(db, calendar, id, user.id, typed).asked)
}

// ## Finding and saving

fn find(db: State, rank: Int, id: FailureId) -> (FailureLog, Failure) {
  log = access.crew_log(db, rank, id.equipment_id)
  failure =
    copy (log.failures.get(id.position) else fail calls.not_found("There's no such failure."))
  if failure.is_withdrawn {
    fail calls.invalid("That failure has been withdrawn as a false alarm.")
  }

  (log, failure)
}

fn event_of(tx: Tx, action: Action, failure: Failure, note: Note) -> Event {
  Event { author_id: tx.user_id, at: tx.now, action, failure, note }
}

// Saves a repair, a correction or a withdrawal, once any reports that it would cancel have an
// answer.
fn amend(
  edit db: State,
  edit tx: Tx,
  id: FailureId,
  take log: FailureLog,
  action: Action,
  typed: TypedFailure,
  note: Note,
  answer: Answer?,
) {
  proved require log.failures == db.log_of(id.equipment_id).failures
  require 0 <= id.position < log.failures.size
  spec was = (old db).log_of(id.equipment_id).failures

  // Each failure that it changes or opens gains an event.
  claim if succeeds {
    saved = db.log_of(id.equipment_id).failures
    saved.size >= was.size and every i, failure in saved {
      (i < was.size and failure == was[i])
        or db.history.count_under((id.equipment_id, i))
          > (old db).history.count_under((id.equipment_id, i))
    }
  }

  calendar = db.calendar(tx.now)
  question = Question(db, calendar, id, tx.user_id, typed)
  Decision { failure, kept, dropped } = question.settle(db, calendar, answer)

  log.replace(id.position, failure) catch clash { fail refusal(calendar, clash) }
  save(edit db, edit tx, id, log, Event { ..event_of(tx, action, failure, note), kept, dropped })
  if not kept.is_empty() {
    prove question.asked.has(kept[0])
    prove was[id.position].is_open() and not failure.is_open()
    still_down = carry_over(edit log, calendar, kept)
    prove log.failures == was.with_item_at(id.position, failure) + [still_down]
    carried_over = Event { ..event_of(tx, :carried_over, still_down, ""), kept }
    save(edit db, edit tx, FailureId { ..id, position: log.failures.size - 1 }, log, carried_over)
  }
}

// Opens a new failure for the reports that were kept, from the earliest of their starts.
fn carry_over(edit log: FailureLog, calendar: Calendar, kept: [FiledReport]) -> Failure {
  proved require log.open_position() is none and not kept.is_empty()
  claim if succeeds { log.failures == (old log).failures + [result] }
  claim if succeeds {
    result.is_open()
      and result.start <= calendar.now
      and kept.map(it => it.start).min() == result.start
  }

  claim if succeeds {
    every it in kept { result.start <= it.start }
  }

  still_down = Failure { start: kept.map(it => it.start).min() else never }
  calendar.check_is_past(still_down.start)  // The server's clock may have been put back.
  _ = log.report(still_down) catch clash { fail refusal(calendar, clash) }
  still_down
}

fn save(edit db: State, edit tx: Tx, id: FailureId, log: FailureLog, event: Event) {
  claim db.log_of(id.equipment_id).failures == log.failures
  claim every position: Size {
    db.history.count_under((id.equipment_id, position))
      == (old db).history.count_under((id.equipment_id, position)) + Int(position == id.position)
  }

  db.logs.put(id.equipment_id, log)
  db.history.insert((id.equipment_id, id.position, tx.new_id()), event)
}

fn refusal(calendar: Calendar, clash: Clash) -> calls.CallError {
  start = calendar.describe(clash.failure.start)
  end = if clash.failure.repaired is some(minute) { calendar.describe(minute) } else { "now" }
  calls.invalid(
    "It's already logged as down from {start} until {end}, and two failures can't overlap. Check the times, or correct that one in the log."
  )
}
