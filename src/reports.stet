// A failure's reports may be about different breakdowns, and only the crew can tell. So whoever
// would cancel one by ending the failure is shown it first, and chooses whether to keep it.
import calls
import zone { LocalTime }
import ./account
import ./calendar { Calendar }
import ./failure_log { Failure }
import ./failures { FailureId }
import ./readings { TypedFailure }
import ./state { FiledReport, State }

// `asked` has the reports that a change would cancel, with the earliest start first. The others are
// what its failure would become, and differ only in how a repeated time is read.
pub data Question { asked: List<FiledReport>, unless_kept: Failure, if_kept: Failure }

pub fn Question.new(
  db: State,
  local: Calendar,
  id: FailureId,
  author_id: Str,
  typed: TypedFailure,
) -> Question {
  spec reports = db.reports_of(id.equipment_id, id.position)
  spec has_several = db.log_of(id.equipment_id).failures[id.position].is_open() and reports.size > 1
  require 0 <= id.position < db.log_of(id.equipment_id).failures.size
  claim typed.is_read_as(result.unless_kept) and typed.is_read_as(result.if_kept)

  // It asks about each report that either answer would cut off, and no other.
  claim every it in reports {
    if has_several
        and (is_cut_off(it, author_id, result.unless_kept)
          or is_cut_off(it, author_id, result.if_kept)) {
      result.asked.has(it)
    }
  }

  claim every it in result.asked {
    has_several and reports.has(it) and is_cut_off(it, author_id, result.if_kept)
  }

  (log, filed) = (db.log_of(id.equipment_id), db.reports_of(id.equipment_id, id.position))
  unless_kept = typed.among(local, log.apart_from(id.position))
  if not log.failures[id.position].is_open() or filed.size < 2 {
    return Question { asked: [], unless_kept, if_kept: unless_kept }
  }

  if_kept = typed.making_room(local, unless_kept, filed)
  cancelled = filed.filter(it => {
    (if_kept.repaired is some(end) and end < it.start)
      or (unless_kept.is_withdrawn and it.reporter_id != author_id)
  })

  Question { asked: cancelled.sorted_by(it => it.start), unless_kept, if_kept }
}

spec fn is_cut_off(report: FiledReport, author_id: Text, changed: Failure) -> Bool {
  (changed.repaired is some(end) and end < report.start)
    or (changed.is_withdrawn and report.reporter_id != author_id)
}

// Reports that are kept go on as one new failure.
pub type Choice = keep | drop

pub data ShownReport { reporter: Text, since: LocalTime }

// `shown` is what they were asked about.
pub data Answer { choice: Choice, shown: List<ShownReport> }

pub fn shown(db: State, local: Calendar, reports: [FiledReport]) -> List<ShownReport> {
  reports.map(it => ShownReport {
    reporter: account.name_of(db, it.reporter_id),
    since: local.local(it.start),
  })
}

// What the failure becomes, and what happens to the reports that were asked about.
pub data Decision { failure: Failure, kept: List<FiledReport>, dropped: List<FiledReport> }

// With no reports to ask about, it takes no answer.
pub fn Question.settle(self, db: State, local: Calendar, answer: Answer?) -> Decision {
  spec is_kept = answer?.choice == Choice.keep

  // An answer counts only if its author was shown these very reports.
  claim succeeds == ((answer?.shown else []) == shown(db, local, @asked))
  claim if succeeds and is_kept { result.kept == @asked and result.dropped.is_empty() }
  claim if succeeds and not is_kept { result.dropped == @asked and result.kept.is_empty() }
  claim if succeeds {
    result.failure == if result.kept.is_empty() { @unless_kept } else { @if_kept }
  }

  if (answer?.shown else []) != shown(db, local, @asked) {
    if @asked.is_empty() {
      fail calls.invalid(
        "Someone has changed this failure, so there's no report to keep or drop. Look at it, and try again."
      )
    }

    fail calls.invalid("That would cancel a report that it's still down. Keep it or drop it first.")
      .with_code("reports_in_question")
  }

  if answer?.choice == Choice.keep and not @asked.is_empty() {
    Decision { failure: @if_kept, kept: @asked, dropped: [] }
  } else {
    Decision { failure: @unless_kept, kept: [], dropped: @asked }
  }
}
