// A failure's reports may be about different breakdowns, and only the crew can tell. So whoever
// would cancel one by ending the failure is shown it first, and chooses whether to keep it.
import calls
import zone { LocalTime }
import ./account
import ./calendar { Calendar }
import ./state { FiledReport, State }

// Reports that are kept go on as one new failure.
pub type Choice = keep | drop

pub data ShownReport { reporter: Text, since: LocalTime }

// `shown` is what they were asked about.
pub data Answer { choice: Choice, shown: List<ShownReport> }

pub fn shown(db: State, local: Calendar, reports: [FiledReport]) -> List<ShownReport> {
  reports.map(it => ShownReport {
    reporter: account.name_of(db, it.reporter_id),
    since: local.local(it.start),
  })
}

// Returns the reports that are kept, and those that are dropped.
pub fn settle(
  db: State,
  local: Calendar,
  asked: List<FiledReport>,
  answer: Answer?,
) -> (List<FiledReport>, List<FiledReport>) {
  // An answer counts only if its author was shown these very reports.
  claim succeeds == (asked.is_empty() or answer?.shown == shown(db, local, asked))
  claim if succeeds and answer?.choice == Choice.keep { result.0 == asked and result.1.is_empty() }
  claim if succeeds and answer?.choice != Choice.keep { result.1 == asked and result.0.is_empty() }

  if not asked.is_empty() and answer?.shown != shown(db, local, asked) {
    fail calls.invalid("That would cancel a report that it's still down. Keep it or drop it first.")
      .with_code("reports_in_question")
  }

  if answer?.choice == Choice.keep { (asked, []) } else { ([], asked) }
}
