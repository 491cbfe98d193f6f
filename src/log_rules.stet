// The rules about failures and their history. rules.stet runs them after every change.
part of state

fn guard_the_log(before: State, after: State, edit tx: saved_state.Tx) {
  State { logs, history, .. } = after
  is_signed = history.all_new_values(before.history, it => it.author_id, id => id == tx.user_id)
  is_fixed = history.all_old_rows(before.history, _ => false)
  kept_history = tx.keeps_rule("the history is signed, and never changed", is_signed and is_fixed)
  proved require kept_history

  is_recorded = logs.all_changes(before.logs, (id, old_log, new_log) => {
    count = max(old_log?.failures.size else 0, new_log?.failures.size else 0)
    every position in 0..count {
      after.failure(id, position) == before.failure(id, position)
        or history.count_under((id, position)) > before.history.count_under((id, position))
    }
  })

  tx.guard_rule("each change to a failure is recorded under it", is_recorded)

  is_truthful = history.all_changes(before.history, ((id, position, _), _, new_event) => {
    new_event is some(event) and is_true_account(event, before, after, id, position)
  })

  tx.guard_rule("an event says what happened to its failure", is_truthful)

  is_answered = history.all_changes(before.history, ((id, position, _), _, new_event) => {
    new_event is some(event) and answers_for_reports(event, before, after, id, position)
  })

  tx.guard_rule("no report is cancelled without an answer", is_answered)

  // The sample's made-up events are dated back.
  is_dated = history.all_new_values(
    before.history,
    it => it.at,
    at => {
      at == tx.now or (before.equipment.size() == 0 and at < tx.now)
    },
  )

  tx.guard_rule("an event is dated when it's saved", is_dated)

  is_left_alone = history.all_changes(before.history, ((id, position, _), _, _) => {
    before.failure(id, position)?.is_withdrawn != true
  })

  tx.guard_rule("a withdrawn failure isn't changed", is_left_alone)

  // A time that's there already is let through, in case the server's clock has been put back.
  is_in_the_past = logs.all_changes(before.logs, (_, old_log, new_log) => {
    limit = max(calendar.minute_of(tx.now), old_log?.latest_time() else 0)
    (new_log?.latest_time() else 0) <= limit
  })

  tx.guard_rule("nothing fails or is repaired in the future", is_in_the_past)

  // Only the sample logs failures while there's no equipment yet. It's checked, and not proved.
  if not tx.skips_proof {
    spec has_equipment = before.equipment.size() > 0
    proved require if has_equipment { is_recorded }
    proved require if has_equipment { is_truthful }
    proved require if has_equipment { is_answered }
    proved require if has_equipment { is_dated }
    proved require if has_equipment { is_left_alone }
    proved require if has_equipment { is_in_the_past }
  }
}

fn State.failure(self, equipment_id: Str, position: Int) -> Failure? {
  copy try @log_of(equipment_id).failures.get(position)
}

// Whether a new event has the times that this change gave its failure, and names what was done.
fn is_true_account(event: Event, before: State, after: State, id: Text, position: Int) -> Bool {
  was = before.failure(id, position)
  saved = after.failure(id, position) else return false
  told = event.failure
  match event.action {
    // The sample logs a failure and its repair in one change, as two events.
    :reported => was is none
      and (told == saved
        or (told == Failure { start: saved.start }
          and after.history.all().under((id, position)).values().last()?.failure == saved))
    :reported_again => was is some(open)
      and open.is_open()
      and told.is_open()
      and saved == Failure { start: min(open.start, told.start) }
    :repaired => told == saved
      and saved.repaired is not none
      and not saved.is_withdrawn
      and (was is none or was == Failure { start: saved.start })
    :corrected => told == saved and was is not none and not saved.is_withdrawn
    :withdrawn => told == saved
      and was is some(logged)
      and saved == Failure { ..logged, is_withdrawn: true }
    :noted => told == saved and was == saved
    :carried_over => told == saved
      and was is none
      and saved.is_open()
      and event.kept.map(it => it.start).min() == saved.start
  }
}

// If an open failure has several reports, then each one that this change cuts off was dropped on
// purpose, or was kept and has the equipment still down since its start. Anyone may withdraw their
// own.
fn answers_for_reports(event: Event, before: State, after: State, id: Text, position: Int) -> Bool {
  if before.failure(id, position)?.is_open() != true { return true }
  saved = after.failure(id, position) else return false
  (reports, log) = (before.reports_of(id, position), after.log_of(id))
  reports.size < 2 or reports.all(report => {
    is_cut_off = (saved.repaired is some(end) and end < report.start)
      or (saved.is_withdrawn and report.reporter_id != event.author_id)
    is_still_down = log.failures.any(it => it.is_open() and it.start <= report.start)
    not is_cut_off or event.dropped.has(report) or (event.kept.has(report) and is_still_down)
  })
}
