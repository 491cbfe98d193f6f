// Closing a month, so that its credits can go on the rent and stay as they were. closing_rules.stet
// refuses any change that would reach back into one.
import calls { Seen }
import time { YearMonth }
import server/backend { Staff, Tx }
import ./credits
import ./money { Money }
import ./span { Span }
import ./state { Closing, State }
import ./tower { Tower }

// `credits` has each apartment's, in the order of the month's rows.
pub data Approval { month: YearMonth, credits: List<Money> }

// This closes every earlier month too, so those that are open mustn't have lost any service.
export mutation close(manager: Staff, edit db: State, edit tx: Tx, seen: Seen<Approval>) {
  month = seen.value.month
  account = credits.account_of(db, manager, tx.now, month)
  match account.standing {
    :running => fail calls.invalid("A month can't be closed until it's over.")
    :closed => fail calls.invalid("That month has already been closed.")
    :ended => {}
  }

  whole = Tower(db, tx.now)
  period = whole.calendar.month(month)
  unseen = Span { start: min(db.closed_until(), period.start), end: period.start }
  if whole.first_loss_anywhere(unseen) is some(minute) {
    fail calls.invalid(
      "{whole.calendar.describe_month(minute)} has time without service, and is still open. Close it first."
    )
  }

  seen.check_unchanged(
    Approval { month, credits: account.rows.map(row => row.figures.credit) },
    message: "The month's credits have changed. Look them over, and close it again.",
  )

  db.closings.push(Closing { month, until: period.end })
}

// Undoes the latest closing, which has to be that of `month`.
export mutation reopen(_: Staff, edit db: State, month: YearMonth) {
  if db.closings.last()?.month != month {
    fail calls.invalid("Only the month that was closed last can be reopened.")
  }

  _ = db.closings.pop()
}
