// Closing a month, so that its credits can go on the rent and stay as they were. rules.stet refuses
// any change that would reach back into one.
import calls { Seen }
import time { YearMonth }
import server/backend { Staff, Tx }
import ./credits
import ./money { Money }
import ./state { Closing, State }

// `credits` has each apartment's, in the order of the month's rows.
pub data Approval { month: YearMonth, credits: List<Money> }

// This closes every earlier month too.
export mutation close(manager: Staff, edit db: State, edit tx: Tx, seen: Seen<Approval>) {
  month = seen.value.month
  account = credits.account_of(db, manager, tx.now, month)
  match account.standing {
    :running => fail calls.invalid("A month can't be closed until it's over.")
    :closed => fail calls.invalid("That month has already been closed.")
    :ended => {}
  }

  seen.check_unchanged(
    Approval { month, credits: account.rows.map(row => row.figures.credit) },
    message: "The month's credits have changed. Look them over, and close it again.",
  )

  db.closings.push(Closing { month, until: db.calendar(tx.now).month(month).end })
}

// Undoes the latest closing, which has to be that of `month`.
export mutation reopen(_: Staff, edit db: State, month: YearMonth) {
  if db.closings.last()?.month != month {
    fail calls.invalid("Only the month that was closed last can be reopened.")
  }

  _ = db.closings.pop()
}
