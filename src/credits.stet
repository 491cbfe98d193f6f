// The manager's account of a month: what each apartment lost, and what it's owed.
import fields
import time { YearMonth }
import server/backend { Now, Staff }
import ./figures { Figures }
import ./money { Currency, Money }
import ./state { State }
import ./tower { Tower }

pub data Row { key id: Text, label: Text, figures: Figures }

pub Row is fields.Fields

pub data MonthAccount {
  month: YearMonth,
  this_month: YearMonth,
  currency: Currency,
  rows: List<Row>,
  total: Money,
}

// With no month, this gives the current one so far.
export query for_month(_: Staff, db: State, now: Now, month: YearMonth?) -> MonthAccount {
  account_of(db, now, month)
}

pub fn account_of(db: State, now: Moment, asked: YearMonth?) -> MonthAccount {
  whole = Tower(db, now)
  this_month = whole.calendar.this_month()
  month = asked else this_month
  period = whole.calendar.month(month).within(whole.calendar.past())
  rows = whole.homes.map(home => Row {
    id: home.id,
    label: home.label,
    figures: Figures(whole.clock(home.id, period).read(period)),
  })

  total = figures.total_credit(rows.map(row => row.figures))
  MonthAccount { month, this_month, currency: db.building.currency, rows, total }
}
