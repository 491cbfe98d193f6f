// The manager's account of a month: what each apartment lost, and what it's owed.
import fields
import time { YearMonth }
import server/backend { Now, Staff }
import ./figures { Figures }
import ./money { Currency, Money }
import ./state { State }
import ./tenancies { Dates }
import ./tower { Standing, Tower }

pub data Row { key id: Text, label: Text, tenants: Text, figures: Figures }

pub Row is fields.Fields

pub data MonthAccount {
  month: YearMonth,
  this_month: YearMonth,
  standing: Standing,
  last_closed: YearMonth?,
  currency: Currency,
  rows: List<Row>,
  total: Money,
}

// With no month, this gives the current one so far.
export query for_month(manager: Staff, db: State, now: Now, month: YearMonth?) -> MonthAccount {
  account_of(db, manager, now, month)
}

pub fn account_of(db: State, manager: Staff, now: Moment, asked: YearMonth?) -> MonthAccount {
  whole = Tower(db, now)
  this_month = whole.calendar.this_month()
  month = asked else this_month
  period = whole.calendar.month(month).within(whole.calendar.past())
  days = Dates { first_day: month.first_day(), last_day: month.last_day() }
  leases = tenancies.leases(db, manager).filter(lease => lease.dates.overlap(days))
  rows = whole.homes.map(home => Row {
    id: home.id,
    label: home.label,
    tenants: leases.filter(it => it.apartment_id == home.id).map(it => it.tenant).join(", "),
    figures: Figures(whole.clock(home.id, period).read(period)),
  })

  total = figures.total_credit(rows.map(row => row.figures))
  MonthAccount {
    month,
    this_month,
    standing: whole.standing(month),
    last_closed: db.closings.last()?.month,
    currency: db.building.currency,
    rows,
    total,
  }
}
