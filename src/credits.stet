// The manager's account of a month: what each apartment lost, and what it's owed.
import fields
import time { YearMonth }
import server/backend { Now, Staff }
import ./figures { Figures }
import ./money { Currency, Money }
import ./owed
import ./state { State }
import ./tenancies { Dates }
import ./tower { Standing, Tower }

pub data Row { key id: Text, label: Text, tenants: Text, figures: Figures }

pub Row is fields.Fields

pub data MonthAccount {
  month: YearMonth,
  this_month: YearMonth,
  standing: Standing,
  last_closed: YearMonth?,
  currency: Currency,
  rows: List<Row>,
  total: Money,
}

// With no month, this gives the current one so far.
export query for_month(manager: Staff, db: State, now: Now, month: YearMonth?) -> MonthAccount {
  account_of(db, manager, now, month)
}

pub fn account_of(db: State, manager: Staff, now: Moment, asked: YearMonth?) -> MonthAccount {
  claim result.month == (asked else db.calendar(now).this_month())

  // Each apartment has one row, with what it has lost and earned so far in that month.
  spec so_far = db.calendar(now).month(result.month).within(db.calendar(now).past())
  claim every row in result.rows { owed.is_reading(row.figures.reading(), db, row.id, so_far) }
  claim every row in result.rows { db.apartments.row(row.id)?.label == row.label }
  claim result.rows.size == db.apartments.size()
  claim every id: Text {
    if db.apartments.row(id) is not none {
      any row in result.rows { row.id == id }
    }
  }

  claim result.total.units == result.rows.sum(row => row.figures.credit.units)

  whole = Tower(db, now)
  this_month = whole.calendar.this_month()
  month = asked else this_month
  period = whole.calendar.month(month).within(whole.calendar.past())
  days = Dates { first_day: month.first_day(), last_day: month.last_day() }
  leases = tenancies.leases(db, manager).filter(lease => lease.dates.overlap(days))
  rows = whole.homes.map(home => Row {
    id: home.id,
    label: home.label,
    tenants: leases.filter(it => it.apartment_id == home.id).map(it => it.tenant).join(", "),
    figures: Figures(whole.reading(home.id, period)),
  })

  total = figures.total_credit(rows.map(row => row.figures))
  MonthAccount {
    month,
    this_month,
    standing: whole.standing(month),
    last_closed: db.closings.last()?.month,
    currency: db.building.currency,
    rows,
    total,
  }
}
