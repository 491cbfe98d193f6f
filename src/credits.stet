// The manager's account of a month: what each apartment lost, and what it's owed.
import fields
import time { YearMonth }
import server/backend { Now, Staff }
import ./figures { Figures }
import ./late_listing
import ./money { Currency, Money }
import ./owed
import ./state { State }
import ./tenancies { Dates }
import ./tower { Standing, Tower }

pub data Row { key id: Text, label: Text, tenants: Text, figures: Figures }

pub Row is fields.Fields

pub data MonthAccount {
  month: YearMonth,
  this_month: YearMonth,
  standing: Standing,
  last_closed: YearMonth?,
  currency: Currency,
  rows: List<Row>,
  total: Money,
  listed_late: List<Text>,  // The equipment to warn of, by name.
}

// With no month, this gives the current one so far.
export query for_month(manager: Staff, db: State, now: Now, month: YearMonth?) -> MonthAccount {
  account_of(db, manager, now, month)
}

pub fn account_of(db: State, manager: Staff, now: Moment, asked: YearMonth?) -> MonthAccount {
  claim result.month == (asked else db.calendar(now).this_month())

  claim result.is_as_saved(db, now)

  // Each apartment has one row.
  claim every row in result.rows { db.apartments.row(row.id)?.label == row.label }
  claim result.rows.size == db.apartments.size()
  claim every id: Text {
    if db.apartments.row(id) is not none {
      any row in result.rows { row.id == id }
    }
  }

  // An open month names just the equipment that was down in it before it supplied any home or was
  // in any need.
  claim every name: Text {
    result.listed_late.has(name)
      == (result.standing is not :closed and any id: Text {
        db.equipment.row(id)?.name == name and is_listed_late(db, now, id, result.month)
      })
  }

  whole = Tower(db, now)
  this_month = whole.calendar.this_month()
  month = asked else this_month
  period = whole.calendar.month(month).within(whole.calendar.past())
  days = Dates { first_day: month.first_day(), last_day: month.last_day() }
  leases = tenancies.leases(db, manager).filter(lease => lease.dates.overlap(days))
  rows = whole.homes.map(home => Row {
    id: home.id,
    label: home.label,
    tenants: leases.filter(it => it.apartment_id == home.id).map(it => it.tenant).join(", "),
    figures: Figures(whole.reading(home.id, period)),
  })

  standing = whole.standing(month)
  total = figures.total_credit(rows.map(row => row.figures))
  MonthAccount {
    month,
    this_month,
    standing,
    last_closed: db.closings.last()?.month,
    currency: db.building.currency,
    rows,
    total,
    listed_late: if standing is :closed { [] } else { late_listing.listed_late(whole, period) },
  }
}

spec fn is_listed_late(db: State, now: Moment, equipment_id: Text, month: YearMonth) -> Bool {
  local = db.calendar(now)
  owed.is_down_before_listing(db, equipment_id, local.month(month).within(local.past()))
}

// Whether each row has what its home has lost and earned so far in the month.
spec fn MonthAccount.is_as_saved(self, db: State, now: Moment) -> Bool {
  local = db.calendar(now)
  so_far = local.month(@month).within(local.past())
  (every row in @rows { owed.is_reading(row.figures.reading(), db, row.id, so_far) })
    and @total.units == @rows.sum(row => row.figures.credit.units)
    and @currency == db.building.currency
    and (@standing is :closed) == (local.month(@month).end <= db.closed_until())
}

// Whatever a change does, if it passes the rule on closed months, each apartment's row in such a
// month is the same afterward. While the month stays closed, that's so whatever the server's clock
// says.
pub proof fn closed_rows_stay(
  before: State,
  after: State,
  then: Moment,
  now: Moment,
  earlier: MonthAccount,
  later: MonthAccount,
) {
  require state.keeps_closed_months(before, after)
  require before.closed_until() > 0
  require earlier.is_as_saved(before, then) and later.is_as_saved(after, now)
  require earlier.standing is :closed and later.month == earlier.month
  require before.calendar(then) returns _ and after.calendar(now) returns _
  require later.standing is :closed or before.closed_until() <= after.calendar(now).now

  spec period = before.calendar(then).month(earlier.month)
  claim later.currency == earlier.currency
  claim every was in earlier.rows {
    every row in later.rows {
      if row.id == was.id { row.figures == was.figures }
    }
  } by {
    (a, b) = (was.figures.reading(), row.figures.reading())
    owed.reads_the_same(before, after, before.closed_until(), row.id, period, a, b)
  }

  prove after.calendar(now).month(later.month) == period
}
