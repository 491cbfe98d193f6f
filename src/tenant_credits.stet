// A month's credits, split by who lived in each home. Each row is put on the rent as it stands, and
// a home earns its credit once, so people who live together share a row for those days.
import time { Date, YearMonth }
import server/backend { Staff }
import ./calendar { Calendar }
import ./figures { Figures }
import ./money { Currency }
import ./owed
import ./span { Span, forever }
import ./state { State }
import ./tenancies { Lease }
import ./tower { Standing, Tower }

// Days in a row on which a home had the same tenancies, or none. Both dates are included.
pub data Occupancy { first_day: Date, last_day: Date, leases: List<Lease> }

pub data Row { occupancy: Occupancy, figures: Figures }

pub data HomeRows { id: Text, label: Text, rows: List<Row> }

pub data TenantAccount { standing: Standing, currency: Currency, homes: List<HomeRows> }

pub fn account_of(db: State, manager: Staff, now: Moment, month: YearMonth) -> TenantAccount {
  spec local = db.calendar(now)
  claim result.currency == db.building.currency
  claim (result.standing is :closed) == (local.month(month).end <= db.closed_until())

  // Each apartment is there once.
  claim every home in result.homes { db.apartments.row(home.id)?.label == home.label }
  claim result.homes.size == db.apartments.size()
  claim every id: Text {
    if db.apartments.row(id) is not none {
      any home in result.homes { home.id == id }
    }
  }

  // A row has just what its home lost and earned between its dates, and just those who lived there.
  claim every home in result.homes {
    every row in home.rows {
      row.is_as_saved(db, local, home.id)
        and row.occupancy.is_of(
          tenancies.leases(db, manager).filter(it => it.apartment_id == home.id),
          month,
        )
    }
  }

  // So that the rent credits each home once, no day is in two rows and no lost minute is in none.
  claim every home in result.homes {
    are_apart(home.rows) and leaves_nothing_out(home.rows, db, local, home.id, month)
  }

  whole = Tower(db, now)
  leases = tenancies.leases(db, manager)
  homes = whole.homes.map(home => HomeRows {
    id: home.id,
    label: home.label,
    rows: rows_of(whole, home.id, leases.filter(it => it.apartment_id == home.id), month),
  })

  TenantAccount { standing: whole.standing(month), currency: db.building.currency, homes }
}

spec fn Row.is_as_saved(self, db: State, local: Calendar, home_id: Str) -> Bool {
  so_far = @occupancy.span(local).within(local.past())
  @figures.lost > 0 and owed.is_reading(@figures.reading(), db, home_id, so_far)
}

spec fn Occupancy.span(self, local: Calendar) -> Span { local.days(@first_day, @last_day) }

// Whether it's inside the month, and has just those of `all` that cover each of its days.
spec fn Occupancy.is_of(self, all: [Lease], month: YearMonth) -> Bool {
  month.first_day() <= @first_day <= @last_day <= month.last_day() and every day: Date {
    if @first_day <= day <= @last_day {
      @leases == all.filter(it => it.dates.first_day <= day <= (it.dates.last_day else day))
    }
  }
}

spec fn are_apart(rows: [Row]) -> Bool {
  every later in 0..rows.size {
    every earlier in 0..later {
      rows[earlier].occupancy.last_day < rows[later].occupancy.first_day
    }
  }
}

spec fn leaves_nothing_out(
  rows: [Row],
  db: State,
  local: Calendar,
  home_id: Str,
  month: YearMonth,
) -> Bool {
  so_far = local.month(month).within(local.past())
  every minute in so_far.start..so_far.end {
    if owed.is_lost(db, home_id, minute) {
      any row in rows { row.occupancy.span(local).has(minute) }
    }
  }
}

fn rows_of(whole: Tower, home_id: Str, leases: [Lease], month: YearMonth) -> List<Row> {
  claim every row in result {
    row.is_as_saved(whole.saved, whole.calendar, home_id) and row.occupancy.is_of(leases, month)
  }

  claim are_apart(result)
  claim leaves_nothing_out(result, whole.saved, whole.calendar, home_id, month)

  local = whole.calendar
  all = occupancies(leases, month)
  var rows = List<Row>()
  for done, occupancy in all {
    invariant every row in rows {
      row.is_as_saved(whole.saved, local, home_id) and row.occupancy.is_of(leases, month)
    }

    invariant are_apart(rows)
    invariant every row in rows {
      done > 0 and row.occupancy.last_day <= all[done - 1].last_day
    }

    invariant done == 0 or every minute in 0..forever {
      if local.days(month.first_day(), all[done - 1].last_day).has(minute)
          and local.past().has(minute)
          and owed.is_lost(whole.saved, home_id, minute) {
        any row in rows { row.occupancy.span(local).has(minute) }
      }
    }

    days = local.days(occupancy.first_day, occupancy.last_day)
    reading = whole.reading(home_id, days.within(local.past()))
    prove done == 0 or all[done - 1].last_day.plus_days(1) == occupancy.first_day
    prove every minute in 0..forever {
      if local.days(month.first_day(), occupancy.last_day).has(minute) {
        days.has(minute)
          or (done > 0 and local.days(month.first_day(), all[done - 1].last_day).has(minute))
      }
    }

    proof owed.counts_each_loss(whole.saved, home_id, days.within(local.past()))
    if reading.lost > 0 { rows.push(Row { occupancy, figures: Figures(reading) }) }
  }

  rows
}

// Cuts the month wherever one of a home's tenancies begins or ends.
fn occupancies(leases: [Lease], month: YearMonth) -> List<Occupancy> {
  claim every occupancy in result { occupancy.is_of(leases, month) }
  claim result.first()?.first_day == month.first_day()
  claim result.last()?.last_day == month.last_day()
  claim every i in 1..result.size { result[i].follows(result[i - 1]) }

  days = month.first_day().through(month.last_day())
  var found = List<Occupancy>()
  for done, day in days {
    invariant every occupancy in found { occupancy.is_of(leases, month) }
    invariant found.is_empty() == (done == 0)
    invariant done == 0
      or (found[0].first_day == days[0] and found[found.size - 1].last_day == days[done - 1])
    invariant every i in 1..found.size { found[i].follows(found[i - 1]) }

    present = leases.filter(lease => lease.dates.has(day))
    if found.last()?.leases == present {
      found[found.size - 1].last_day = day
    } else {
      found.push(Occupancy { first_day: day, last_day: day, leases: present })
    }
  }

  found
}

// Whether it begins the day after `earlier` ends, with other tenancies.
spec fn Occupancy.follows(self, earlier: Occupancy) -> Bool {
  @first_day.day_number() == earlier.last_day.day_number() + 1 and @leases != earlier.leases
}
