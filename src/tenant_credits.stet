// A month's credits, split by who lived in each home. Each row is put on the rent as it stands, and
// a home earns its credit once, so people who live together share a row for those days.
import time { Date, YearMonth }
import server/backend { Staff }
import ./figures { Figures }
import ./money { Currency }
import ./state { State }
import ./tenancies { Lease }
import ./tower { Home, Standing, Tower }

// Days in a row on which a home had the same tenancies, or none. Both dates are included.
pub data Occupancy { first_day: Date, last_day: Date, leases: List<Lease> }

pub data Row { occupancy: Occupancy, figures: Figures }

pub data HomeRows { id: Text, label: Text, rows: List<Row> }

pub data TenantAccount { standing: Standing, currency: Currency, homes: List<HomeRows> }

pub fn account_of(db: State, manager: Staff, now: Moment, month: YearMonth) -> TenantAccount {
  whole = Tower(db, now)
  leases = tenancies.leases(db, manager)
  homes = whole.homes.map(home => HomeRows {
    id: home.id,
    label: home.label,
    rows: rows_of(whole, home.id, leases.filter(it => it.apartment_id == home.id), month),
  })

  TenantAccount { standing: whole.standing(month), currency: db.building.currency, homes }
}

fn rows_of(whole: Tower, home_id: Str, leases: [Lease], month: YearMonth) -> List<Row> {
  occupancies(leases, month).filter_map(occupancy => {
    days = whole.calendar.days(occupancy.first_day, occupancy.last_day)
    reading = whole.reading(home_id, days.within(whole.calendar.past()))
    if reading.lost == 0 { return none }
    some(Row { occupancy, figures: Figures(reading) })
  })
}

// Cuts the month wherever one of a home's tenancies begins or ends.
fn occupancies(leases: [Lease], month: YearMonth) -> List<Occupancy> {
  var found = List<Occupancy>()
  for number in 1..=month.last_day().day {
    day = Date { year: month.year, month: month.month, day: number }
    present = leases.filter(lease => lease.dates.has(day))
    if found.last()?.leases == present {
      found[found.size - 1].last_day = day
    } else {
      found.push(Occupancy { first_day: day, last_day: day, leases: present })
    }
  }

  found
}
