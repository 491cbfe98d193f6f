// One home's statement and its tenants, as a manager sees them.
import time { YearMonth }
import server/backend { Now, Staff }
import ./access
import ./apartments
import ./money { Money }
import ./state { State }
import ./statement { Statement }
import ./tenancies { Lease }

// What the home earned in the statement's month while this tenant lived there.
pub data Share { lease: Lease, credit: Money }

pub data HomeAccount { details: apartments.Details, statement: Statement, shares: List<Share> }

export query account(
  manager: Staff,
  db: State,
  now: Now,
  id: Text,
  month: YearMonth?,
) -> HomeAccount {
  pass = access.managers_pass(db, manager, now, id)
  shown = Statement(pass, month)
  leases = tenancies.leases(db, manager).filter(lease => lease.apartment_id == id)
  shares = leases.map(lease => {
    days = pass.calendar().days(lease.dates.first_day, lease.dates.last_day)
    Share { lease, credit: pass.narrowed(days).figures(shown.month).credit }
  })

  HomeAccount { details: apartments.details_of(db, id), statement: shown, shares }
}
