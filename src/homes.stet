// One home's statement and its tenants, as a manager sees them.
import time { YearMonth }
import server/backend { Now, Staff }
import ./access
import ./apartments
import ./money { Money }
import ./owed
import ./state { State }
import ./owed
import ./statement { Statement }
import ./tenancies { Lease }

// What the home earned in the statement's month while this tenant lived there.
pub data Share { lease: Lease, credit: Money }

pub data HomeAccount { details: apartments.Details, statement: Statement, shares: List<Share> }

spec fn is_share(share: Share, db: State, now: Moment, month: YearMonth) -> Bool {
  (local, lease) = (db.calendar(now), share.lease)
  days = local.days(lease.dates.first_day, lease.dates.last_day)
  owed.is_credit(
    share.credit.units,
    db,
    lease.apartment_id,
    local.month(month).within(local.past().within(days)),
  )
}

export query account(
  manager: Staff,
  db: State,
  now: Now,
  id: Text,
  month: YearMonth?,
) -> HomeAccount {
  claim if succeeds {
    result.statement.keeps_to(access.managers_pass(db, manager, now, id))
  }

  // Each tenant's share is what the home earned on their days.
  claim if succeeds {
    every share in result.shares {
      share.lease.apartment_id == id and is_share(share, db, now, result.statement.month)
    }
  }

  pass = access.managers_pass(db, manager, now, id)
  shown = Statement(pass, month)
  leases = tenancies.leases(db, manager).filter(lease => lease.apartment_id == id)
  shares = leases.map(lease => {
    days = pass.calendar().days(lease.dates.first_day, lease.dates.last_day)
    Share { lease, credit: pass.narrowed(days).figures(shown.month).credit }
  })

  HomeAccount { details: apartments.details_of(db, id), statement: shown, shares }
}
