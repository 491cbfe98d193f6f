// Who may see and do what. An export that's only for managers takes `Staff`. Every other query and
// mutation gets its rows from these functions, and doesn't test the user itself.
part home_pass

import calls
import time { YearMonth }
import server/backend { Staff, Tx, User }
import server/private_rows { Private }
import ./calendar { Calendar }
import ./clock { Outage }
import ./failure_log { FailureLog }
import ./figures { Figures }
import ./money { Currency }
import ./owed
import ./roles { Role }
import ./span { Minute, Span, forever }
import ./state { State, Tenancy }
import ./supply { Service, Status }
import ./tower { Standing, Tower }

// The crew are the superintendents and the managers.
pub fn check_is_crew(rank: Int) {
  claim succeeds == (rank >= Role.superintendent.rank)

  if rank < Role.superintendent.rank {
    fail calls.forbidden("That's only for superintendents and managers.")
  }
}

pub fn whole_tower(db: State, user: User, now: Moment) -> Tower {
  claim if succeeds { user.role >= Role.superintendent.rank }

  check_is_crew(user.role)
  Tower(db, now)
}

pub fn log_to_change(db: State, tx: Tx, equipment_id: Str) -> FailureLog {
  claim if succeeds { tx.role >= Role.superintendent.rank }

  check_is_crew(tx.role)
  if not db.equipment.has(equipment_id) { fail calls.not_found("There's no such equipment.") }
  db.log_of(equipment_id)
}

// A manager may see any home, for all time.
pub fn managers_pass(db: State, _manager: Staff, now: Moment, home_id: Str) -> HomePass {
  pass_for(db, Frozen.of(Tower(db, now)), home_id, Span { start: 0, end: forever })
}

// Gives each one's id, and its tenant's.
pub fn all_tenancies(db: State, _manager: Staff) -> List<(Text, Text, Tenancy)> {
  db.tenancies.all().filter_map(row => {
    stored = row.value()
    tenancy = try stored.read(private_rows.read_as(stored.owner))
    some((row.key().1, copy stored.owner, copy tenancy))
  })
}

// Anyone may see a home for the days that they've lived in it. This gives each tenancy's id too.
pub fn own_passes(db: State, user: User, now: Moment) -> List<(Text, Tenancy, HomePass)> {
  tower = Frozen.of(Tower(db, now))
  db.tenancies.all().under(user.id).filter_map(row => {
    tenancy = try own_tenancy(user, row.value())
    days = tower.calendar.days(tenancy.first_day, tenancy.last_day)
    some((row.key().1, copy tenancy, pass_for(db, tower, tenancy.apartment_id, days)))
  })
}

pub fn own_tenancy(user: User, stored: Private<Tenancy>) -> Tenancy? {
  claim if result is not none { stored.owner == user.id }

  copy try stored.read(private_rows.read_as(user.id))
}

pub fn has_home(db: State, user: User) -> Bool { db.tenancies.count_under(user.id) > 0 }
