// Who may see and do what. An export that's only for managers takes `Staff`. Every other query and
// mutation gets its rows from these functions, and doesn't test the user itself.
part home_pass

import calls
import time { YearMonth }
import server/backend { Staff, User }
import server/private_rows { Private }
import ./calendar { Calendar }
import ./clock { Outage }
import ./failure_log { FailureLog }
import ./figures { Figures }
import ./money { Currency }
import ./owed
import ./roles { Role }
import ./span { Minute, Span, forever }
import ./state { State, Tenancy }
import ./supply { Service, Status }
import ./tower { Standing, Tower }

// The crew are the superintendents and the managers.
pub fn check_is_crew(rank: Int) {
  claim succeeds == (rank >= Role.superintendent.rank)

  if rank < Role.superintendent.rank {
    fail calls.forbidden("That's only for superintendents and managers.")
  }
}

pub fn whole_tower(db: State, user: User, now: Moment) -> Tower {
  claim if succeeds { user.role >= Role.superintendent.rank }

  check_is_crew(user.role)
  Tower(db, now)
}

pub fn crew_log(db: State, rank: Int, equipment_id: Str) -> FailureLog {
  claim if succeeds { rank >= Role.superintendent.rank }

  check_is_crew(rank)
  if not db.equipment.has(equipment_id) { fail calls.not_found("There's no such equipment.") }
  db.log_of(equipment_id)
}

// A manager may see any home, for all time.
pub fn managers_pass(db: State, _manager: Staff, now: Moment, home_id: Str) -> HomePass {
  claim succeeds == (db.apartments.row(home_id) is not none)
  claim if succeeds {
    result.is_for(db, now, home_id, Span { start: 0, end: forever })
  }

  pass_for(db, Frozen.of(Tower(db, now)), home_id, Span { start: 0, end: forever })
}

// Gives each one's id, and its tenant's.
pub fn all_tenancies(db: State, _manager: Staff) -> List<(Text, Text, Tenancy)> {
  claim every found in result {
    any key: (Text, Text) { saved_tenancy(db, key) == found }
  }

  claim every key: (Text, Text) {
    if db.tenancies.row(key) is not none {
      any found in result { saved_tenancy(db, key) == found }
    }
  }

  db.tenancies.all().to_list().filter_map(((key, stored)) => {
    tenancy = try stored.read(private_rows.read_as(stored.owner))
    some((copy key.1, copy stored.owner, copy tenancy))
  })
}

pub spec fn saved_tenancy(db: State, key: (Text, Text)) -> (Text, Text, Tenancy)? {
  stored = try db.tenancies.row(key)
  some((key.1, stored.owner, copy try stored.read(private_rows.read_as(stored.owner))))
}

// Anyone may see a home for the days that they've lived in it. This gives each tenancy's id too.
pub fn own_passes(db: State, user: User, now: Moment) -> List<(Text, Tenancy, HomePass)> {
  // Each pass is for a tenancy of the user's own, and for just its home and its days.
  claim if succeeds {
    every (id, tenancy, pass) in result {
      tenancy_of(db, user, id) == tenancy
        and pass.is_for(db, now, tenancy.apartment_id, days_of(db, now, tenancy))
    }
  }

  // None of their tenancies is left out.
  claim if succeeds {
    every id: Text {
      if tenancy_of(db, user, id) is not none {
        any (each, _, _) in result { each == id }
      }
    }
  }

  claim succeeds == are_own_homes_listed(db, user)

  tower = Frozen.of(Tower(db, now))
  keys = db.tenancies.all().under(user.id).keys()
  var passes = List<(Text, Tenancy, HomePass)>()
  for done, (_, id) in keys {
    invariant every (each, tenancy, pass) in passes {
      tenancy_of(db, user, each) == tenancy
        and pass.is_for(db, now, tenancy.apartment_id, days_of(db, now, tenancy))
    }

    invariant every (_, earlier) in keys[..done] {
      tenancy_of(db, user, earlier) is none or any (each, _, _) in passes { each == earlier }
    }

    stored = db.tenancies.get((user.id, id)) else continue
    tenancy = own_tenancy(user, stored) else continue
    days = tower.calendar.days(tenancy.first_day, tenancy.last_day)
    passes.push((id, tenancy, pass_for(db, tower, tenancy.apartment_id, days)))
  }

  passes
}

// The tenancy that's saved as this user's, under this id.
pub spec fn tenancy_of(db: State, user: User, id: Text) -> Tenancy? {
  stored = try db.tenancies.row((user.id, id))
  copy try stored.read(private_rows.read_as(user.id))
}

// rules.stet keeps this true.
pub spec fn are_own_homes_listed(db: State, user: User) -> Bool {
  every id: Text {
    if tenancy_of(db, user, id) is some(tenancy) {
      db.apartments.row(tenancy.apartment_id) is not none
    }
  }
}

pub spec fn days_of(db: State, now: Moment, tenancy: Tenancy) -> Span {
  db.calendar(now).days(tenancy.first_day, tenancy.last_day)
}

pub fn own_tenancy(user: User, stored: Private<Tenancy>) -> Tenancy? {
  claim if result is not none { stored.owner == user.id }

  copy try stored.read(private_rows.read_as(user.id))
}

pub fn has_home(db: State, user: User) -> Bool { db.tenancies.count_under(user.id) > 0 }
