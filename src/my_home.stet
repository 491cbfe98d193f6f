// What a tenant sees: whether their home has water and heat, and the credit that it has earned
// them.
import time { Date, YearMonth }
import zone { LocalTime }
import server/backend { Now, User }
import ./access { HomePass }
import ./owed
import ./state { State }
import ./statement { Statement }
import ./supply { Service, Status }

// One of the homes that they live in or have lived in.
pub data Stay { key id: Text, label: Text, first_day: Date, last_day: Date? }

// The clock that runs while a service is out.
pub data Running { since: LocalTime, minutes: Int }

pub data ServiceNow { service: Service, status: Status, running: Running? }

// `services` is empty unless they live there today.
pub data MyHome {
  stay: Stay,
  other_stays: List<Stay>,
  services: List<ServiceNow>,
  statement: Statement,
}

// This gives the home that they live in now, or else their latest, unless `stay_id` is another of
// their own. It's none for someone who has never had a home here.
export query current(
  user: User,
  db: State,
  now: Now,
  stay_id: Text?,
  month: YearMonth?,
) -> MyHome? {
  // The reply is made from the user's own passes, and from nothing else that's saved.
  claim if succeeds {
    identical(result, home_from(access.own_passes(db, user, now), stay_id, month))
  }

  // So the credit that they're shown is that of a home of theirs, on the days that they lived
  // there.
  claim if succeeds and result is some(home) {
    access.tenancy_of(db, user, home.stay.id) is some(tenancy)
      and owed.is_reading(
        home.statement.figures.reading(),
        db,
        tenancy.apartment_id,
        db.calendar(now)
          .month(home.statement.month)
          .within(access.days_of(db, now, tenancy).within(db.calendar(now).past())),
      )
  }

  claim if succeeds and result is none {
    every id: Text { access.tenancy_of(db, user, id) is none }
  }

  // Nor can a refusal tell them anything.
  claim succeeds == access.are_own_homes_listed(db, user)

  home_from(access.own_passes(db, user, now), stay_id, month)
}

fn home_from(
  passes: [(Text, state.Tenancy, HomePass)],
  stay_id: Text?,
  month: YearMonth?,
) -> MyHome? {
  claim (result is none) == passes.is_empty()
  claim if result is some(home) {
    any (id, _, pass) in passes { home.stay.id == id and home.statement.keeps_to(pass) }
  }

  (id, tenancy, pass) = try passes.max_by(((id, tenancy, pass)) => {
    (id == stay_id, pass.is_current, tenancy.first_day.day_number())
  })

  stays =
    passes.map(((each_id, each_tenancy, each_pass)) => stay_of(each_id, each_tenancy, each_pass))
  MyHome {
    stay: stay_of(id, tenancy, pass),
    other_stays: stays.filter(stay => stay.id != id),
    services: Service.all.filter_map(service => service_now(pass, service)),
    statement: Statement(pass, month),
  }
}

fn stay_of(id: Str, tenancy: state.Tenancy, pass: HomePass) -> Stay {
  Stay { id, label: pass.label, first_day: tenancy.first_day, last_day: tenancy.last_day }
}

fn service_now(pass: HomePass, service: Service) -> ServiceNow? {
  status = try pass.status_now(service)
  ServiceNow {
    service,
    status,
    running: if status is :out { running(pass, service) } else { none },
  }
}

// Goes back through the outages for as long as they run into each other.
fn running(pass: HomePass, service: Service) -> Running {
  var start = pass.span.end
  for outage in pass.outages(pass.span).reversed() {
    if outage.span.end != start or not outage.condition.lacks(service) { break }
    start = outage.span.start
  }

  Running { since: pass.calendar().local(start), minutes: pass.span.end - start }
}
