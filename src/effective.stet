// When a manager's change takes effect. Going back in time is how a mistake is put right.
import calls
import time { Date }
import ./span { Minute }
import ./state { State }

// `always` reaches back as far as the last month that was closed.
pub type Effective = now | since(Date) | always

pub fn Effective.first_minute(self, db: State, now: Moment) -> Minute {
  // The claims that a change leaves the past alone rest on this.
  claim if self is :now { succeeds and result == db.calendar(now).now }
  claim if self is :always { succeeds and result == db.closed_until() }
  claim if self is :since(day) and succeeds { result == db.calendar(now).start_of(day) }

  calendar = db.calendar(now)
  match self {
    :now => calendar.now
    :always => db.closed_until()
    :since(day) => {
      if day > calendar.today() {
        fail calls.invalid("Choose today or an earlier day.", field: "effective.since")
      }

      // closing_rules.stet would let this through if it happened to change nothing.
      if calendar.start_of(day) < db.closed_until() {
        fail calls.invalid(state.closed_month_refusal)
      }

      calendar.start_of(day)
    }
  }
}
