// When a manager's change takes effect. Going back in time is how a mistake is put right.
import calls
import time { Date }
import ./calendar { Calendar }
import ./span { Minute }

pub type Effective = now | since(Date) | always

pub fn Effective.first_minute(self, calendar: Calendar) -> Minute {
  match self {
    :now => calendar.now
    :always => 0
    :since(day) => {
      if day > calendar.today() {
        fail calls.invalid("Choose today or an earlier day.", field: "effective.since")
      }

      calendar.start_of(day)
    }
  }
}
