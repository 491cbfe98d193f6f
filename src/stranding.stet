// A home with nothing listed for a service can't lose it, and a need with no pieces doesn't apply.
// So taking away a piece that's down or stopped, with nothing in its place, would stop a clock with
// the taps still dry. These refuse that, for any minute since the piece last ran.
import calls
import ./span { Minute, forever }
import ./state { Need }
import ./supply { Service }
import ./ticks { Ticks }
import ./tower { Home, Machine, Tower }

// `kept` is what the piece's homes would become.
pub fn check_homes(whole: Tower, id: Text, kept: Ticks) {
  machine = whole.machine(id) else return
  service = machine.equipment.service else return
  (home, end) = last_gap_in_homes(whole, machine, service, kept) else return
  fail refusal(
    whole,
    "It's {state_of(machine)}, and {home.label} has nothing else for its {service.name}",
    end,
  )
}

// The last home to be left with nothing, and the minute that this ends.
fn last_gap_in_homes(
  whole: Tower,
  machine: Machine,
  service: Service,
  kept: Ticks,
) -> (Home, Minute)? {
  was = machine.equipment.homes
  var gap: (Home, Minute)? = none, start = machine.idle_since()
  while start < forever {
    var end = kept.next_change(start, was.next_change(start, forever))
    var dropped = ticks.at(was, start).difference(ticks.at(kept, start))
    for other in whole.machines {
      if dropped.is_empty() or other.id == machine.id or other.equipment.service != service {
        continue
      }

      dropped.remove_all(ticks.at(other.equipment.homes, start))
      end = other.equipment.homes.next_change(start, end)
    }

    if whole.homes.first_where(home => dropped.has(home.id)) is some(home) { gap = (home, end) }
    start = end
  }

  gap
}

// `kept` is what the need `was` would become.
pub fn check_need(whole: Tower, was: Need, kept: Need) {
  for machine in whole.machines {
    end = last_gap_in_need(machine, was, kept) else continue
    fail refusal(
      whole,
      "{machine.equipment.name} is {state_of(machine)}, and this need has nothing else",
      end,
    )
  }
}

// The end of the last time in which the need had this piece, and would be left with none.
fn last_gap_in_need(machine: Machine, was: Need, kept: Need) -> Minute? {
  var gap: Minute? = none, start = machine.idle_since()
  while start < forever {
    end = kept.next_change(start, was.next_change(start, forever))
    if ticks.at(was, start).has(machine.id) and ticks.at(kept, start).is_empty() { gap = end }
    start = end
  }

  gap
}

fn state_of(machine: Machine) -> Str {
  if machine.log.open_position() is none { "stopped" } else { "down" }
}

fn refusal(whole: Tower, gap: Str, end: Minute) -> calls.CallError {
  until: Text = if end < forever { " until {whole.calendar.describe(end)}" } else { "" }
  calls.invalid("{gap}{until}. List what replaces it first.")
}
