// In New York on November 1, the clocks show 1:00 to 1:59 twice.
import calls { Edit, Seen }
import random
import server/scenarios { TestClient, move_clock }
import ./credits
import ./failures { Times }
import ./reports { Answer, Choice }
import ./logbook
import ./helpers {
  ThreeHomes, at, each_home_has, first_failure, is_refused_with, january_8, log_failure, november,
  set_repaired, set_time_zone, superintendent, three_homes,
}
import ./main { play }

// In UTC. In New York it's 1:35, and the clocks haven't gone back yet.
const that_night = "2026-11-01 05:35"

fn in_new_york(now: Str = january_8) -> ThreeHomes {
  tower = three_homes(now: now)
  set_time_zone(tower.manager, "America/New_York")
  tower
}

// The times are on that night.
fn log(crew: TestClient, pump: Str, failed: Str, repaired: Str? = none) {
  end = repaired.map(time => Text("2026-11-01 {time}"))
  log_failure(crew, pump, "2026-11-01 {failed}", end.map(text => text[..]))
}

test "two breakdowns on the night that the clocks go back are logged in either order"
    with scenarios {
  is_in_order = each(true, false)
  play(() => {
    ThreeHomes { manager, pump } = in_new_york()
    if is_in_order {
      log(manager, pump, "00:30", "01:10")
    } else {
      log(manager, pump, "01:40", "03:00")
    }

    expect each_home_has(manager, november, if is_in_order { "10.00" } else { "14.00" })
    if is_in_order {
      log(manager, pump, "01:40", "03:00")
    } else {
      log(manager, pump, "00:30", "01:10")
    }

    expect each_home_has(manager, november, "18.00")
  })
}

const overlap = "two failures can't overlap"

test "a report that it's still down takes its other reading too, and so does one that joins it"
    with scenarios {
  play(() => {
    ThreeHomes { manager, pump } = in_new_york()
    log(manager, pump, "00:30", "01:10")
    expect is_refused_with(overlap, () => log(manager, pump, "01:05"))
    log(manager, pump, "01:40")
    log(manager, pump, "01:30")
    expect is_refused_with(overlap, () => log(manager, pump, "01:05"))
    expect manager.send(Server.logbook.list()).map(it => it.stage) == [:repaired, :down]
    manager.send(
      Server.failures.repair(
        failures.FailureId { equipment_id: pump, position: 1 },
        at("2026-11-01 03:00"),
        "",
      )
    )
    expect each_home_has(manager, november, "19.00")
  })
}

test "the same times aren't logged again as the second time round" with scenarios {
  play(() => {
    ThreeHomes { manager, pump } = in_new_york(now: that_night)
    (al, bea) = (superintendent("Al"), superintendent("Bea"))
    log(al, pump, "01:20", "01:30")
    expect each_home_has(manager, november, "1.00")
    move_clock(2h + 25m)
    expect is_refused_with(overlap, () => log(bea, pump, "01:20", "01:30"))
    expect each_home_has(manager, november, "1.00")
  })
}

test "nor is a breakdown that lasted through the change" with scenarios {
  end = each("01:10", "01:50")
  play(() => {
    ThreeHomes { manager, pump } = in_new_york()
    log(manager, pump, "01:50", end)
    expect is_refused_with(overlap, () => log(manager, pump, "01:50", end))
    if end == "01:10" {
      expect is_refused_with(overlap, () => log(manager, pump, "01:50", "02:05"))
      log(manager, pump, "01:20", "01:30")
      expect each_home_has(manager, november, "3.00")
    }
  })
}

test "a time doesn't take a reading that's still to come" with scenarios {
  play(() => {
    ThreeHomes { manager, pump } = in_new_york(now: that_night)
    move_clock(1h)
    log(manager, pump, "00:30", "01:10")
    expect is_refused_with(overlap, () => log(manager, pump, "01:36"))
    log(manager, pump, "01:35")
    expect each_home_has(manager, november, "10.00")
  })
}

test "a repair asks about a report that's later as they were typed" with scenarios {
  (choice, credit) = each((Choice.keep, "18.00"), (Choice.drop, "10.00"))
  play(() => {
    ThreeHomes { manager, pump } = in_new_york(now: that_night)
    (al, bea) = (superintendent("Al"), superintendent("Bea"))
    move_clock(2h + 25m)
    log(al, pump, "00:30")
    log(bea, pump, "01:40")
    (id, end) = (first_failure(pump), at("2026-11-01 01:10"))
    expect al.send(Server.failures.repair(id, end, "")) fails e and e.code == "reports_in_question"
    shown = al.send(Server.failures.reports_in_question(id, :repair(end)))
    expect shown.map(it => it.reporter) == ["Bea"]
    al.send(Server.failures.repair(id, end, "", Answer { choice, shown }))
    expect each_home_has(manager, november, credit)
  })
}

// Counts quarters of an hour from midnight, so 4 to 7 are the times that come twice.
fn clock_at(quarter: Int) -> Text { "0{quarter / 4}:{(quarter % 4 * 15).zero_pad(2)}" }

// Logs a failure on a day in October, and then corrects it to these times.
fn log_by_correction(crew: TestClient, pump: Str, day: Int, failed: Str, repaired: Str) {
  log_failure(crew, pump, "2026-10-{day} 08:00", "2026-10-{day} 09:00")
  entry = copy (crew.send(Server.logbook.list()).last() else never)
  times = Times { failed_at: at("2026-11-01 {failed}"), repaired_at: at("2026-11-01 {repaired}") }
  _ = crew.send(Server.failures.correct(entry.id, Edit.of(entry.times, times), "Why"))
}

const month_end = 30 * 24 * 4

// Logs a few short failures around that hour, in any order and by any form.
fn check_a_night(manager: TestClient, pump: Str, edit dice: random.Rng) {
  var logged = List<(Int, Int)>()
  for day in 10..16 {
    (start, way) = (2 + dice.below(8), dice.below(6))
    end = if way == 0 { month_end } else { start + 1 + dice.below(2) }
    is_saved = match way {
      0 => log(manager, pump, clock_at(start)) succeeds
      1 | 2 => log_by_correction(manager, pump, day, clock_at(start), clock_at(end)) succeeds
      else => log(manager, pump, clock_at(start), clock_at(end)) succeeds
    }

    // Two that are both still down are joined.
    expect is_saved == logged.all(it => it.1 <= start or end <= it.0 or it.1 == end == month_end)
    if is_saved { logged.push((start, end)) }

    // The tenants get the hour that came twice if any failure could have had it.
    var quarters = if logged.any(it => it.0 < 8 and it.1 >= 4) { 4 } else { 0 }
    for quarter in 0..month_end { quarters += Int(logged.any(it => it.0 <= quarter < it.1)) }
    expect manager.send(Server.credits.for_month(november)).rows[0].figures.lost == quarters * 15
  }
}

test "that night, a failure is refused just if it overlaps another as they were typed" (seed: u64)
    with scenarios {
  set_time_limit(2m)
  play(() => {
    ThreeHomes { manager, pump } = in_new_york()
    var dice = random.new(seed)
    for _ in 0..10 {
      check_a_night(manager, pump, edit dice)
      for entry in manager.send(Server.logbook.list()).filter(it => it.stage != :withdrawn) {
        manager.send(Server.failures.withdraw(entry.id, Seen.of(entry.times), "Why"))
      }
    }
  })
}

test "a corrected time takes its other reading, and the saved one beside it doesn't"
    with scenarios {
  play(() => {
    ThreeHomes { manager, pump } = in_new_york()
    log(manager, pump, "01:40", "03:00")
    log(manager, pump, "00:30", "00:50")
    expect each_home_has(manager, november, "16.00")
    id = failures.FailureId { equipment_id: pump, position: 1 }
    set_repaired(manager, id, at("2026-11-01 01:10"))
    expect each_home_has(manager, november, "18.00")
    expect is_refused_with(overlap, () => set_repaired(manager, id, at("2026-11-01 01:45")))
    expect each_home_has(manager, november, "18.00")
  })
}
