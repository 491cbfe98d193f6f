// In New York on November 1, the clocks show 1:00 to 1:59 twice.
import server/scenarios { TestClient }
import ./helpers { credits_for, log_failure, november, set_time_zone, three_homes }
import ./main { play }

fn in_new_york() -> (TestClient, Text) {
  (manager, pump) = three_homes()
  set_time_zone(manager, "America/New_York")
  (manager, pump)
}

// The times are on that night.
fn log(crew: TestClient, pump: Str, failed: Str, repaired: Str? = none) {
  end = repaired.map(time => Text("2026-11-01 {time}"))
  log_failure(crew, pump, "2026-11-01 {failed}", end.map(text => text[..]))
}

fn each_home_has(manager: TestClient, credit: Str) -> Bool {
  credits_for(manager, november) == [credit, credit, credit]
}

test "two breakdowns on the night that the clocks go back are logged in either order"
    with scenarios {
  is_in_order = each(true, false)
  play(() => {
    (manager, pump) = in_new_york()
    if is_in_order {
      log(manager, pump, "00:30", "01:10")
    } else {
      log(manager, pump, "01:40", "03:00")
    }

    expect each_home_has(manager, if is_in_order { "10.00" } else { "14.00" })
    if is_in_order {
      log(manager, pump, "01:40", "03:00")
    } else {
      log(manager, pump, "00:30", "01:10")
    }

    expect each_home_has(manager, "18.00")
  })
}
