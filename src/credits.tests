import calls { Seen }
import test_tabs { css }
import time { Date }
import server/scenarios { TestClient, kill, start, wait }
import ./apartments
import ./failures
import ./helpers {
  SmallTower, ThreeHomes, add_equipment, busy_february, change_homes, close_month, credits_for, day,
  december, february, first_failure, home_ids, log_failure, log_november_failure, march, november,
  set_credit, set_time_zone, small_tower, superintendent, three_homes,
}
import ./logbook
import ./main { play }

test "a month's table has each home's real time without service" with scenarios, test_tabs {
  play(() => {
    tab = busy_february().manager.open_tab("/credits")
    expect tab.texts(css(".stats dd")) == ["$0.00", "0 of 6", "0m"]
      and tab.is_disabled("Later month")
    tab.click("Earlier month")
    expect tab.is_visible("February 2027")
    expect tab.texts(css(".stats dd")) == ["$186.00", "6 of 6", "6h 30m"]
    expect tab.texts(css("tbody tr:first-child > *"))
      == ["2A", "", "4h", "3h 30m", "6h 30m", "$39.00"]
    expect tab.texts(css("tbody tr:nth-child(5) > *"))
      == ["1B", "", "45m", "3h 30m", "4h 15m", "$25.50"]
    expect tab.texts(css("tbody tr:last-child > *")) == ["1A", "", "45m", "–", "45m", "$4.50"]
  })
}

test "a failure that's still open counts up to now, and on through a restart" with scenarios {
  play(() => {
    SmallTower { manager, boiler, .. } = small_tower()
    log_failure(manager, boiler, "03-01 08:00")
    expect credits_for(manager, march) == ["0.00", "6.00", "6.00", "6.00", "6.00", "6.00"]
    kill()
    wait(30m)
    start([])
    expect credits_for(manager, march)[1] == "9.00"
    expect credits_for(manager, YearMonth { year: each(0, 2028, 9999), month: 12 })[1] == "0.00"
  })
}

test "a month ends at the tower's own midnight" with scenarios {
  play(() => {
    SmallTower { manager, boiler, .. } = small_tower()
    set_time_zone(manager, "America/New_York")
    log_failure(manager, boiler, "02-28 22:00", "03-01 01:00")
    expect credits_for(manager, february)[1] == "12.00" and credits_for(manager, march)[1] == "6.00"
  })
}

test "a new rate or a new backup leaves what has been earned alone" with scenarios {
  play(() => {
    SmallTower { manager, boiler, .. } = small_tower()
    log_failure(manager, boiler, "03-01 08:00")
    set_credit(manager, 12, :now)
    _ = add_equipment(manager, "Spare boiler", :heat, ["1B"], :now)
    wait(30m)
    expect credits_for(manager, march)[1..3] == ["6.00", "12.00"]
  })
}

test "a change that's dated back and a withdrawal are both followed" with scenarios {
  play(() => {
    SmallTower { manager, pump, boiler, .. } = busy_february()
    change_homes(manager, boiler, ["1A"], :since(Date { year: 2027, month: 2, day: 11 }))
    expect credits_for(manager, february)[..3] == ["7.50", "22.50", "36.00"]
    times = manager.send(Server.logbook.story(pump, 0)).entry.times
    manager.send(Server.failures.withdraw(first_failure(pump), Seen.of(times), "Wrong pump"))
    expect credits_for(manager, february)[..3] == ["3.00", "18.00", "18.00"]
  })
}

fn warnings_at(client: TestClient, address: Str) -> List<Text> {
  client.open_tab(address).texts(css(".alert.warning"))
}

test "a failure from before its equipment was listed is warned of until that's dated back"
    with scenarios, test_tabs {
  play(() => {
    ThreeHomes { manager, pump } = three_homes(listed: :since(day("2026-11-10")))
    log_failure(manager, pump, "2026-11-09 20:00", "2026-11-10 02:00")
    expect credits_for(manager, november) == ["12.00", "12.00", "12.00"]
    warning: Text =
      "Main pump was down before it was listed as supplying any home or meeting any need. "
        + "That time earns nothing until a manager dates the equipment back."
    expect warnings_at(superintendent("sam"), "/log/{pump}/0") == [warning]
    expect warnings_at(manager, "/credits?month=2026-11") == [warning]
    expect warnings_at(manager, "/credits?month=2026-12").is_empty()

    change_homes(manager, pump, ["1A", "2A", "3A"], :always)
    expect credits_for(manager, november) == ["36.00", "36.00", "36.00"]
    expect warnings_at(manager, "/log/{pump}/0").is_empty()
    expect warnings_at(manager, "/credits?month=2026-11").is_empty()
  })
}

fn listed_late(manager: TestClient, month: YearMonth) -> List<Text> {
  manager.send(Server.credits.for_month(month)).listed_late
}

test "each open month with unlisted time has the warning, which doesn't stop a closing"
    with scenarios {
  play(() => {
    ThreeHomes { manager, pump } = three_homes(listed: :since(day("01-01")))
    log_failure(manager, pump, "2026-11-30 23:59", "01-01 02:00")
    months = [november, december, YearMonth { year: 2027, month: 1 }]
    expect months.map(month => listed_late(manager, month).size) == [1, 1, 0]
    close_month(manager, november)
    expect months.map(month => listed_late(manager, month).size) == [0, 1, 0]
    expect manager.send(Server.logbook.story(pump, 0)).is_before_listing
  })
}

test "there's no warning for a false alarm, from the first minute listed, or after retirement"
    with scenarios {
  play(() => {
    ThreeHomes { manager, pump } = three_homes(listed: :since(day("2026-11-11")))
    change_homes(manager, pump, [], :since(day("2026-11-20")))
    log_november_failure(manager, pump)
    times = manager.send(Server.logbook.story(pump, 0)).entry.times
    manager.send(Server.failures.withdraw(first_failure(pump), Seen.of(times), "Wrong pump"))
    log_failure(manager, pump, "2026-11-11 00:00", "2026-11-11 01:00")
    log_failure(manager, pump, "2026-11-21 00:00", "2026-11-21 01:00")
    expect listed_late(manager, november).is_empty()
    expect not manager.send(Server.logbook.story(pump, each(0..3))).is_before_listing
  })
}

test "a home that was unticked from the start, or removed, was never supplied" with scenarios {
  play(() => {
    manager = three_homes().manager
    boiler = add_equipment(manager, "Boiler", :heat, ["3A"])
    if each(true, false) {
      change_homes(manager, boiler, [], :always)
    } else {
      seen = Seen.of(apartments.Details { label: "3A", floor: 3 })
      manager.send(Server.apartments.remove(home_ids(manager, ["3A"])[0], seen))
    }

    log_november_failure(manager, boiler)
    expect listed_late(manager, november) == ["Boiler"]
  })
}
