import calls { Seen }
import test_tabs { css }
import time { Date }
import server/scenarios { kill, start, wait }
import ./failures
import ./helpers {
  Scene, add_equipment, busy_february, change_homes, credits_for, february, first_failure,
  log_failure, march, set_credit, set_time_zone, small_tower,
}
import ./logbook
import ./main { play }

test "a month's table has each home's real time without service" with scenarios, test_tabs {
  play(() => {
    tab = busy_february().manager.open_tab("/credits")
    expect tab.texts(css(".stats dd")) == ["$0.00", "0 of 6", "0m"]
      and tab.is_disabled("Later month")
    tab.click("Earlier month")
    expect tab.is_visible("February 2027")
    expect tab.texts(css(".stats dd")) == ["$186.00", "6 of 6", "6h 30m"]
    expect tab.texts(css("tbody tr:first-child > *"))
      == ["2A", "", "4h", "3h 30m", "6h 30m", "$39.00"]
    expect tab.texts(css("tbody tr:nth-child(5) > *"))
      == ["1B", "", "45m", "3h 30m", "4h 15m", "$25.50"]
    expect tab.texts(css("tbody tr:last-child > *")) == ["1A", "", "45m", "–", "45m", "$4.50"]
  })
}

test "a failure that's still open counts up to now, and on through a restart" with scenarios {
  play(() => {
    Scene { manager, boiler, .. } = small_tower()
    log_failure(manager, boiler, "03-01 08:00")
    expect credits_for(manager, march) == ["0.00", "6.00", "6.00", "6.00", "6.00", "6.00"]
    kill()
    wait(30m)
    start([])
    expect credits_for(manager, march)[1] == "9.00"
    expect credits_for(manager, YearMonth { year: each(0, 2028, 9999), month: 12 })[1] == "0.00"
  })
}

test "a month ends at the tower's own midnight" with scenarios {
  play(() => {
    Scene { manager, boiler, .. } = small_tower()
    set_time_zone(manager, "America/New_York")
    log_failure(manager, boiler, "02-28 22:00", "03-01 01:00")
    expect credits_for(manager, february)[1] == "12.00" and credits_for(manager, march)[1] == "6.00"
  })
}

test "a new rate or a new backup leaves what has been earned alone" with scenarios {
  play(() => {
    Scene { manager, boiler, .. } = small_tower()
    log_failure(manager, boiler, "03-01 08:00")
    set_credit(manager, 12, :now)
    _ = add_equipment(manager, "Spare boiler", :heat, ["1B"], :now)
    wait(30m)
    expect credits_for(manager, march)[1..3] == ["6.00", "12.00"]
  })
}

test "a change that's dated back and a withdrawal are both followed" with scenarios {
  play(() => {
    Scene { manager, pump, boiler, .. } = busy_february()
    change_homes(manager, boiler, ["1A"], :since(Date { year: 2027, month: 2, day: 11 }))
    expect credits_for(manager, february)[..3] == ["7.50", "22.50", "36.00"]
    times = manager.send(Server.logbook.story(pump, 0)).entry.times
    manager.send(Server.failures.withdraw(first_failure(pump), Seen.of(times), "Wrong pump"))
    expect credits_for(manager, february)[..3] == ["3.00", "18.00", "18.00"]
  })
}
