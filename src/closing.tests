import tasks
import test_tabs { css }
import server/scenarios { TestClient, move_clock, wait }
import ./account { signed_in }
import ./failures { FailureId, Report }
import ./helpers {
  SmallTower, ThreeHomes, add_equipment, approval, at, busy_february, change_homes, close_month,
  credits_for, day, december, each_home_has, february, first_failure, is_refused_with, log_failure,
  log_november_failure, march, november, set_credit, set_time_zone, small_tower, superintendent,
  tenant, three_homes,
}
import ./logbook
import ./main { play }
import ./my_home

const closed_month = "a month that has been closed"

test "a manager closes a month, which its tenants see, and reopens it" with scenarios, test_tabs {
  play(() => {
    SmallTower { manager, backup, .. } = busy_february()
    home = tenant(manager, "ann", "1A", "01-01").open_tab("/home?month=2027-02")
    expect home.texts(css(".statement .badge")) == ["Not yet final"]
    tab = manager.open_tab("/credits?month=2027-02")
    tab.click("Close the month")
    expect tab.has_text(css("dialog"), "$186.00 in all")
    tab.click("Close it")
    wait(5s)
    expect home.texts(css(".statement .badge")) == ["Final"]
    expect is_refused_with(
      closed_month,
      () => log_failure(manager, backup, "02-10 09:00", "02-10 09:30"),
    )

    tab.click("Reopen")
    tab.click("Reopen it")
    log_failure(manager, backup, "02-10 09:00", "02-10 09:30")
    expect credits_for(manager, february)[0] == "7.50"
  })
}

test "nothing that the crew do changes a closed month, and the next goes on as usual"
    with scenarios {
  play(() => {
    SmallTower { manager, pump, boiler, .. } = busy_february()
    log_failure(manager, boiler, "02-28 23:00")
    final = credits_for(manager, february)
    manager.send(Server.closing.close(approval(manager, february)))

    times = manager.send(Server.logbook.story(pump, 0)).entry.times
    withdrawing = Server.failures.withdraw(first_failure(pump), Seen.of(times), "Why")
    expect is_refused_with(closed_month, () => manager.send(withdrawing))
    expect is_refused_with(closed_month, () => log_failure(manager, boiler, "02-28 22:00"))
    expect is_refused_with(closed_month, () => set_credit(manager, 60, :since(day("02-28"))))
    expect is_refused_with(
      closed_month,
      () => change_homes(manager, pump, [], :since(day("02-01"))),
    )
    expect is_refused_with(closed_month, () => set_time_zone(manager, "Asia/Tokyo"))

    set_credit(manager, 12, :always)
    _ = add_equipment(manager, "Spare boiler", :heat, ["1B"], :always)
    manager.send(Server.failures.repair(FailureId { equipment_id: boiler, position: 2 }, none, ""))
    expect credits_for(manager, february) == final
    expect credits_for(manager, march)[..3] == ["0.00", "0.00", "108.00"]
  })
}

test "a month isn't closed early, twice, or on figures that have changed" with scenarios {
  play(() => {
    SmallTower { manager, boiler, .. } = busy_february()
    expect manager.send(Server.closing.close(approval(manager, march))) fails e
      and e.message == "A month can't be closed until it's over."
    seen = approval(manager, february)
    log_failure(manager, boiler, "02-01 00:00", "02-01 01:00")
    expect manager.send(Server.closing.close(seen)) fails e and e.code == "changed_elsewhere"

    manager.send(Server.closing.close(approval(manager, february)))
    january = YearMonth { year: 2027, month: 1 }
    expect manager.send(Server.closing.close(approval(manager, each(january, february)))) fails e
      and e.message == "That month has already been closed."
    expect manager.send(Server.closing.reopen(january)) fails e and e.kind is :invalid
  })
}

test "a month that's closed as a late report comes in keeps the credits that were approved"
    with scenarios {
  play(() => {
    SmallTower { manager, boiler, .. } = busy_february()
    (sam, seen) = (superintendent("sam"), approval(manager, february))
    late = Report { failed_at: at("02-01 00:00"), repaired_at: at("02-01 01:00") }
    simulate(only: [], () => {
      are_saved = tasks.map_index(2, i => if i == 0 {
        manager.send(Server.closing.close(seen)) succeeds
      } else {
        sam.send(Server.failures.report(boiler, Seen.of(2), late)) succeeds
      })

      expect are_saved[0] != are_saved[1]
      expect credits_for(manager, february)[1] == if are_saved[0] { "25.50" } else { "31.50" }
    })
  })
}

test "a closed month's credits stay as they are if the server's clock is put back" with scenarios {
  play(() => {
    manager = busy_february().manager
    _ = tenant(manager, "ann", "1B", "01-01")
    manager.send(Server.closing.close(approval(manager, february)))
    sheet = manager.get("/credits.csv?month=2027-02").body
    move_clock(-24h * each(5, 25, 90))

    // Their sessions may have ended.
    expect signed_in("manager").get("/credits.csv?month=2027-02").body == sheet
    statement = (signed_in("ann").send(Server.my_home.current(none, february)) else never).statement
    expect statement.month == february and statement.figures.credit == 25.50
  })
}

fn is_closed(manager: TestClient, month: YearMonth) -> Bool {
  manager.send(Server.credits.for_month(month)).standing is :closed
}

test "a month that lost service is closed before a later one, and takes quiet ones with it"
    with scenarios {
  play(() => {
    ThreeHomes { manager, pump } = three_homes()
    set_credit(manager, each(6, 0))  // It's the time that counts, even if it earns nothing.
    log_november_failure(manager, pump)
    october = YearMonth { year: 2026, month: 10 }
    expect close_month(manager, december) fails e and e.message.contains("November 2026")
    expect not is_closed(manager, october)
    close_month(manager, november)
    expect is_closed(manager, october) and not is_closed(manager, december)
    close_month(manager, december)
    expect is_closed(manager, december)
  })
}

test "a late report for an earlier month stops a closing whose dialog is open"
    with scenarios, test_tabs {
  play(() => {
    ThreeHomes { manager, pump } = three_homes()
    tab = manager.open_tab("/credits?month=2026-12")
    tab.click("Close the month")
    log_failure(manager, pump, "2026-11-30 23:59", each("2026-12-01 00:00", "2026-12-01 02:00"))
    tab.click("Close it")
    expect not is_closed(manager, november)
    expect tab.screen().contains("November 2026 has time without service")
  })
}

test "the refusal names the earliest open month in which any home lost service" with scenarios {
  play(() => {
    SmallTower { manager, pump, backup, boiler } = small_tower()
    set_time_zone(manager, "America/New_York")
    for id in [pump, backup] { log_failure(manager, id, "01-05 08:00", "01-05 09:00") }
    log_failure(manager, boiler, "2026-11-30 22:00", "2026-11-30 23:00")  // It doesn't heat 1A.
    expect close_month(manager, february) fails e and e.message.starts_with("November 2026 has")
    close_month(manager, november)
    expect close_month(manager, february) fails e and e.message.starts_with("January 2027 has")
  })
}

test "from the start means from the end of the last closed month" with scenarios {
  play(() => {
    ThreeHomes { manager, pump } = three_homes()
    log_november_failure(manager, pump)
    close_month(manager, november)
    expect is_refused_with(closed_month, () => {
      change_homes(manager, pump, ["1A", "2A", "3A"], :since(day("2026-11-15")))
    })

    change_homes(manager, pump, ["1A", "2A"], :always)
    log_failure(manager, pump, "2026-12-01 00:00", "2026-12-01 02:00")
    expect each_home_has(manager, november, "24.00")
    expect credits_for(manager, december) == ["12.00", "12.00", "0.00"]
  })
}

test "a month that closed with no hourly credit earns one only if it's reopened and that's set again"
    with scenarios {
  play(() => {
    ThreeHomes { manager, pump } = three_homes(has_credit: false)
    log_november_failure(manager, pump)
    close_month(manager, november)
    set_credit(manager, 6, :always)
    expect each_home_has(manager, november, "0.00")
    manager.send(Server.closing.reopen(november))
    expect each_home_has(manager, november, "0.00")
    set_credit(manager, 6, :always)
    expect each_home_has(manager, november, "24.00")
  })
}
