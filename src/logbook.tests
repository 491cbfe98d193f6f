import calls { Edit, Seen }
import test_tabs { css }
import server/scenarios { wait }
import ./account { signed_in }
import ./helpers {
  SmallTower, at, first_failure, log_failure, report_now, set_time_zone, small_tower,
  superintendent,
}
import ./main { play }

test "the log lists each failure, newest first" with scenarios, test_tabs {
  play(() => {
    SmallTower { manager, pump, boiler, .. } = small_tower()
    tab = manager.open_tab("/log")
    expect tab.is_visible("Nothing has failed yet.")
    log_failure(manager, pump, "02-10 22:00", "02-12 00:30")
    log_failure(manager, boiler, "03-01 08:15")
    wait(5s)
    expect tab.texts(css("tbody tr > *")) == [
      "Boiler", "Down", "Mar 1, 2027, 8:15 AM", "–", "45m",
      "Main pump", "Repaired", "Feb 10, 2027, 10:00 PM", "Feb 12, 2027, 12:30 AM", "26h 30m",
    ]
  })
}

test "a superintendent corrects a failure, adds a note and withdraws it" with scenarios, test_tabs {
  play(() => {
    SmallTower { manager, pump, .. } = small_tower()
    log_failure(manager, pump, "03-01 06:00", "03-01 07:00")
    tab = superintendent("sam").open_tab("/log")
    tab.click("Main pump")
    tab.click("Correct the times")
    tab.type("When it was repaired", "2027-03-01T05:00")
    tab.type("Reason", "It didn't hold")
    tab.click("Save")
    expect tab.is_visible("That's before it failed, on Mar 1 at 6:00 AM.")
    tab.type("When it was repaired", "")
    tab.click("Save")
    expect tab.texts(css(".stats dd")) == ["Mar 1, 6:00 AM", "Not yet", "3h"]

    tab.type("A note for the crew", "Checking the gauge")
    tab.click("Add note")
    tab.click("It was a false alarm")
    tab.type("Reason", "The gauge was wrong")
    tab.click("Withdraw")
    expect tab.is_visible("Withdrawn") and not tab.is_visible("Correct the times")
    expect tab.texts(css(".story li p")) == [
      "Manager reported it down from Mar 1, 6:00 AM to Mar 1, 7:00 AM.",
      "sam corrected it to down since Mar 1, 6:00 AM.",
      "It didn't hold",
      "sam added a note.",
      "Checking the gauge",
      "sam withdrew it as a false alarm.",
      "The gauge was wrong",
    ]
    expect manager.send(Server.failures.repair(first_failure(pump), none, "")) fails e
      and e.message == "That failure has been withdrawn as a false alarm."
  })
}

test "a correction or a withdrawal doesn't undo a repair that its author hasn't seen"
    with scenarios {
  play(() => {
    SmallTower { manager, pump, .. } = small_tower()
    log_failure(manager, pump, "03-01 06:00")
    (id, seen) = (first_failure(pump), manager.send(Server.logbook.story(pump, 0)).entry.times)
    manager.send(Server.failures.repair(id, none, ""))
    late = Edit.of(seen, Times { ..seen, failed_at: at("03-01 05:00") })
    expect manager.send(Server.failures.correct(id, late, "Why")) fails e
      and e.code == "changed_elsewhere"
    expect manager.send(Server.failures.withdraw(id, Seen.of(seen), "Why")) fails e
      and e.code == "changed_elsewhere"
    expect manager.send(Server.logbook.story(pump, each(-1, 1))) fails e and e.kind is :not_found
  })
}

test "a repair can be logged from the failure's own screen" with scenarios, test_tabs {
  play(() => {
    SmallTower { manager, pump, .. } = small_tower()
    log_failure(manager, pump, "03-01 06:00")
    tab = manager.open_tab("/board")
    tab.click("Details of Main pump")
    tab.click("Mark repaired")
    tab.type("When it was repaired", "2027-03-01T08:20")
    tab.click("Log the repair")
    expect tab.texts(css(".stats dd")) == ["Mar 1, 6:00 AM", "Mar 1, 8:20 AM", "2h 20m"]
  })
}

// Sydney's clocks go back from 3:00 to 2:00 at 16:00 UTC on April 3.
test "correcting a repair doesn't move a start that's in the repeated hour" with scenarios {
  play(() => {
    tower = small_tower()
    set_time_zone(tower.manager, "Australia/Sydney")
    wait(24h * 33 + 7h + 10m)
    manager = signed_in("manager")
    _ = report_now(manager, tower.pump)
    wait(2h)

    seen = Times { failed_at: at("04-04 02:10"), repaired_at: none }
    change = Edit.of(seen, Times { ..seen, repaired_at: at("04-04 02:40") })
    _ = manager.send(Server.failures.correct(first_failure(tower.pump), change, "It was reset"))
    expect manager.send(Server.logbook.story(tower.pump, 0)).entry.minutes == 30
  })
}
