import tasks
import test_tabs { BrowserTab, css }
import server/scenarios { TestClient, wait }
import ./board
import ./failures
import ./helpers {
  ThreeHomes, at, close_month, credits_for, december, each_home_has, first_failure, january,
  log_failure, superintendent, three_homes,
}
import ./logbook
import ./main { play }

data Crew { manager: TestClient, pump: Text, al: TestClient, bea: TestClient, cy: TestClient }

// It's 9:00 on January 8, and one pump supplies three homes at $6 an hour.
fn crew() -> Crew {
  ThreeHomes { manager, pump } = three_homes()
  (al, bea, cy) = (superintendent("Al"), superintendent("Bea"), superintendent("Cy"))
  Crew { manager, pump, al, bea, cy }
}

test "a repair that's logged late doesn't cancel a later report" with scenarios, test_tabs {
  play(() => {
    Crew { manager, pump, al, bea, .. } = crew()
    log_failure(al, pump, "01-08 01:00")
    tab = al.open_tab("/board")
    tab.click("Mark Main pump repaired")
    tab.type("When it was repaired", "2027-01-08T02:00")
    log_failure(bea, pump, "01-08 05:00")
    tab.click("Log the repair")
    expect manager.send(Server.logbook.list()).map(it => it.stage) == [:down]
    expect each_home_has(manager, january, "48.00")
    expect tab.texts(css("dialog li")) == ["Bea reported it down since Jan 8, 5:00 AM."]
  })
}

// Each failure, as in "01:00 repaired".
fn failures_of(manager: TestClient) -> List<Text> {
  manager.send(Server.logbook.list())
    .map(it => "{it.times.failed_at.time.text()[..5]} {it.stage.name}")
}

// Opens the first failure's screen, and gives it a repair at 2:00.
fn repair_at_two(who: TestClient, pump: Str, is_by_correction: Bool = false) -> BrowserTab {
  tab = who.open_tab("/log/{pump}/0")
  tab.click(if is_by_correction { "Correct the times" } else { "Mark repaired" })
  tab.type("When it was repaired", "2027-01-08T02:00")
  if is_by_correction { tab.type("Reason", "I forgot") }
  tab.click(if is_by_correction { "Save" } else { "Log the repair" })
  tab
}

test "a later report is kept or dropped, whoever was first and whichever form was used"
    with scenarios, test_tabs {
  (is_bea_first, is_by_correction, is_kept) =
    (each(false, true), each(false, true), each(false, true))
  play(() => {
    Crew { manager, pump, al, bea, .. } = crew()
    if is_bea_first { log_failure(bea, pump, "01-08 05:00") }
    log_failure(al, pump, "01-08 01:00")
    if not is_bea_first { log_failure(bea, pump, "01-08 05:00") }
    tab = repair_at_two(al, pump, is_by_correction: is_by_correction)
    expect tab.texts(css("dialog li")) == ["Bea reported it down since Jan 8, 5:00 AM."]
    expect failures_of(manager) == ["01:00 down"] and each_home_has(manager, january, "48.00")

    tab.click(if is_kept { "Keep it" } else { "Drop it" })
    expect tab.count(css("dialog")) == 0
    expect tab.texts(css(".stats dd")) == ["Jan 8, 1:00 AM", "Jan 8, 2:00 AM", "1h"]
    verb = if is_kept { "kept" } else { "dropped" }
    expect tab.is_visible("Al {verb} Bea's report that it was down since Jan 8, 5:00 AM.")
    tab.click("Right now")
    if is_kept {
      expect failures_of(manager) == ["01:00 repaired", "05:00 down"]
      expect each_home_has(manager, january, "30.00") and tab.is_visible("Mark Main pump repaired")
      expect tab.is_visible("Since Jan 8, 5:00 AM. Reported by Bea.")
    } else {
      expect failures_of(manager) == ["01:00 repaired"]
      expect each_home_has(manager, january, "6.00") and tab.is_visible("Everything is running")
    }
  })
}

test "a report that joins before the answer is asked about too" with scenarios, test_tabs {
  is_by_correction = each(false, true)
  play(() => {
    Crew { manager, pump, al, bea, cy } = crew()
    log_failure(al, pump, "01-08 01:00")
    log_failure(bea, pump, "01-08 05:00")
    log_failure(cy, pump, "01-08 01:30")
    tab = repair_at_two(al, pump, is_by_correction: is_by_correction)
    expect tab.texts(css("dialog li")) == ["Bea reported it down since Jan 8, 5:00 AM."]
    log_failure(cy, pump, "01-08 04:00")
    wait(5s)
    tab.click(each("Keep it", "Drop it"))
    expect failures_of(manager) == ["01:00 down"]
    expect tab.texts(css("dialog li"))
      == ["Cy reported it down since Jan 8, 4:00 AM.", "Bea reported it down since Jan 8, 5:00 AM."]

    wait(5s)
    tab.click("Keep them")
    expect failures_of(manager) == ["01:00 repaired", "04:00 down"]
    expect each_home_has(manager, january, "36.00")

    // They're still Cy's and Bea's reports, so another late repair asks again.
    tab.visit("/log/{pump}/1")
    expect tab.texts(css(".story li p")) == [
      "Al opened this on ending another failure, since it was still reported down.",
      "Al kept Cy's report that it was down since Jan 8, 4:00 AM.",
      "Al kept Bea's report that it was down since Jan 8, 5:00 AM.",
    ]

    tab.click("Mark repaired")
    tab.type("When it was repaired", "2027-01-08T04:30")
    tab.click("Log the repair")
    expect tab.texts(css("dialog li")) == ["Bea reported it down since Jan 8, 5:00 AM."]
  })
}

test "a repair at the last report's start doesn't ask, even after another time did"
    with scenarios, test_tabs {
  is_by_correction = each(false, true)
  play(() => {
    Crew { manager, pump, al, bea, .. } = crew()
    log_failure(al, pump, "01-08 01:00")
    log_failure(bea, pump, "01-08 05:00")
    tab = repair_at_two(al, pump, is_by_correction: is_by_correction)
    tab.type("When it was repaired", "2027-01-08T05:00")
    tab.click(if is_by_correction { "Save" } else { "Log the repair" })
    expect failures_of(manager) == ["01:00 repaired"] and each_home_has(manager, january, "24.00")
  })
}

test "a failure with one report never asks" with scenarios, test_tabs {
  play(() => {
    Crew { manager, pump, al, .. } = crew()
    log_failure(al, pump, "01-08 05:00")
    tab = al.open_tab("/log/{pump}/0")
    tab.click("Correct the times")
    tab.type("When it failed", "2027-01-08T01:00")
    tab.type("When it was repaired", "2027-01-08T02:00")
    tab.type("Reason", "It was earlier")
    tab.click("Save")
    expect failures_of(manager) == ["01:00 repaired"] and each_home_has(manager, january, "6.00")
  })
}

test "a report that crosses with an answer isn't dropped with the others" with scenarios {
  play(() => {
    Crew { manager, pump, al, bea, cy } = crew()
    log_failure(al, pump, "01-08 01:00")
    log_failure(bea, pump, "01-08 05:00")
    (id, two) = (first_failure(pump), at("01-08 02:00"))
    seen = al.send(Server.failures.reports_in_question(id, :repair(two)))
    simulate(only: [], () => {
      are_saved = tasks.map_index(2, i => if i == 0 {
        al.send(Server.failures.repair(id, two, "", Answer { choice: :drop, shown: seen })) succeeds
      } else {
        log_failure(cy, pump, "01-08 04:00") succeeds
      })

      expect are_saved.has(true)
      expect manager.send(Server.board.current()).jobs.any(it => it.reporters.has("Cy"))
        == are_saved[1]
    })
  })
}

test "an answer whose reply is lost opens one failure" with scenarios, test_tabs {
  play(() => {
    Crew { manager, pump, al, bea, .. } = crew()
    log_failure(al, pump, "01-08 01:00")
    log_failure(bea, pump, "01-08 05:00")
    tab = repair_at_two(al, pump)
    tab.set_network(:lost_reply(1))
    tab.click("Keep it")
    wait(10s)
    expect failures_of(manager) == ["01:00 repaired", "05:00 down"]
      and tab.count(css("dialog")) == 0
  })
}

test "a kept report brings its note to the board" with scenarios, test_tabs {
  play(() => {
    Crew { manager, pump, al, bea, .. } = crew()
    log_failure(al, pump, "01-08 01:00")
    entered = failures.Report { failed_at: at("01-08 05:00"), note: "It's leaking" }
    _ = bea.send(Server.failures.report(pump, calls.Seen.of(0), entered))
    repair_at_two(al, pump).click("Keep it")
    expect manager.send(Server.board.current()).jobs.map(it => it.latest_note) == ["It's leaking"]
  })
}

fn open_withdrawal(who: TestClient, pump: Str, position: Int = 0) -> BrowserTab {
  tab = who.open_tab("/log/{pump}/{position}")
  tab.click("It was a false alarm")
  tab.type("Reason", "Wrong pump")
  tab
}

test "a false alarm doesn't take someone else's report with it" with scenarios, test_tabs {
  is_kept = each(false, true)
  play(() => {
    Crew { manager, pump, al, bea, .. } = crew()
    log_failure(al, pump, "01-08 01:00")
    tab = open_withdrawal(al, pump)
    log_failure(bea, pump, "01-08 05:00")
    tab.click("Withdraw")
    expect failures_of(manager) == ["01:00 down"]
    expect tab.texts(css("dialog li")) == ["Bea reported it down since Jan 8, 5:00 AM."]

    if is_kept {
      tab.click("Keep it")
      expect failures_of(manager) == ["01:00 withdrawn", "05:00 down"]
      expect each_home_has(manager, january, "24.00")
    } else {
      tab.click("Drop it")
      expect failures_of(manager) == ["01:00 withdrawn"] and each_home_has(manager, january, "0.00")
      expect tab.is_visible("Al dropped Bea's report that it was down since Jan 8, 5:00 AM.")
    }
  })
}

test "whoever withdraws is asked only about other people's reports" with scenarios, test_tabs {
  play(() => {
    Crew { manager, pump, al, bea, cy } = crew()
    log_failure(al, pump, "01-08 01:00")
    log_failure(bea, pump, "01-08 05:00")
    tab = open_withdrawal(bea, pump)
    tab.click("Withdraw")
    expect tab.texts(css("dialog li")) == ["Al reported it down since Jan 8, 1:00 AM."]
    tab.click("Keep it")
    expect failures_of(manager) == ["01:00 withdrawn", "01:00 down"]
    expect each_home_has(manager, january, "48.00")

    // Bea kept the report, but it's still Al's.
    log_failure(cy, pump, "01-08 06:00")
    again = open_withdrawal(bea, pump, position: 1)
    again.click("Withdraw")
    expect again.texts(css("dialog li"))
      == ["Al reported it down since Jan 8, 1:00 AM.", "Cy reported it down since Jan 8, 6:00 AM."]
  })
}

test "an answer saves nothing if the failure has been repaired since" with scenarios, test_tabs {
  play(() => {
    Crew { manager, pump, al, bea, .. } = crew()
    log_failure(al, pump, "01-08 01:00")
    log_failure(bea, pump, "01-08 05:00")
    tab = open_withdrawal(al, pump)
    tab.click("Withdraw")
    expect tab.is_focused(css(".question"))
    id = first_failure(pump)
    seen = al.send(Server.failures.reports_in_question(id, :withdrawal))
    bea.send(Server.failures.repair(id, at("01-08 07:00"), ""))
    wait(5s)
    tab.click("Keep it")
    expect tab.count(css("dialog .form-error")) == 1 and not tab.is_visible("Keep it")

    times = calls.Seen.of(al.send(Server.logbook.story(pump, 0)).entry.times)
    expect al.send(Server.failures.withdraw(id, times, "Why", Answer {
      choice: :keep,
      shown: seen,
    })) fails e and e.message.contains("no report to keep or drop")

    expect failures_of(manager) == ["01:00 repaired"]
  })
}

test "withdrawing a lone report, or only one's own, doesn't ask" with scenarios, test_tabs {
  is_own = each(false, true)
  play(() => {
    Crew { manager, pump, al, bea, .. } = crew()
    log_failure(al, pump, "01-08 01:00")
    if is_own { log_failure(al, pump, "01-08 05:00") }
    open_withdrawal(if is_own { al } else { bea }, pump).click("Withdraw")
    expect failures_of(manager) == ["01:00 withdrawn"] and each_home_has(manager, january, "0.00")
  })
}

test "an answer is saved just if it leaves a closed month as it was" with scenarios, test_tabs {
  (beas_start, button) = (each("08:00", "09:00"), each("Keep it", "Drop it"))
  play(() => {
    Crew { manager, pump, al, bea, .. } = crew()
    log_failure(al, pump, "2026-12-31 08:00")
    log_failure(bea, pump, "2026-12-31 {beas_start}")
    log_failure(al, pump, "2026-12-10 08:00", "2026-12-10 09:00")
    close_month(manager, december)
    tab = open_withdrawal(al, pump)
    tab.click("Withdraw")
    tab.click(button)
    expect tab.is_visible("Withdrawn") == (beas_start == "08:00" and button == "Keep it")
    expect credits_for(manager, december) == ["102.00", "102.00", "102.00"]
  })
}

test "a repair asks about its author's own later report too" with scenarios, test_tabs {
  play(() => {
    Crew { manager, pump, al, .. } = crew()
    log_failure(al, pump, "01-08 01:00")
    log_failure(al, pump, "01-08 05:00")
    tab = repair_at_two(al, pump)
    expect tab.texts(css("dialog li")) == ["Al reported it down since Jan 8, 5:00 AM."]
    tab.click("Keep it")
    expect failures_of(manager) == ["01:00 repaired", "05:00 down"]
    expect each_home_has(manager, january, "30.00")
  })
}

test "moving a logged repair earlier doesn't ask, but clearing it and logging it again does"
    with scenarios, test_tabs {
  play(() => {
    Crew { manager, pump, al, bea, .. } = crew()
    log_failure(al, pump, "01-08 01:00")
    log_failure(bea, pump, "01-08 05:00")
    al.send(Server.failures.repair(first_failure(pump), at("01-08 08:00"), ""))
    expect each_home_has(manager, january, "42.00")

    tab = repair_at_two(al, pump, is_by_correction: true)
    expect tab.count(css("dialog")) == 0 and each_home_has(manager, january, "6.00")

    tab.click("Correct the times")
    tab.type("When it was repaired", "")
    tab.type("Reason", "It's still down")
    tab.click("Save")
    tab.click("Right now")
    expect tab.is_visible("Since Jan 8, 1:00 AM. Reported by Al and Bea.")
    expect each_home_has(manager, january, "48.00")

    again = repair_at_two(al, pump)
    expect again.texts(css("dialog li")) == ["Bea reported it down since Jan 8, 5:00 AM."]
    again.click("Keep it")
    expect each_home_has(manager, january, "30.00")
  })
}

test "a question goes if its time is changed, or its answer is refused for another reason"
    with scenarios, test_tabs {
  is_by_correction = each(false, true)
  play(() => {
    Crew { pump, al, bea, .. } = crew()
    log_failure(al, pump, "01-08 01:00")
    log_failure(bea, pump, "01-08 05:00")
    tab = repair_at_two(al, pump, is_by_correction: is_by_correction)
    tab.type("When it was repaired", "2027-01-08T03:00")
    expect not tab.is_visible("Keep it")
    tab.click(if is_by_correction { "Save" } else { "Log the repair" })
    expect tab.is_visible("Keep it")

    // The question stays on the screen while its answer is on the way.
    tab.set_network(:late_request(5s))
    tab.click("Keep it")
    expect tab.is_visible("Keep it")
    bea.send(Server.failures.repair(first_failure(pump), none, ""))
    wait(20s)
    expect tab.count(css("dialog")) == 1 and not tab.is_visible("Keep it")
  })
}
