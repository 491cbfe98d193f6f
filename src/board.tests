import test_tabs { BrowserTab, css }
import server/scenarios { TestClient, wait }
import ./helpers {
  BoosterTower, SmallTower, add_equipment, add_need, add_support, booster_tower, change_homes,
  change_need, credits_for, day, each_home_has, first_failure, january, log_failure, march,
  report_now, set_repaired, small_tower, superintendent, tenant, three_homes,
}
import ./logbook
import ./main { play }
import ./my_home

fn ranking(crew: TestClient) -> List<Text> {
  crew.send(Server.board.current()).jobs.map(job => "{job.piece.name}: {job.restores.size}")
}

test "a repair is ranked by the homes that it restores, not by those that it supplies"
    with scenarios {
  play(() => {
    SmallTower { manager, pump, backup, boiler } = small_tower()
    log_failure(manager, pump, "03-01 06:00")
    log_failure(manager, boiler, "03-01 07:00")
    expect ranking(manager) == ["Boiler: 5", "Main pump: 4"]
    log_failure(manager, backup, "03-01 08:00")
    expect ranking(manager) == ["Main pump: 6", "Boiler: 5", "Backup pump: 2"]
    manager.send(Server.failures.repair(first_failure(pump), none, ""))
    expect ranking(manager) == ["Boiler: 5", "Backup pump: 0"]
  })
}

test "in a tie, the repair that has waited longest comes first" with scenarios {
  play(() => {
    SmallTower { manager, pump, boiler, .. } = small_tower()
    change_homes(manager, boiler, ["1A", "1B", "2A", "2B"])
    log_failure(manager, pump, "03-01 07:00")
    log_failure(manager, boiler, "03-01 06:00")
    expect ranking(manager) == ["Boiler: 4", "Main pump: 4"]
  })
}

test "equipment that's down can only be retired once its homes have something else" with scenarios {
  play(() => {
    SmallTower { manager, pump, backup, .. } = small_tower()
    log_failure(manager, pump, "03-01 07:00")
    expect change_homes(manager, pump, []) fails e
      and e.message.starts_with("It's down, and 2A has")
    change_homes(manager, backup, ["1A", "1B", "2A", "2B", "3A", "3B"])
    change_homes(manager, pump, [])
    expect ranking(manager).is_empty()
  })
}

// ## Through the page

fn panes(tab: BrowserTab, look: Str) -> List<Text> { tab.texts(css(".floor .pane.{look}")) }

test "the board follows a failure from its report to its repair" with scenarios, test_tabs {
  play(() => {
    SmallTower { manager, boiler, .. } = small_tower()
    tab = superintendent("sam").open_tab("/")
    expect tab.is_visible("Everything is running")
    tab.click("Report Main pump")
    tab.type("When it failed", "2027-03-01T07:45")
    tab.type("What did you find?", "The seal has gone")
    tab.click("Report")
    expect tab.texts(css(".stats dd")) == ["4", "0", "2", "1 of 3"]
    expect tab.texts(css(".down-for b")) == ["1h 15m"] and tab.is_visible("The seal has gone")
    expect panes(tab, "water") == ["3A", "3B", "2A", "2B"] and panes(tab, "at-risk") == ["1A", "1B"]

    _ = report_now(manager, boiler)
    wait(10m)
    expect tab.texts(css(".stats dd")) == ["4", "5", "1", "2 of 3"]
    expect tab.texts(css(".best h2")) == ["Boiler"]
    expect tab.texts(css(".down-for b")) == ["10m", "1h 25m"]
    expect tab.texts(css(".effect")) == [
      "Repairing it restores heat to 5 homes on floors 1–3, though 4 would still have no water.",
      "Repairing it restores water to 4 homes on floors 2–3, though 4 would still have no heat.",
    ]
    expect panes(tab, "both").size == 4 and panes(tab, "heat") == ["1B"]
    tab.hover(css(".job.water .effect"))
    expect panes(tab, "dim") == ["1A", "1B"]

    tab.click("Mark Boiler repaired")
    tab.click("Log the repair")
    expect tab.texts(css(".best h2")) == ["Main pump"] and panes(tab, "heat").is_empty()
  })
}

test "a failure that a backup covers isn't called the one to fix first" with scenarios, test_tabs {
  play(() => {
    SmallTower { manager, backup, .. } = small_tower()
    _ = report_now(manager, backup)
    tab = manager.open_tab("/board")
    expect not tab.is_visible("Fix this first")
    expect tab.texts(css(".effect"))
      == ["No home is without water because of it. Other equipment is carrying its 2 homes."]
  })
}

test "two superintendents with the form open make one failure, whatever the network does"
    with scenarios, test_tabs {
  play(() => {
    _ = small_tower()
    (sam, sue) =
      (superintendent("sam").open_tab("/board"), superintendent("sue").open_tab("/board"))
    sam.click("Report Boiler")
    sue.click("Report a failure")
    sue.type("What has failed?", "Boiler")
    sue.type("When it failed", "2027-03-01T08:00")
    sam.set_network(each(:ok, :lost_reply(1), :repeat(5s)))
    sam.click("Report")
    wait(2m)
    expect sue.has_text(css("dialog"), "sam reported this as down since Mar 1, 9:00 AM.")
    sue.click("Report")
    expect sue.is_visible("Boiler was already down, so your report joined that failure.")
    expect sue.texts(css(".reporters")) == ["Since Mar 1, 8:00 AM. Reported by sam and sue."]
  })
}

test "a form that was open during the whole failure is stopped once" with scenarios, test_tabs {
  play(() => {
    SmallTower { manager, boiler, .. } = small_tower()
    tab = superintendent("sam").open_tab("/board")
    tab.click("Report Boiler")
    log_failure(manager, boiler, "03-01 08:00", "03-01 09:00")
    wait(5s)
    tab.click("Report")
    expect ranking(manager).is_empty() and tab.count(css(".form-error")) == 1
    tab.click("Report")
    expect ranking(manager) == ["Boiler: 5"]
  })
}

test "each card has its own count and its latest note, and each piece its state"
    with scenarios, test_tabs {
  play(() => {
    SmallTower { manager, pump, backup, boiler } = small_tower()
    tab = manager.open_tab("/board")
    _ = report_now(manager, boiler)
    wait(5s)
    expect tab.texts(css(".pieces small")) == ["Running", "Running", "Down"]

    for id in [pump, copy backup] { _ = report_now(manager, id) }
    for note in ["Looking at it", "It needs a seal"] {
      manager.send(Server.failures.add_note(first_failure(backup), note))
    }

    wait(5s)
    expect tab.texts(css(".effect"))[2]
      == "Repairing it restores water to 2 homes on floor 1, though 1 would still have no heat."
    expect tab.texts(css("blockquote")) == ["It needs a seal"]
  })
}

test "choosing other equipment keeps the time that was typed" with scenarios, test_tabs {
  play(() => {
    manager = small_tower().manager
    tab = manager.open_tab("/board")
    tab.click("Report Main pump")
    tab.type("When it failed", "2027-03-01T02:00")
    tab.type("What has failed?", "Boiler")
    tab.click("Report")
    expect credits_for(manager, march)[1] == "42.00"
  })
}

test "a form is stopped by a repair that came before its equipment was chosen"
    with scenarios, test_tabs {
  play(() => {
    SmallTower { manager, boiler, .. } = small_tower()
    log_failure(manager, boiler, "03-01 08:00")
    tab = superintendent("sam").open_tab("/board")
    tab.click("Report a failure")
    manager.send(Server.failures.repair(first_failure(boiler), none, ""))
    wait(5s)
    tab.type("What has failed?", "Boiler")
    tab.click("Report")
    expect ranking(manager).is_empty()
  })
}

test "a form is stopped by the second repair of a failure whose first didn't hold"
    with scenarios, test_tabs {
  play(() => {
    SmallTower { manager, boiler, .. } = small_tower()
    log_failure(manager, boiler, "03-01 06:00", "03-01 07:00")
    tab = superintendent("sam").open_tab("/board")
    tab.click("Report Boiler")
    tab.set_network(:offline)
    set_repaired(manager, first_failure(boiler), none)
    wait(10m)
    manager.send(Server.failures.repair(first_failure(boiler), none, ""))
    tab.set_network(:ok)
    tab.click("Report")
    expect ranking(manager).is_empty()
  })
}

test "a failure can be logged late, after its equipment has been retired"
    with scenarios, test_tabs {
  play(() => {
    SmallTower { manager, boiler, .. } = small_tower()
    _ = add_equipment(manager, "New boiler", :heat, ["1B", "2A", "2B", "3A", "3B"], :now)
    change_homes(manager, boiler, [])
    tab = superintendent("sam").open_tab("/board")
    tab.click("Report a failure")
    tab.click("Report")
    expect tab.count(css("dialog select[aria-invalid]")) == 1
    tab.type("What has failed?", "Boiler (retired)")
    tab.type("When it failed", "2027-03-01T01:00")
    tab.click("Report")
    wait(1h)
    expect credits_for(manager, march)[1] == "48.00"
    expect tab.texts(css(".pieces strong")) == ["Backup pump", "Main pump", "New boiler"]
    expect tab.texts(css(".stats dd")) == ["0", "0", "0", "0 of 3"]
  })
}

test "the keyboard shows which homes a repair would restore, as the mouse does"
    with scenarios, test_tabs {
  play(() => {
    SmallTower { manager, pump, .. } = small_tower()
    _ = report_now(manager, pump)
    tab = manager.open_tab("/board")
    tab.focus(each("Details of Main pump", "Mark Main pump repaired"))
    expect panes(tab, "dim") == ["1A", "1B"]
    tab.focus("Report Boiler")
    expect panes(tab, "dim").is_empty()
  })
}

// ## Equipment that needs other equipment

fn cards(tab: BrowserTab) -> List<Text> { tab.texts(css(".effect, .starts, .in-the-way")) }

fn with_standby() -> (BoosterTower, Text) {
  tower = booster_tower()
  (copy tower, add_equipment(tower.manager, "Standby", :water, ["1A"]))
}

// The panel needs a transformer, which has been down since yesterday.
fn with_dead_transformer() -> (BoosterTower, Text) {
  tower = booster_tower()
  transformer = add_support(tower.manager, "Transformer")
  add_need(tower.manager, tower.panel, [transformer])
  log_failure(tower.manager, transformer, "01-07 09:00")
  (tower, transformer)
}

test "a home is at risk if anything that it rests on is down, which its tenant isn't told"
    with scenarios, test_tabs {
  play(() => {
    (BoosterTower { manager, street, booster, .. }, standby) = with_standby()
    change_need(manager, booster, 0, [street, standby], :always)
    _ = report_now(manager, standby)
    tab = manager.open_tab("/board")
    expect tab.texts(css(".stats dd")) == ["0", "0", "3", "1 of 5"]
    expect panes(tab, "at-risk") == ["3A", "2A", "1A"]
    expect cards(tab)
      == ["No home is without water because of it. Other equipment is carrying its 3 homes."]
    expect not tab.screen().contains("No single repair")
    home = tenant(manager, "ann", "2A", "01-01").send(Server.my_home.current(none, none)) else never
    expect home.services.map(it => it.status) == [:on, :on]
  })
}

test "only what's down is offered for repair, and a stopped piece can be reported"
    with scenarios, test_tabs {
  play(() => {
    (BoosterTower { manager, booster, .. }, transformer) = with_dead_transformer()
    expect not manager.send(Server.logbook.story(transformer, 0)).is_before_listing
    expect ranking(manager) == ["Transformer: 3"]
    tab = manager.open_tab("/board")
    expect tab.texts(css(".pieces small")) == ["Stopped", "Running", "Stopped", "Stopped", "Down"]
    expect cards(tab) == [
      "Repairing it restores 3 homes on floors 1–3 (water to 2, heat to 3).",
      "It would set Booster, Boiler, and Panel running.",
    ]

    expect report_now(manager, booster) is :opened
    expect ranking(manager) == ["Transformer: 3", "Booster: 0"]
    wait(5s)
    expect cards(tab) == [
      "Repairing it restores heat to 3 homes on floors 1–3, though 2 would still have no water.",
      "It would set Boiler and Panel running.",
      "It isn't enough for 2 homes, since Booster is down too, and in the way.",
      "Repairing it alone restores no home.",
      "It isn't enough for 2 homes, since Transformer is down too, and in the way.",
    ]
  })
}

test "the board says when no single repair would restore a home" with scenarios, test_tabs {
  play(() => {
    BoosterTower { manager, street, booster, .. } = with_standby().0
    for id in [street, booster] { _ = report_now(manager, id) }
    tab = manager.open_tab("/board")
    expect panes(tab, "water") == ["3A", "2A"] and not tab.is_visible("Fix this first")
    expect tab.screen().contains("No single repair would restore a home.")
    expect cards(tab) == [
      "Repairing it alone restores no home.",
      "It isn't enough for 2 homes, since Street pump is down too, and in the way.",
      "Repairing it alone restores no home.",
      "It isn't enough for 2 homes, since Booster is down too, and in the way.",
    ]

    tab.click("Mark Street pump repaired")
    tab.click("Log the repair")
    expect tab.texts(css(".best h2")) == ["Booster"] and ranking(manager) == ["Booster: 2"]
    expect not tab.screen().contains("No single repair")
  })
}

test "a broken piece stays on the board until it has no homes and isn't needed" with scenarios {
  play(() => {
    BoosterTower { manager, street, booster, .. } = booster_tower()
    log_failure(manager, street, "2026-12-20 08:00")
    replaced = day("2026-12-25")
    new_pump = add_equipment(manager, "New pump", :water, ["1A"], :since(replaced))
    change_need(manager, booster, 0, [street, new_pump], :since(replaced))
    change_homes(manager, street, [], :since(replaced))
    expect ranking(manager) == ["Street pump: 0"]
    change_need(manager, booster, 0, [new_pump], :since(replaced))
    expect ranking(manager).is_empty()
  })
}

test "a piece isn't in the way if its need is met, or if it's only a way round" with scenarios {
  play(() => {
    (BoosterTower { manager, street, booster, panel, .. }, standby) = with_standby()
    generator = add_support(manager, "Generator")
    change_need(manager, booster, 0, [street, standby], :always)
    change_need(manager, booster, 1, [panel, generator], :always)
    spare = add_equipment(manager, "Spare booster", :water, ["2A"])
    for id in [street, standby, booster, generator, spare] { _ = report_now(manager, id) }
    jobs = manager.send(Server.board.current()).jobs
    expect jobs.map(it => "{it.piece.name}: {it.outlook.in_the_way.join(", ")}") == [
      "Spare booster: ",
      "Standby: Booster",
      "Street pump: Booster",
      "Booster: Standby, Street pump",
      "Generator: Booster, Standby, Street pump",
    ]
    expect jobs.all(it => it.outlook.carried == 0)
  })
}

test "a repair that gives some homes water and others heat says how many still lack one"
    with scenarios, test_tabs {
  play(() => {
    BoosterTower { manager, street, booster, panel, .. } = booster_tower()
    change_need(manager, booster, 0, [], :always)
    old_boiler = add_equipment(manager, "Old boiler", :heat, ["1A"])
    add_need(manager, old_boiler, [panel])
    change_homes(manager, old_boiler, [])
    for id in [panel, street] { _ = report_now(manager, id) }
    expect cards(manager.open_tab("/board"))[..2] == [
      "Repairing it restores 3 homes on floors 1–3 (water to 2, heat to 3), though 1 would still lack one of the two.",
      "It would set Booster and Boiler running.",
    ]
  })
}

test "a tenant is told of a stopped supplier, and the board has only their home at risk"
    with scenarios, test_tabs {
  play(() => {
    manager = three_homes().manager
    (spare, panel) =
      (add_equipment(manager, "Spare pump", :water, ["1A"]), add_support(manager, "Panel"))
    add_need(manager, spare, [panel])
    ann = tenant(manager, "ann", "1A", "2026-10-01")
    log_failure(manager, panel, "01-08 01:00")
    home = ann.open_tab("/home")
    expect home.is_visible("Water is on")
    expect home.is_visible("Some of its equipment is down, and the rest is supplying you.")
    expect panes(manager.open_tab("/board"), "at-risk") == ["1A"]
    expect each_home_has(manager, january, "0.00")
  })
}
