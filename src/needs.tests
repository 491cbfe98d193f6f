import tasks
import test_tabs { css }
import server/scenarios { TestClient, wait }
import ./board
import ./closing
import ./credits
import ./equipment
import ./helpers {
  BoosterTower, add_equipment, add_need, add_support, booster_tower, change_homes, change_need,
  close_month, credits_for, day, december, log_failure, log_november_failure, november, report_now,
  superintendent, tenant,
}
import ./logbook
import ./main { play }
import ./my_home
import ./people { invited }

fn ticked(manager: TestClient, id: Str) -> List<List<Text>> {
  manager.send(Server.needs.of_piece(id)).map(need => need.details.pieces)
}

test "a manager saves one need at a time, and removes it by unticking every piece" with scenarios {
  play(() => {
    BoosterTower { manager, street, booster, panel, .. } = booster_tower()
    generator = add_support(manager, "Generator")
    change_need(manager, booster, 1, [generator, panel], :now)
    expect ticked(manager, booster) == [[street], [panel, generator]]
    change_need(manager, booster, 0, [], :now)
    expect ticked(manager, booster) == [[], [panel, generator]]
  })
}

test "a need has to be of equipment that exists, and a new one has to have some" with scenarios {
  play(() => {
    BoosterTower { manager, street, panel, .. } = booster_tower()
    expect add_need(manager, street, []) fails e
      and e.message == "Choose the equipment that meets this need."
    expect add_need(manager, street, [panel, "nothing"]) fails e and e.kind is :invalid
    expect add_need(manager, "nothing", [panel]) fails e and e.kind is :not_found
    change = Edit.of(Details { pieces: [] }, Details { pieces: [panel] })
    expect manager.send(Server.needs.update(street, each(-1, 0), change, :now)) fails e
      and e.kind is :not_found
  })
}

test "a tick that two managers both make doesn't date back the whole need" with scenarios {
  play(() => {
    BoosterTower { manager, street, booster, panel, .. } = booster_tower()
    change = Edit.of(Details { pieces: [street] }, Details { pieces: [street, panel] })
    _ = manager.send(Server.needs.update(booster, 0, change, :always))
    expect manager.send(Server.needs.update(booster, 0, change, :always)) fails e
      and e.code == "changed_elsewhere"
  })
}

test "a need can't be added or changed in a closed month" with scenarios {
  play(() => {
    BoosterTower { manager, street, booster, panel, .. } = booster_tower()
    close_month(manager, november)
    closed = Effective.since(day("2026-11-30"))
    expect add_need(manager, street, [panel], closed) fails e
      and e.message.starts_with("That would change a month that has been closed.")
    expect change_need(manager, booster, 0, [], closed) fails e
      and e.message.starts_with("That would change a month that has been closed.")
    open = each(Effective.since(day("2026-12-01")), :always)
    add_need(manager, street, [panel], open)
    change_need(manager, booster, 0, [], open)
  })
}

// ## Credits

test "a booster is no backup for the street pump that it needs" with scenarios {
  play(() => {
    BoosterTower { manager, street, booster, .. } = booster_tower()
    log_november_failure(manager, street)
    expect credits_for(manager, november) == ["24.00", "24.00", "24.00"]
    expect manager.send(Server.logbook.list()).size == 1
    if each(true, false) {
      change_homes(manager, street, ["1A", "2A", "3A"], :always)
      expect credits_for(manager, november) == ["24.00", "24.00", "24.00"]
    }

    change_need(manager, booster, 0, [], :always)
    expect credits_for(manager, november) == ["24.00", "0.00", "0.00"]
  })
}

test "a need is met while any of its pieces runs, and a piece has to have them all met"
    with scenarios {
  play(() => {
    BoosterTower { manager, street, booster, panel, .. } = booster_tower()
    standby = add_equipment(manager, "Standby", :water, ["1A"])
    change_need(manager, booster, 0, [street, standby], :always)
    log_november_failure(manager, street)
    log_failure(manager, standby, "2026-11-10 11:00", "2026-11-10 14:00")
    expect credits_for(manager, november) == ["6.00", "6.00", "6.00"]

    log_failure(manager, panel, "2026-11-10 11:30", "2026-11-10 13:00")
    expect credits_for(manager, november) == ["12.00", "12.00", "12.00"]
    rows = manager.send(Server.credits.for_month(november)).rows
    expect rows.map(row => (row.figures.water, row.figures.heat))
      == [(60, 90), (120, 90), (120, 90)]
  })
}

test "a need counts from when it begins, and is only dated back into an open month" with scenarios {
  play(() => {
    BoosterTower { manager, street, booster, panel, .. } = booster_tower(:since(day("2026-12-01")))
    log_failure(manager, street, "2026-11-30 22:00", "2026-12-01 02:00")
    for _ in 0..2 {
      expect credits_for(manager, november) == ["12.00", "0.00", "0.00"]
      expect credits_for(manager, december) == ["12.00", "12.00", "12.00"]
      change_need(manager, booster, 1, [panel], :always)
    }

    close_month(manager, november)
    earlier = Effective.since(day("2026-11-15"))
    expect change_need(manager, booster, 0, [street], earlier) fails e
      and e.message.starts_with("That would change a month that has been closed.")
    manager.send(Server.closing.reopen(november))
    change_need(manager, booster, 0, [street], earlier)
    expect credits_for(manager, november) == ["12.00", "12.00", "12.00"]
  })
}

test "ticking a piece from the start moves only that piece, and changing no tick moves them all"
    with scenarios {
  play(() => {
    BoosterTower { manager, street, booster, boiler, panel } = booster_tower()
    log_november_failure(manager, street)
    change_need(manager, booster, 0, [street, boiler], :now)
    change_need(manager, booster, 0, [street, boiler, panel], :always)
    expect credits_for(manager, november) == ["24.00", "0.00", "0.00"]
    change_need(manager, booster, 0, [street, boiler], :always)
    expect credits_for(manager, november) == ["24.00", "24.00", "24.00"]
    change_need(manager, booster, 0, [street, boiler], :always)
    expect credits_for(manager, november) == ["24.00", "0.00", "0.00"]
  })
}

// ## Being in use

fn retired(crew: TestClient) -> List<Text> {
  names = crew.send(Server.equipment.list()).filter(it => it.is_retired).map(it => it.name)
  pieces = crew.send(Server.board.current()).pieces
  expect pieces.filter(it => it.is_retired).map(it => it.name) == names
  names
}

test "a piece is retired only when it has no homes, and no piece in use needs it" with scenarios {
  play(() => {
    BoosterTower { manager, street, booster, boiler, panel } = booster_tower()
    transformer = add_support(manager, "Transformer")
    change_homes(manager, street, [])
    expect retired(manager) == ["Transformer"]
    add_need(manager, panel, [transformer])
    expect retired(manager).is_empty()
    change_homes(manager, booster, [])
    expect retired(manager) == ["Booster", "Street pump"]
    change_need(manager, boiler, 0, [], :now)
    expect retired(manager) == ["Booster", "Street pump", "Panel", "Transformer"]
  })
}

test "a failure is warned of only if it began before its piece was in any need" with scenarios {
  play(() => {
    BoosterTower { manager, panel, .. } = booster_tower()
    transformer = add_support(manager, "Transformer")
    log_failure(manager, transformer, "2026-11-10 00:00", "2026-11-10 04:00")
    is_warned = each(true, false)
    add_need(
      manager,
      panel,
      [transformer],
      :since(day(if is_warned { "2026-11-11" } else { "2026-11-10" })),
    )
    change_need(manager, panel, 0, [], :since(day("2026-12-01")))
    expect manager.send(Server.logbook.story(transformer, 0)).is_before_listing == is_warned
    expect manager.send(Server.credits.for_month(november)).listed_late.has("Transformer")
      == is_warned

    // A need that's removed from the start never had it.
    change_need(manager, panel, 0, [], :always)
    expect manager.send(Server.logbook.story(transformer, 0)).is_before_listing
  })
}

// ## Loops

test "a loop is refused, even through an alternative, and its pieces are named" with scenarios {
  play(() => {
    BoosterTower { manager, street, booster, boiler, panel } = booster_tower()
    expect add_need(manager, street, each([booster], [panel, booster])) fails e
      and e.message == "That would make a loop: Street pump needs Booster, which needs Street pump."
    expect add_need(manager, panel, [panel]) fails e
      and e.message == "That would make a loop: Panel needs Panel."

    add_need(manager, street, [panel])
    change_need(manager, boiler, 0, [booster], :always)
    expect change_need(manager, street, 0, [panel, boiler], :now) fails e
      and e.message
        == "That would make a loop on Jan 8 at 9:00 AM: Street pump needs Boiler, "
          + "which needs Booster, which needs Street pump."
  })
}

test "two pieces may need each other at different times, but not for a minute at once"
    with scenarios {
  play(() => {
    BoosterTower { manager, street, booster, .. } = booster_tower()
    change_need(manager, booster, 0, [], :since(day("2026-12-01")))
    expect add_need(manager, street, [booster], :since(day("2026-11-30"))) fails e
      and e.message.starts_with("That would make a loop on Nov 30 at 12:00 AM: ")
    add_need(manager, street, [booster], :since(day("2026-12-01")))

    // Dating it back changes no tick.
    expect change_need(manager, street, 0, [booster], :always) fails e
      and e.message.starts_with("That would make a loop: ")
  })
}

test "of two managers who each save half of a loop at once, just one is accepted" with scenarios {
  play(() => {
    BoosterTower { manager, street, boiler, .. } = booster_tower()
    other = invited("max", :manager).0
    simulate(only: [], () => {
      are_saved = tasks.map_index(2, i => if i == 0 {
        add_need(manager, street, [boiler]) succeeds
      } else {
        add_need(other, boiler, [street]) succeeds
      })

      expect are_saved[0] != are_saved[1]
      expect ticked(manager, street).size + ticked(manager, boiler).size == 2
    })
  })
}

// ## Through the page

test "a manager adds a need, changes it, removes it and corrects its past"
    with scenarios, test_tabs {
  play(() => {
    BoosterTower { manager, street, boiler, .. } = booster_tower()
    log_november_failure(manager, street)
    _ = add_equipment(manager, "Standby", :water, ["1A"], :now)
    change_homes(manager, street, [], :always)
    tab = manager.open_tab("/equipment/{boiler}")
    tab.click("Add a need")
    tab.click("Add the need")
    expect tab.is_visible("Choose the equipment that meets this need.")
    tab.click("Street pump")
    expect tab.value("Takes effect") == "now"
    tab.click("Add the need")
    expect tab.texts(css(".needs li > div")) == ["Panel", "Street pump"]
    expect credits_for(manager, november)[0] == "0.00"

    wait(1h)
    tab.click("Change the need for Street pump")
    tab.type("Takes effect", "always")
    expect tab.has_text(css("dialog"), "the whole need will be dated back")
    tab.click("Save the need")
    expect credits_for(manager, november)[0] == "24.00"

    tab.click("Change the need for Street pump")
    tab.click("Street pump")
    tab.type("Takes effect", "since")
    tab.type("First day", "2026-12-01")
    expect tab.has_text(css("dialog"), "Only the 1 piece that you ticked or unticked")
    tab.click("Save the need")
    expect tab.texts(css(".needs .badge")) == ["Removed"]
    expect credits_for(manager, november)[0] == "24.00"

    tab.click("Change the need for Street pump")
    tab.type("Takes effect", "always")
    tab.click("Save the need")
    expect tab.texts(css(".needs li > div")) == ["Panel"]
    expect credits_for(manager, november)[0] == "0.00"
  })
}

test "the form shows a loop's pieces, and keeps what was ticked" with scenarios, test_tabs {
  play(() => {
    BoosterTower { manager, panel, .. } = booster_tower()
    tab = manager.open_tab("/equipment/{panel}")
    expect tab.is_visible("It doesn't need any other equipment.")
    tab.click("Add a need")
    expect tab.texts(css(".choices label")) == ["Booster", "Street pump", "Boiler"]
    for name in ["Street pump", "Boiler"] { tab.click(name) }
    tab.click("Add the need")
    expect tab.is_visible("That would make a loop: Panel needs Boiler, which needs Panel.")
    tab.click("Boiler")
    tab.click("Add the need")
    expect tab.texts(css(".needs li > div")) == ["Street pump"]
  })
}

test "a superintendent sees the needs and what's stopped, and a tenant sees only their outage"
    with scenarios, test_tabs {
  play(() => {
    BoosterTower { manager, street, booster, panel, .. } = booster_tower()
    change_need(manager, booster, 0, [street, add_support(manager, "Tank")], :always)
    (sam, ann) = (superintendent("sam"), tenant(manager, "ann", "2A", "01-01"))
    _ = report_now(sam, panel)
    wait(10m)
    tab = sam.open_tab("/equipment")
    expect tab.texts(css("tbody tr:first-child .need")) == ["Street pump or Tank", "Panel"]
    expect tab.texts(css("tbody tr > :first-child"))
      == ["Booster Stopped", "Street pump", "Boiler Stopped", "Panel", "Tank"]
    details = Details { pieces: [panel] }
    expect sam.send(Server.needs.add(street, details, :now)) fails e and e.kind is :forbidden
    change = Edit.of(details, Details { pieces: [panel, street] })
    expect sam.send(Server.needs.update(booster, 1, change, :now)) fails e and e.kind is :forbidden

    expect ann.open_tab("/").texts(css(".service h2")) == ["No water", "No heat"]
    reply = ann.post_call(Server.my_home.current(none, none))
    expect reply.contains("2A")
    for secret in ["Street pump", "Booster", "Boiler", "Panel", panel, booster] {
      expect not reply.contains(secret)
    }
  })
}
