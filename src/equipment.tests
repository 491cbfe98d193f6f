import test_tabs { css }
import server/scenarios
import ./account { signed_in }
import ./apartments
import ./helpers {
  SmallTower, ThreeHomes, add_equipment, add_support, busy_february, change_homes, credits_for, day,
  december, february, home_ids, log_failure, log_november_failure, november, report_now,
  small_tower, three_homes,
}
import ./main { play }
import ./ticks

test "a manager lists a pump and its homes, and then changes them" with scenarios, test_tabs {
  play(() => {
    manager = signed_in("manager")
    _ = manager.send(Server.apartments.add_floors(1, 3, "A B"))
    tab = manager.open_tab("/equipment")
    tab.click("Add equipment")
    tab.type("Name", "Pump")
    tab.click("Add")
    expect tab.is_visible("Choose the homes that it supplies.")
    tab.click("Floor 3")
    tab.click("1B")
    expect tab.is_visible("Supplies 3 homes")
    tab.click("Add")
    expect tab.texts(css("tbody tr > *"))[..4] == ["Pump", "Water", "Floors 1, 3", "3"]

    tab.click("Pump")
    tab.click("Floor 3")
    tab.click("It's a backup")
    tab.click("Save")
    expect tab.texts(css("tbody tr > *"))[1..4] == ["Water", "Floor 1", "1"]
    expect tab.is_visible("Backup")

    tab.click("Apartments")
    expect tab.texts(css("tbody tr:nth-child(2) > *"))[..4] == ["1B", "1", "Pump", "Nothing listed"]
  })
}

test "equipment needs a name of its own, and homes that exist" with scenarios {
  play(() => {
    manager = small_tower().manager
    expect add_equipment(manager, " main PUMP", :heat, ["1A"]) fails e
      and e.message == "Another piece of equipment has that name."
    nowhere = Details { name: "Pump", homes: ["no-such-home"] }
    expect manager.send(Server.equipment.add(nowhere, :water, :now)) fails e and e.kind is :invalid
  })
}

test "one manager's edit doesn't undo another's" with scenarios {
  play(() => {
    tower = small_tower()
    seen = tower.manager.send(Server.equipment.one(tower.pump)).details
    change_homes(tower.manager, tower.pump, ["1A"])
    late = Edit.of(seen, Details { ..seen, homes: home_ids(tower.manager, ["2B"]) })
    expect tower.manager.send(Server.equipment.update(tower.pump, late, :now)) fails e
      and e.code == "changed_elsewhere"
  })
}

test "new equipment counts from the start only until something has failed"
    with scenarios, test_tabs {
  play(() => {
    tower = small_tower()
    expect tower.manager.open_tab("/equipment/new").value("Takes effect") == "always"
    _ = report_now(tower.manager, tower.pump)
    expect tower.manager.open_tab("/equipment/new").value("Takes effect") == "now"
  })
}

test "renaming equipment, or calling it a backup, never changes a credit"
    with scenarios, test_tabs {
  play(() => {
    SmallTower { manager, boiler, .. } = busy_february()
    earned = credits_for(manager, february)
    change_homes(manager, boiler, [])
    tab = manager.open_tab("/equipment/{boiler}")
    if each(true, false) { tab.type("Name", "Old boiler") } else { tab.click("It's a backup") }
    tab.type("Takes effect", "always")
    tab.click("Save")
    expect credits_for(manager, february) == earned
    expect tab.has_text(css("form"), "Only its homes can be dated back.")

    tab.type("Takes effect", "now")
    tab.click("Save")
    expect tab.address() == "/equipment" and credits_for(manager, february) == earned
  })
}

test "the homes that equipment already has can be dated back" with scenarios {
  play(() => {
    manager = busy_february().manager
    spare = add_equipment(manager, "Spare boiler", :heat, ["1B"], :now)
    change_homes(manager, spare, ["1B"], :always)
    expect credits_for(manager, february)[1] == "4.50"
  })
}

test "ticking a home from the start moves only that home, and changing no tick moves them all"
    with scenarios {
  play(() => {
    ThreeHomes { manager, pump } = three_homes()
    spare = add_equipment(manager, "Spare", :water, ["1A"])
    change_homes(manager, spare, ["1A", "2A"], :since(day("2026-12-01")))
    log_november_failure(manager, pump)
    expect credits_for(manager, november) == ["0.00", "24.00", "24.00"]
    change_homes(manager, spare, ["1A", "2A", "3A"], :always)
    expect credits_for(manager, november) == ["0.00", "24.00", "0.00"]
    change_homes(manager, spare, ["1A", "2A", "3A"], :always)
    expect credits_for(manager, november) == ["0.00", "0.00", "0.00"]
  })
}

test "unticking a home from the start leaves the past of one that was unticked before"
    with scenarios {
  play(() => {
    ThreeHomes { manager, pump } = three_homes()
    spare = add_equipment(manager, "Spare", :water, ["1A", "2A"])
    change_homes(manager, spare, ["1A"], :since(day("2026-12-01")))
    log_november_failure(manager, pump)
    expect credits_for(manager, november) == ["0.00", "0.00", "24.00"]
    change_homes(manager, spare, [], :always)
    expect credits_for(manager, november) == ["24.00", "0.00", "24.00"]
  })
}

test "the form says whether a save will date back the whole list" with scenarios, test_tabs {
  play(() => {
    ThreeHomes { manager, pump } = three_homes()
    spare = add_equipment(manager, "Spare", :water, ["1A", "2A"], :now)
    log_november_failure(manager, pump)
    tab = manager.open_tab("/equipment/{spare}")
    expect not tab.has_text(css("form"), "dated back")
    tab.type("Takes effect", "always")
    tab.click("3A")
    tab.click("1A")
    expect tab.has_text(css("form"), "Only the 2 homes that you ticked or unticked")
    tab.click("1A")
    expect tab.has_text(css("form"), "Only the 1 home that you ticked or unticked")
    tab.click("Save")
    expect credits_for(manager, november) == ["24.00", "24.00", "0.00"]

    tab.click("Spare")
    tab.type("Takes effect", "since")
    tab.type("First day", "2026-11-10")
    for _ in 0..each(0, 2) { tab.click("1A") }
    expect tab.has_text(css("form"), "the whole list will be dated back")
    tab.click("Save")
    expect credits_for(manager, november) == ["0.00", "0.00", "0.00"]
  })
}

test "a tick that two managers both make doesn't date back the whole list" with scenarios {
  play(() => {
    ThreeHomes { manager, pump } = three_homes()
    spare = add_equipment(manager, "Spare", :water, ["2A"], :now)
    log_november_failure(manager, pump)
    seen = manager.send(Server.equipment.one(spare)).details
    change = Edit.of(seen, Details { ..seen, homes: home_ids(manager, ["2A", "3A"]) })
    _ = manager.send(Server.equipment.update(spare, change, :always))
    expect manager.send(Server.equipment.update(spare, change, :always)) fails e
      and e.code == "changed_elsewhere"
    expect credits_for(manager, november) == ["24.00", "24.00", "0.00"]
  })
}

test "a broken pump isn't retired from any day until its homes have another" with scenarios {
  play(() => {
    ThreeHomes { manager, pump } = three_homes()
    log_failure(manager, pump, "2026-12-20 08:00")
    replaced = Effective.since(day("2026-12-25"))
    expect change_homes(manager, pump, [], each(replaced, :since(day("01-08")), :always)) fails e
      and e.message.starts_with("It's down, and 1A has nothing else")
    _ = add_equipment(manager, "New pump", :water, ["1A", "2A", "3A"], replaced)
    change_homes(manager, pump, [], replaced)
    expect credits_for(manager, december) == ["672.00", "672.00", "672.00"]
  })
}

test "a second space doesn't make a new name, though none at all does" with scenarios {
  play(() => {
    manager = three_homes().manager
    expect add_equipment(manager, "Main  pump", :water, ["1A"]) fails e
      and e.message == "Another piece of equipment has that name."
    _ = add_equipment(manager, "Mainpump", :water, ["1A"])
  })
}

test "one of a pair that's already saved can keep its name, or be given a free one" {
  var db = State {}
  piece = Equipment {
    name: "A pump",
    place: "",
    service: :water,
    is_backup: false,
    homes: ticks.Ticks(),
  }

  db.equipment.insert("one", piece)
  db.equipment.insert("two", Equipment { ..piece, name: "A  pump" })
  (name, is_free) = each(("A  pump", true), ("B pump", true), ("A pump", false))
  expect (check_details(db, "two", :water, Details { name, homes: [] }) succeeds) == is_free
}

test "support equipment is added without homes, and its failures are logged as usual"
    with scenarios, test_tabs {
  play(() => {
    tab = three_homes().manager.open_tab("/equipment/new")
    tab.type("Name", "Panel")
    tab.click("2A")
    tab.type("Supplies", "Support")
    expect not tab.is_visible("2A") and not tab.is_visible("Takes effect")
    tab.click("Add")
    expect tab.texts(css("tbody .service-label")) == ["Water", "Support"]
    tab.click("Filter by Supplies")
    tab.click(css("label", text: "Support 1"))
    tab.press("escape")
    expect tab.texts(css("tbody .service-label")) == ["Support"]

    tab.click("Panel")
    expect not tab.is_visible("2A")
    tab.type("Name", "Main panel")
    tab.click("Save")
    tab.click("Right now")
    tab.click("Report a failure")
    tab.type("What has failed?", "Main panel (retired)")
    tab.click("Report")
    tab.click("Failures")
    expect tab.texts(css("tbody tr > *"))[..2] == ["Main panel", "Down"]
  })
}

test "support equipment is never given a home" with scenarios {
  play(() => {
    manager = three_homes().manager
    expect add_equipment(manager, "Panel", none, ["1A"]) fails e
      and e.message.starts_with("Support equipment has no homes.")
    expect change_homes(manager, add_support(manager, "Panel"), ["1A"]) fails e
      and e.message.starts_with("Support equipment has no homes.")
  })
}
