import test_tabs { css }
import server/scenarios
import ./account { signed_in }
import ./apartments
import ./helpers { add_equipment, change_homes, home_ids, report_now, small_tower }
import ./main { play }

test "a manager lists a pump and its homes, and then changes them" with scenarios, test_tabs {
  play(() => {
    manager = signed_in("manager")
    _ = manager.send(Server.apartments.add_floors(1, 3, "A B"))
    tab = manager.open_tab("/equipment")
    tab.click("Add equipment")
    tab.type("Name", "Pump")
    tab.click("Add")
    expect tab.is_visible("Choose the homes that it supplies.")
    tab.click("Floor 3")
    tab.click("1B")
    expect tab.is_visible("Supplies 3 homes")
    tab.click("Add")
    expect tab.texts(css("tbody tr > *"))[..4] == ["Pump", "Water", "Floors 1, 3", "3"]

    tab.click("Pump")
    tab.click("Floor 3")
    tab.click("It's a backup")
    tab.click("Save")
    expect tab.texts(css("tbody tr > *"))[1..4] == ["Water", "Floor 1", "1"]
    expect tab.is_visible("Backup")

    tab.click("Apartments")
    expect tab.texts(css("tbody tr:nth-child(2) > *"))[..4] == ["1B", "1", "Pump", "Nothing listed"]
  })
}

test "equipment needs a name of its own, and homes that exist" with scenarios {
  play(() => {
    manager = small_tower().manager
    expect add_equipment(manager, " main PUMP", :heat, ["1A"]) fails e
      and e.message == "Another piece of equipment has that name."
    nowhere = Details { name: "Pump", homes: ["no-such-home"] }
    expect manager.send(Server.equipment.add(nowhere, :water, :now)) fails e and e.kind is :invalid
  })
}

test "one manager's edit doesn't undo another's" with scenarios {
  play(() => {
    scene = small_tower()
    seen = scene.manager.send(Server.equipment.one(scene.pump)).details
    change_homes(scene.manager, scene.pump, ["1A"])
    late = Edit.of(seen, Details { ..seen, homes: home_ids(scene.manager, ["2B"]) })
    expect scene.manager.send(Server.equipment.update(scene.pump, late, :now)) fails e
      and e.code == "changed_elsewhere"
  })
}

test "new equipment counts from the start only until something has failed"
    with scenarios, test_tabs {
  play(() => {
    scene = small_tower()
    expect scene.manager.open_tab("/equipment/new").value("Takes effect") == "always"
    _ = report_now(scene.manager, scene.pump)
    expect scene.manager.open_tab("/equipment/new").value("Takes effect") == "now"
  })
}
