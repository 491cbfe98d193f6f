import test_tabs { css }
import server/scenarios
import ./account { joined, signed_in }
import ./helpers { SmallTower, home_ids, log_failure, small_tower, tenant }
import ./main { play }

test "a manager lists whole floors, and then one more apartment" with scenarios, test_tabs {
  play(() => {
    tab = signed_in("manager").open_tab("/apartments")
    expect tab.is_visible("No apartments are listed yet.")
    tab.click("Add apartments")
    tab.type("First floor", "9")
    tab.type("Last floor", "10")
    tab.type("Doors on each floor", "A, B")
    tab.click("Add")
    expect tab.is_visible("Added 4 apartments.")

    tab.click("Add apartments")
    tab.click("One apartment")
    tab.type("Apartment number", "Garden")
    tab.type("Floor", "0")
    tab.click("Add")
    expect tab.texts(css("tbody tr > :first-child")) == ["Garden", "9A", "9B", "10A", "10B"]
  })
}

test "no apartment is listed twice, and a batch that would do that adds none" with scenarios {
  play(() => {
    manager = signed_in("manager")
    manager.send(Server.apartments.add("2b", 2))
    expect manager.send(Server.apartments.add(" 2B ", 3)) fails e
      and e.message == "There's already an apartment 2b."
    expect manager.send(Server.apartments.add_floors(1, 2, each("A B", "C C", " "))) fails e
      and e.kind is :invalid
    expect manager.send(Server.apartments.add_floors(2, 1, "D")) fails e and e.kind is :invalid
    expect manager.send(Server.apartments.list()).size == 1
  })
}

test "a tenant can't see or add apartments" with scenarios {
  play(() => {
    ann = joined("ann")
    expect ann.send(Server.apartments.list()) fails e and e.kind is :forbidden
    expect ann.send(Server.apartments.add("1A", 1)) fails e and e.kind is :forbidden
  })
}

test "a manager renames an apartment, and removes one that was a mistake"
    with scenarios, test_tabs {
  play(() => {
    tab = small_tower().manager.open_tab("/apartments")
    tab.click("3B")
    tab.click("Rename or remove")
    tab.type("Apartment number", "3a")
    tab.click("Save")
    expect tab.is_visible("There's already an apartment 3A.")
    tab.type("Apartment number", "Roof")
    tab.click("Save")
    expect tab.texts(css("h1")) == ["Apartment Roof"]

    tab.click("Rename or remove")
    tab.click("It was listed by mistake")
    tab.click("Remove")
    expect tab.texts(css("tbody tr > :first-child")) == ["1A", "1B", "2A", "2B", "3A"]
    tab.click("Equipment")
    expect tab.texts(css("tbody tr > :nth-child(4)")) == ["2", "5", "4"]
  })
}

test "an apartment that has had a tenant or an outage can't be removed" with scenarios {
  play(() => {
    SmallTower { manager, boiler, .. } = small_tower()
    _ = tenant(manager, "ann", "1A", "01-01")
    log_failure(manager, boiler, "02-01 00:00", "02-01 00:01")
    (label, reason) = each(("1A", "Someone lives here"), ("1B", "It has gone without service"))
    seen = Seen.of(Details { label, floor: 1 })
    expect manager.send(Server.apartments.remove(home_ids(manager, [label])[0], seen)) fails e
      and e.message.starts_with(reason)
  })
}

test "a second space doesn't make a new apartment number" with scenarios {
  play(() => {
    manager = signed_in("manager")
    manager.send(Server.apartments.add("PH 1", 9))
    expect manager.send(Server.apartments.add("PH  1", 9)) fails e
      and e.message == "There's already an apartment PH 1."
  })
}

test "one of a pair that's already saved can keep its number, or be given a free one" {
  var db = State {}
  db.apartments.insert("one", Apartment { label: "PH 1", floor: 9 })
  db.apartments.insert("two", Apartment { label: "PH  1", floor: 9 })
  (label, is_free) = each(("PH  1", true), ("PH 2", true), ("PH 1", false))
  expect (check_is_free(db, label, field: "label", own_id: "two") succeeds) == is_free
}
