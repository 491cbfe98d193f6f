import test_tabs { css }
import server/scenarios { TestClient, wait }
import ./account { joined }
import ./failures
import ./helpers {
  SmallTower, at, busy_february, february, first_failure, log_failure, move_in, move_out,
  small_tower, tenant,
}
import ./main { play }
import ./people { id_of }

fn february_credit(client: TestClient, stay_id: Text? = none) -> Text {
  client.send(Server.my_home.current(stay_id, february))?.statement.figures.credit.text()
    else "none"
}

test "a tenant watches their clock run, and stop at the repair" with scenarios, test_tabs {
  play(() => {
    SmallTower { manager, pump, backup, boiler } = small_tower()
    tab = tenant(manager, "ann", "1B", "01-01").open_tab("/")
    log_failure(manager, pump, "03-01 06:00")
    wait(5s)
    expect tab.texts(css(".service h2")) == ["Water is on", "Heat is on"]
    expect tab.is_visible("Some of its equipment is down, and the rest is supplying you.")

    log_failure(manager, backup, "03-01 05:00", "03-01 06:30")
    log_failure(manager, boiler, "03-01 08:30")
    log_failure(manager, backup, "03-01 08:00")
    wait(10m)
    expect tab.texts(css(".service h2")) == ["No water", "No heat"]
    expect tab.texts(css("[role=timer]")) == ["1h 10m", "40m"]
    expect tab.texts(css(".stats dd")) == ["$10.00", "1h 40m", "1h 40m", "40m"]
    expect tab.texts(css(".outages tbody tr > :nth-child(3)"))
      == ["Mar 1, 6:30 AM", "Mar 1, 8:30 AM", "Still out"]

    for id in [pump, boiler] {
      manager.send(Server.failures.repair(first_failure(id), none, ""))
    }

    wait(10m)
    expect tab.count(css("[role=timer]")) == 0 and tab.texts(css(".stats dd"))[0] == "$10.00"
    expect not tab.is_visible("Still out")
    expect tab.texts(css("header nav a")) == ["My home", "Account"]
  })
}

test "when a home changes hands, each tenant sees just their own days" with scenarios {
  play(() => {
    manager = busy_february().manager
    (ann, bo) = (tenant(manager, "ann", "2A", "01-01"), tenant(manager, "bo", "2A", "02-21"))
    move_out(manager, "ann", "2A", "02-20")
    expect february_credit(ann) == "37.50" and february_credit(bo) == "1.50"

    (anns, bos) = (
      ann.send(Server.my_home.current(none, none)) else never,
      bo.send(Server.my_home.current(none, february)) else never,
    )
    expect anns.services.is_empty() and anns.statement.month == february
    expect bos.statement.lines.map(line => line.minutes) == [15] and bos.statement.total == 1.50
    expect february_credit(bo, anns.stay.id) == "1.50"
  })
}

test "someone who has moved within the tower can see both homes" with scenarios, test_tabs {
  play(() => {
    manager = busy_february().manager
    ann = tenant(manager, "ann", "1B", "01-01")
    move_out(manager, "ann", "1B", "02-15")
    move_in(manager, id_of(manager, "ann"), "1A", "02-16")
    tab = ann.open_tab("/")
    expect tab.texts(css("h1")) == ["Apartment 1A"] and tab.is_visible("Heat isn't tracked")
    tab.click("Apartment 1B")
    expect tab.texts(css(".stats dd"))[0] == "$22.50" and tab.count(css(".service")) == 0
  })
}

test "someone with no home, or who has yet to move in, sees no credit" with scenarios, test_tabs {
  play(() => {
    manager = busy_february().manager
    tab = joined("mal").open_tab("/")
    expect tab.has_text(css("main"), "Ask the manager to link your account")
    tab.visit("/board")
    expect tab.is_visible("That's only for superintendents and managers.")
    tab.visit("/credits")
    expect tab.texts(css("h1")) == ["You don't have permission to do that."]
    expect february_credit(tenant(manager, "ann", "2A", "06-01")) == "0.00"
  })
}

test "an outage that has just ended isn't still out because another has begun" with scenarios {
  play(() => {
    SmallTower { manager, pump, boiler, .. } = small_tower()
    ann = tenant(manager, "ann", "2A", "01-01")
    log_failure(manager, boiler, "03-01 08:00", "03-01 09:00")
    log_failure(manager, pump, each("03-01 08:30", "03-01 09:00"))
    lines = (ann.send(Server.my_home.current(none, none)) else never).statement.lines
    expect lines.last()?.to == at("03-01 09:00")
  })
}
