import test_tabs { css }
import server/scenarios { TestClient }
import ./helpers { credits_for, january, log_failure, superintendent, three_homes }
import ./logbook
import ./main { play }

data Crew { manager: TestClient, pump: Text, al: TestClient, bea: TestClient, cy: TestClient }

// It's 9:00 on January 8, and one pump supplies three homes at $6 an hour.
fn crew() -> Crew {
  (manager, pump) = three_homes()
  (al, bea, cy) = (superintendent("Al"), superintendent("Bea"), superintendent("Cy"))
  Crew { manager, pump, al, bea, cy }
}

fn each_home_has(manager: TestClient, credit: Str) -> Bool {
  credits_for(manager, january) == [credit, credit, credit]
}

test "a repair that's logged late doesn't cancel a later report" with scenarios, test_tabs {
  play(() => {
    Crew { manager, pump, al, bea, .. } = crew()
    log_failure(al, pump, "01-08 01:00")
    tab = al.open_tab("/board")
    tab.click("Mark Main pump repaired")
    tab.type("When it was repaired", "2027-01-08T02:00")
    log_failure(bea, pump, "01-08 05:00")
    tab.click("Log the repair")
    expect manager.send(Server.logbook.list()).map(it => it.stage) == [:down]
    expect each_home_has(manager, "48.00")
    expect tab.texts(css("dialog li")) == ["Bea reported it down since Jan 8, 5:00 AM."]
  })
}
