import test_tabs { css }
import time
import server/scenarios
import ./account { signed_in }
import ./helpers {
  ThreeHomes, december, each_home_has, log_failure, november, set_credit, set_time_zone,
  three_homes,
}
import ./main { play }

test "a manager sets up the building, and changes the hourly credit" with scenarios, test_tabs {
  play(() => {
    tab = signed_in("manager").open_tab("/settings")
    tab.type("Name", "Alder House")
    tab.type("Time zone", "America/New_York")
    tab.type("Currency", "gbp")
    tab.click("Save")
    tab.type("Credit for each hour", "2.5")
    tab.click("Set the credit")
    tab.type("Credit for each hour", "3")
    tab.click("Set the credit")
    tab.type("Credit for each hour", "-1")
    tab.click("Set the credit")
    expect tab.is_visible("Enter an amount from 0 to 10,000.")
    expect tab.texts(css(".rates strong")) == ["£3.00 an hour", "£2.50 an hour"]
    expect tab.texts(css(".rates small")) == ["Since Mar 1, 2027, 4:00 AM", "From the start"]
  })
}

test "an unknown zone, a future date and an out-of-date screen are refused" with scenarios {
  play(() => {
    manager = signed_in("manager")
    expect set_time_zone(manager, "Mars/Olympus") fails e and e.kind is :invalid
    tomorrow = time.Date { year: 2027, month: 3, day: 2 }
    expect set_credit(manager, 2, :since(tomorrow)) fails e and e.kind is :invalid
    set_credit(manager, 2)
    expect manager.send(Server.building.set_rate(Seen.of([]), 9, :now)) fails e
      and e.message.contains("has just been changed")
  })
}

test "changing the time zone moves the times that are already logged" with scenarios {
  play(() => {
    ThreeHomes { manager, pump } = three_homes()
    log_failure(manager, pump, "2026-12-01 01:00", "2026-12-01 04:00")
    set_time_zone(manager, "America/New_York")
    expect each_home_has(manager, november, "18.00") and each_home_has(manager, december, "0.00")
  })
}
