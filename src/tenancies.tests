import test_tabs { css }
import time
import server/scenarios
import ./credits
import ./helpers { busy_february, day, home_ids, move_in, move_out, small_tower, tenant }
import ./homes
import ./main { play }
import ./people { invited }

test "a manager moves someone in, moves them out, and then takes it back"
    with scenarios, test_tabs {
  play(() => {
    (manager, _) = (busy_february().manager, invited("ann"))
    tab = manager.open_tab("/people")
    tab.click("Move in ann@example.com")
    tab.type("Apartment", "2a")
    tab.type("First day", "2027-02-10")
    tab.click("Move in")
    tab.click("2A")
    tab.click("February 2027")
    expect tab.is_visible("From Feb 10, 2027") and tab.is_visible("Sees $39.00 for February 2027")

    tab.click("Change ann's dates")
    tab.type("Last day", "2027-02-09")
    tab.click("Save")
    expect tab.is_visible("That's before they moved in.")
    tab.type("Last day", "2027-02-20")
    tab.click("Save")
    expect tab.is_visible("Sees $37.50 for February 2027")

    tab.click("Change ann's dates")
    tab.click("They never lived here")
    tab.click("Remove")
    expect tab.count(css(".tenants li")) == 0
  })
}

test "a month's credits name those who lived in each home that month" with scenarios {
  play(() => {
    manager = small_tower().manager
    _ = (tenant(manager, "ann", "1A", "01-01"), tenant(manager, "bo", "1A", "02-28"))
    move_out(manager, "ann", "1A", "02-01")
    names = [1, 2, 3].map(month => {
      copy manager.send(Server.credits.for_month(time.YearMonth {
        year: 2027,
        month,
      })).rows[0].tenants
    })

    expect names == ["ann", "bo, ann", "bo"]
  })
}

test "nobody is listed twice in one home, or in one that doesn't exist" with scenarios {
  play(() => {
    (manager, (_, ann_id)) = (small_tower().manager, invited("ann"))
    move_in(manager, ann_id, "1A", "01-01")
    move_out(manager, "ann", "1A", "01-31")
    expect move_in(manager, ann_id, "1A", "01-31") fails e
      and e.message == "ann is already listed in 1A on some of those days."
    move_in(manager, ann_id, "1A", "02-01")
    expect move_in(manager, "nobody", "1A", "02-01") fails e and e.kind is :invalid
    expect manager.send(Server.tenancies.move_in(ann_id, "nowhere", day("02-01"))) fails e
      and e.kind is :invalid
  })
}

test "withdrawing an invitation ends the tenancy that went with it" with scenarios {
  play(() => {
    manager = small_tower().manager
    manager.send(Server.people.invite("ann", "ann@example.com", :tenant))
    ann_id = people.id_of(manager, "ann")
    move_in(manager, ann_id, "1A", "01-01")
    manager.send(Server.people.withdraw(ann_id))
    expect manager.send(Server.homes.account(home_ids(manager, ["1A"])[0], none)).shares.is_empty()
  })
}
