import test_tabs { css }
import time
import server/scenarios { TestClient, anonymous, checkpoint }
import ./account { mailed_code }
import ./closing
import ./credits
import ./helpers {
  ThreeHomes, busy_february, close_month, day, december, home_ids, is_refused_with, log_failure,
  log_november_failure, move_in, move_out, november, small_tower, tenant, three_homes,
}
import ./homes
import ./main { play }
import ./my_home
import ./people { invited }
import ./reset

test "a manager moves someone in, moves them out, and then takes it back"
    with scenarios, test_tabs {
  play(() => {
    (manager, _) = (busy_february().manager, invited("ann"))
    tab = manager.open_tab("/people")
    tab.click("Move in ann@example.com")
    tab.type("Apartment", "2a")
    tab.type("First day", "2027-02-10")
    tab.click("Move in")
    tab.click("2A")
    tab.click("February 2027")
    expect tab.is_visible("From Feb 10, 2027") and tab.is_visible("Sees $39.00 for February 2027")

    tab.click("Change ann's dates")
    tab.type("Last day", "2027-02-09")
    tab.click("Save")
    expect tab.is_visible("That's before they moved in.")
    tab.type("Last day", "2027-02-20")
    tab.click("Save")
    expect tab.is_visible("Sees $37.50 for February 2027")

    tab.click("Change ann's dates")
    tab.click("They never lived here")
    tab.click("Remove")
    expect tab.count(css(".tenants li")) == 0
  })
}

test "a month's credits name those who lived in each home that month" with scenarios {
  play(() => {
    manager = small_tower().manager
    _ = (tenant(manager, "ann", "1A", "01-01"), tenant(manager, "bo", "1A", "02-28"))
    move_out(manager, "ann", "1A", "02-01")
    names = [1, 2, 3].map(month => {
      copy manager.send(Server.credits.for_month(time.YearMonth {
        year: 2027,
        month,
      })).rows[0].tenants
    })

    expect names == ["ann", "bo, ann", "bo"]
  })
}

test "nobody is listed twice in one home, or in one that doesn't exist" with scenarios {
  play(() => {
    (manager, (_, ann_id)) = (small_tower().manager, invited("ann"))
    move_in(manager, ann_id, "1A", "01-01")
    move_out(manager, "ann", "1A", "01-31")
    expect move_in(manager, ann_id, "1A", "01-31") fails e
      and e.message == "ann is already listed in 1A on some of those days."
    move_in(manager, ann_id, "1A", "02-01")
    expect move_in(manager, "nobody", "1A", "02-01") fails e and e.kind is :invalid
    expect manager.send(Server.tenancies.move_in(ann_id, "nowhere", day("02-01"))) fails e
      and e.kind is :invalid
  })
}

test "withdrawing an invitation ends the tenancy that went with it" with scenarios {
  play(() => {
    manager = small_tower().manager
    manager.send(Server.people.invite("ann", "ann@example.com", :tenant))
    ann_id = people.id_of(manager, "ann")
    move_in(manager, ann_id, "1A", "01-01")
    manager.send(Server.people.withdraw(ann_id))
    expect manager.send(Server.homes.account(home_ids(manager, ["1A"])[0], none)).shares.is_empty()
  })
}

fn lease_in(manager: TestClient, label: Str) -> Lease {
  copy manager.send(Server.homes.account(home_ids(manager, [label])[0], none)).shares[0].lease
}

fn change_dates(manager: TestClient, label: Str, first_day: Str, last_day: Str? = none) {
  lease = lease_in(manager, label)
  dates = Dates { first_day: day(first_day), last_day: last_day.map(text => day(text)) }
  _ = manager.send(Server.tenancies.set_dates(lease.id, Edit.of(lease.dates, dates)))
}

const reopen_november = "November 2026 has to be reopened first."

test "a tenancy keeps each day of a closed month on which its home lost service" with scenarios {
  play(() => {
    ThreeHomes { manager, pump } = three_homes()
    ann = tenant(manager, "ann", "2A", "2026-11-01")
    log_november_failure(manager, pump)
    close_month(manager, november)
    change_dates(manager, "2A", "2026-11-10")
    expect is_refused_with(reopen_november, () => change_dates(manager, "2A", "2026-11-11"))
    removing = Server.tenancies.remove(Seen.of(lease_in(manager, "2A")))
    expect is_refused_with(reopen_november, () => manager.send(removing))
    expect ann.send(Server.my_home.current(none, november))?.statement.figures.credit == 24

    manager.send(Server.closing.reopen(november))
    change_dates(manager, "2A", "2026-11-11")
  })
}

test "someone invited who has a final credit is disabled, and not withdrawn" with scenarios {
  play(() => {
    (ThreeHomes { manager, pump }, since) = (three_homes(), checkpoint())
    log_november_failure(manager, pump)
    close_month(manager, november)
    manager.send(Server.people.invite("Bo", "bo@example.com", :tenant))
    (bo_id, code) = (people.id_of(manager, "bo"), mailed_code("bo", since))
    move_in(manager, bo_id, "3A", "2026-10-01")
    expect manager.send(Server.people.withdraw(bo_id)) fails e
      and e.message.contains("November 2026")
      and e.message.contains("Disable their account instead, which ends their link.")

    manager.send(Server.people.set_disabled(bo_id, true))
    expect anonymous().send(Server.reset.set_password(code, "a-password")) fails e
      and e.kind is :invalid
    expect manager.get("/credits.csv?month=2026-11").contains("3A,Bo,240,0,240,24.00,yes")
  })
}

test "a last day can't be moved before a final credit either, and the page says why"
    with scenarios, test_tabs {
  play(() => {
    ThreeHomes { manager, pump } = three_homes()
    manager.send(Server.people.invite("Bo", "bo@example.com", :tenant))
    move_in(manager, people.id_of(manager, "bo"), "3A", "2026-10-01")
    log_failure(manager, pump, "2026-11-30 23:00", "2026-12-01 01:00")
    for month in [november, december] { close_month(manager, month) }
    tab = manager.open_tab("/people")
    tab.click("Change bo@example.com")
    tab.click("Withdraw invitation")
    expect tab.screen().contains("Their home lost service in November 2026")

    tab.click("3A")
    tab.click("Change Bo's dates")
    tab.type("Last day", "2026-11-30")
    tab.click("Save")
    expect tab.has_text(css("dialog"), "December 2026 has to be reopened first.")
    expect lease_in(manager, "3A").dates.last_day is none
    tab.click("They never lived here")
    tab.click("Remove")
    expect tab.screen().contains("November 2026 has to be reopened first.")
    tab.type("Last day", "2026-12-01")
    tab.click("Save")
    expect tab.is_visible("Oct 1, 2026 to Dec 1, 2026")
  })
}

test "a tenancy that lost no service in a closed month can still be removed" with scenarios {
  play(() => {
    ThreeHomes { manager, pump } = three_homes()
    manager.send(Server.people.invite("Bo", "bo@example.com", :tenant))
    bo_id = people.id_of(manager, "bo")
    move_in(manager, bo_id, "3A", "2026-11-11")
    log_november_failure(manager, pump)
    log_failure(manager, pump, "2026-12-01 00:00", "2026-12-01 01:00")
    close_month(manager, november)
    if each(true, false) {
      manager.send(Server.people.withdraw(bo_id))
    } else {
      manager.send(Server.tenancies.remove(Seen.of(lease_in(manager, "3A"))))
    }

    expect manager.send(Server.credits.for_month(november)).rows[2].tenants == ""
  })
}
