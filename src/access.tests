import calls { Edit, Seen }
import time { YearMonth }
import server/access_test { Customer }
import server/scenarios { TestClient, anonymous }
import server/two_worlds
import ./account { joined, signed_in }
import ./apartments
import ./closing { Approval }
import ./equipment
import ./failures { FailureId, Report, Times }
import ./helpers {
  SmallTower, add_equipment, add_need, approval, at, change_need, day, december, february,
  first_failure, home_ids, january, log_failure, move_in, move_out, set_repaired, small_tower,
  tenant,
}
import ./main { play }
import ./money { Money }
import ./my_home
import ./needs
import ./people { id_of, invited }
import ./reports { Answer }
import ./sample
import ./state
import ./tenancies

// This fails if a user can see or change what's another's, or use what's only for staff. It finds
// each export by itself, including any that are added later.
test "each route keeps users apart" with scenarios {
  set_time_limit(5m)
  access_test.run(play, set_up_users, [
    :shared("/_calls/account/join"),
    :shared("/_calls/reset/*"),
  ])
}

// The test above lets a `:shared` route send anything. This one plays a scene twice, changing only
// a secret, and fails if any route then sends an outsider something different.
test "only a manager can tell what someone's email address is" with scenarios {
  set_time_limit(5m)
  two_worlds.run(play, worlds => {
    (tower, (bo, _)) = (tower_with_failure(), invited("bo"))
    manager = tower.manager
    _ = worlds.secretly_either(
      owner: manager,
      outsiders: [copy bo, anonymous()],
      () => manager.post_call(Server.people.invite("Ann", "ann@example.com", :tenant)),
      () => manager.post_call(Server.people.invite("Ann", "amy@example.com", :tenant)),
    )

    for outsider in [bo, anonymous()] { try_hard_writes(outsider, tower) }
  })
}

// The boiler doesn't heat Ann's home, Bo moved in after it was repaired, and Cy left before it
// failed.
test "a tenant can't tell what another home has lost, or their own outside their days"
    with scenarios {
  set_time_limit(5m)
  two_worlds.run(play, worlds => {
    tower = tower_with_failure()
    SmallTower { manager, boiler, .. } = tower
    (cy, mal) = (tenant(manager, "cy", "3A", "01-01"), joined("mal"))
    move_out(manager, "cy", "3A", "02-09")
    (ann, bo) = (tenant(manager, "ann", "1A", "01-01"), tenant(manager, "bo", "2A", "02-11"))
    outage = Report { failed_at: at("02-10 09:00"), repaired_at: at("02-11 00:00") }
    _ = worlds.secretly(
      owner: manager,
      outsiders: [copy ann, copy bo, copy cy, copy mal],
      () => manager.post_call(Server.failures.report(boiler, Seen.of(0), outage)),
    )

    for outsider in [ann, bo, cy, mal] {
      _ = outsider.send(Server.my_home.current(none, february))
      try_hard_writes(outsider, tower)
    }
  })
}

test "neither a neighbor nor a superintendent can tell who lives where" with scenarios {
  set_time_limit(5m)
  two_worlds.run(play, worlds => {
    (tower, (_, bo_id)) = (tower_with_failure(), invited("bo"))
    manager = tower.manager
    (ann, (sam, _)) = (tenant(manager, "ann", "1A", "01-01"), invited("sam", :superintendent))
    homes = home_ids(manager, ["1A", "2A"])
    _ = worlds.secretly_either(
      owner: manager,
      outsiders: [copy ann, copy sam],
      () => manager.post_call(Server.tenancies.move_in(bo_id, homes[0], day("01-01"))),
      () => manager.post_call(Server.tenancies.move_in(bo_id, homes[1], day("01-01"))),
    )

    for outsider in [ann, sam] { try_hard_writes(outsider, tower) }
  })
}

// The backup pump has been down since 07:00, and January is closed with no credits.
fn tower_with_failure() -> SmallTower {
  tower = small_tower()
  log_failure(tower.manager, tower.backup, "03-01 07:00")
  tower.manager.send(Server.closing.close(no_credits(january, 6)))
  tower
}

fn no_credits(month: YearMonth, home_count: Size) -> Seen<Approval> {
  Seen.of(Approval { month, credits: List.filled(home_count, Money.units(0)) })
}

// two_worlds can't make up arguments that work for these, and compares the replies to these
// instead.
fn try_hard_writes(outsider: TestClient, tower: SmallTower) {
  times = Times { failed_at: at("03-01 07:00"), repaired_at: none }
  earlier = Times { ..times, failed_at: at("03-01 06:00") }
  (id, homes) = (first_failure(tower.backup), home_ids(tower.manager, ["2A"]))
  _ = outsider.post_call(Server.failures.report(tower.boiler, Seen.of(0), Report {}))
  _ = outsider.post_call(Server.failures.correct(id, Edit.of(times, earlier), "It was earlier"))
  _ = outsider.post_call(Server.failures.reports_in_question(id, :repair(at("03-01 07:30"))))
  _ = outsider.post_call(Server.failures.repair(first_failure(tower.boiler), none, "Relit"))
  _ = outsider.post_call(Server.failures.withdraw(id, Seen.of(earlier), "A false alarm"))
  _ = outsider.post_call(
    Server.equipment.add(equipment.Details { name: "Spare", homes }, :heat, :now)
  )
  need = needs.Details { pieces: [tower.pump] }
  _ = outsider.post_call(Server.needs.add(tower.boiler, need, :now))
  unticked = Edit.of(need, needs.Details { pieces: [] })
  _ = outsider.post_call(Server.needs.update(tower.boiler, 0, unticked, :now))
  manager_id = id_of(tower.manager, "manager")
  _ = outsider.post_call(Server.tenancies.move_in(manager_id, homes[0], day("01-01")))
  _ = outsider.post_call(Server.closing.close(no_credits(february, 6)))
  _ = outsider.post_call(Server.closing.reopen(january))
  _ = outsider.post_call(Server.sample.load())
}

// Each is sent by a manager last, which shows that only the role stopped it.
test "a manager's write is refused to others even when it would have worked" with scenarios {
  play(() => {
    (manager, others) = (signed_in("manager"), [joined("ann"), invited("sam", :superintendent).0])
    expect is_only_for(manager, others, it => it.send(Server.sample.load()))

    spare = equipment.Details { name: "Spare", homes: home_ids(manager, ["2A"]) }
    expect is_only_for(manager, others, it => {
      _ = it.send(Server.equipment.add(spare, :heat, :now))
    })

    seen = approval(manager, december)
    expect is_only_for(manager, others, it => it.send(Server.closing.close(seen)))
    expect is_only_for(manager, others, it => it.send(Server.closing.reopen(december)))
  })
}

fn is_only_for(
  allowed: TestClient,
  others: [TestClient],
  send: fn(TestClient) fails calls.CallError,
) -> Bool {
  others.all(other => send(other) fails e and e.kind is :forbidden) and send(allowed) succeeds
}

// These list what a role may use after `except`, so that a route that's added later is refused too.
const for_everyone =
  "/_calls/account/* /_calls/my_home/current /_calls/reset/* /_calls/session /_calls/sign_out"

const not_for_tenants: Text = "/credits.csv /credits-by-tenant.csv /_calls/* except {for_everyone}"

const for_crew = "/_calls/board/* /_calls/failures/* /_calls/logbook/*"
const crew_may_read = "/_calls/apartments/list /_calls/equipment/list"
const not_for_superintendents: Text = "{not_for_tenants} {for_crew} {crew_may_read}"

// This is called for each of two tenants, on one server.
fn set_up_users(name: Str) -> Customer {
  (resident, signed_out, manager) = (joined(name), joined("old-{name}"), signed_in("manager"))
  expect signed_out.post("/_calls/sign_out", "").status() == 204
  (superintendent, _) = invited("super-{name}", :superintendent)
  (leaver, leaver_id) = invited("left-{name}", :manager)
  label: Text = name.first_bytes(3)
  manager.send(Server.apartments.add(label, 1))
  move_in(manager, id_of(manager, name), label, "01-01")
  use_each_route(manager, label)
  Customer {
    people: [resident],
    staff: [copy manager, copy superintendent],
    staff_only: [not_for_tenants],
    refused: [(signed_out, "/_calls/account/me"), (superintendent, not_for_superintendents)],
    leavers: [(leaver, manager.new_call(Server.people.set_disabled(leaver_id, true)))],
  }
}

// The test copies these requests, since it couldn't make up ones that work.
fn use_each_route(manager: TestClient, label: Str) {
  pump = add_equipment(manager, "Pump {label}", :water, [label])
  boiler = add_equipment(manager, "Boiler {label}", :heat, [label], :now)
  spare = add_equipment(manager, "Spare {label}", :heat, [label], :since(day("03-01")))
  add_need(manager, boiler, [pump])
  change_need(manager, boiler, 0, [pump, spare], :now)
  log_failure(manager, pump, "03-01 07:00")
  log_failure(manager, boiler, "03-01 07:00", "03-01 08:00")

  times = Times { failed_at: at("03-01 07:00"), repaired_at: none }
  corrected = Edit.of(times, Times { ..times, failed_at: at("03-01 06:00") })
  _ = manager.send(Server.failures.correct(first_failure(pump), corrected, "It was earlier"))
  manager.send(Server.failures.add_note(first_failure(pump), "A seal is on order"))
  log_failure(manager, spare, "03-01 07:00")
  manager.send(Server.failures.repair(first_failure(spare), at("03-01 08:00"), "Relit"))
  set_repaired(manager, first_failure(spare), at("03-01 08:30"))
  seen = Seen.of(Times { ..times, repaired_at: at("03-01 08:00") })
  manager.send(Server.failures.withdraw(first_failure(boiler), seen, "A false alarm"))
  _ = manager.send(Server.failures.reports_in_question(first_failure(pump), :repair(none)))
  answer_each_question(manager, add_equipment(manager, "Riser {label}", :water, [label]))

  slip = apartments.Details { label: state.Label.of("{label}-2") else never, floor: 2 }
  manager.send(Server.apartments.add(slip.label, slip.floor))
  manager.send(Server.apartments.remove(home_ids(manager, [slip.label])[0], Seen.of(slip)))
}

// The repair keeps two reports, and the correction then drops the later one.
fn answer_each_question(manager: TestClient, pump: Str) {
  for hour in 1..=3 { log_failure(manager, pump, "03-01 0{hour}:00") }
  (first, second) = (first_failure(pump), FailureId { equipment_id: pump, position: 1 })
  repaired_at = at("03-01 01:30")
  shown = manager.send(Server.failures.reports_in_question(first, :repair(repaired_at)))
  manager.send(Server.failures.repair(first, repaired_at, "", Answer { choice: :keep, shown }))

  was = Times { failed_at: at("03-01 02:00"), repaired_at: none }
  change = Edit.of(was, Times { ..was, repaired_at: at("03-01 02:30") })
  _ = manager.send(Server.failures.correct(second, change, "Why", Answer {
    choice: :drop,
    shown: shown[1..],
  }))
}
