import calls { Edit, Seen }
import server/access_test { Customer }
import server/scenarios { TestClient, anonymous }
import server/two_worlds
import ./account { joined, signed_in }
import ./apartments
import ./failures { Report, Times }
import ./helpers {
  Scene, add_equipment, at, day, first_failure, home_ids, log_failure, move_in, small_tower, tenant,
}
import ./main { play }
import ./my_home
import ./people { id_of, invited }
import ./tenancies

// This fails if a user can see or change what's another's, or use what's only for staff. It finds
// each export by itself, including any that are added later.
test "each route keeps users apart" with scenarios {
  set_time_limit(5m)
  access_test.run(play, set_up_users, [
    :shared("/_calls/account/join"),
    :shared("/_calls/reset/*"),
  ])
}

// The test above lets a `:shared` route send anything. This one plays a scene twice, changing only
// a secret, and fails if any route then sends an outsider something different.
test "only a manager can tell what someone's email address is" with scenarios {
  set_time_limit(5m)
  two_worlds.run(play, worlds => {
    (manager, (bo, _)) = (signed_in("manager"), invited("bo"))
    _ = worlds.secretly_either(
      owner: manager,
      outsiders: [bo, anonymous()],
      () => manager.post_call(Server.people.invite("Ann", "ann@example.com", :tenant)),
      () => manager.post_call(Server.people.invite("Ann", "amy@example.com", :tenant)),
    )
  })
}

// The boiler doesn't heat Ann's home, and Bo moved in after it was repaired.
test "a tenant can't tell what another home has lost, or their own before they came"
    with scenarios {
  set_time_limit(5m)
  two_worlds.run(play, worlds => {
    Scene { manager, boiler, .. } = small_tower()
    (ann, bo) = (tenant(manager, "ann", "1A", "01-01"), tenant(manager, "bo", "2A", "02-11"))
    outage = Report { failed_at: at("02-10 09:00"), repaired_at: at("02-11 00:00") }
    _ = worlds.secretly(
      owner: manager,
      outsiders: [copy ann, copy bo, joined("mal")],
      () => manager.post_call(Server.failures.report(boiler, Seen.of(0), outage)),
    )

    for client in [ann, bo] {
      _ = client.send(Server.my_home.current(none, helpers.february))
    }
  })
}

test "neither a neighbor nor a superintendent can tell who lives where" with scenarios {
  set_time_limit(5m)
  two_worlds.run(play, worlds => {
    (manager, (_, bo_id)) = (small_tower().manager, invited("bo"))
    (ann, (sam, _)) = (tenant(manager, "ann", "1A", "01-01"), invited("sam", :superintendent))
    homes = home_ids(manager, ["1A", "2A"])
    _ = worlds.secretly_either(
      owner: manager,
      outsiders: [ann, sam],
      () => manager.post_call(Server.tenancies.move_in(bo_id, homes[0], day("01-01"))),
      () => manager.post_call(Server.tenancies.move_in(bo_id, homes[1], day("01-01"))),
    )
  })
}

// These list what a role may use after `except`, so that a route that's added later is refused too.
const for_everyone =
  "/_calls/account/* /_calls/my_home/* /_calls/reset/* /_calls/session /_calls/sign_out"

const not_for_tenants: Text = "/credits.csv /_calls/* except {for_everyone}"

const for_crew = "/_calls/board/* /_calls/failures/* /_calls/logbook/*"
const crew_may_read = "/_calls/apartments/list /_calls/equipment/list"
const not_for_superintendents: Text = "{not_for_tenants} {for_crew} {crew_may_read}"

// This is called for each of two tenants, on one server.
fn set_up_users(name: Str) -> Customer {
  (resident, signed_out, manager) = (joined(name), joined("old-{name}"), signed_in("manager"))
  expect signed_out.post("/_calls/sign_out", "").status() == 204
  (superintendent, _) = invited("super-{name}", :superintendent)
  (leaver, leaver_id) = invited("left-{name}", :manager)
  label: Text = name.first_bytes(3)
  use_each_route(manager, label)
  move_in(manager, id_of(manager, name), label, "01-01")
  Customer {
    people: [resident],
    staff: [copy manager, copy superintendent],
    staff_only: [not_for_tenants],
    refused: [(signed_out, "/_calls/account/me"), (superintendent, not_for_superintendents)],
    leavers: [(leaver, manager.new_call(Server.people.set_disabled(leaver_id, true)))],
  }
}

// The test copies these requests, since it couldn't make up ones that work.
fn use_each_route(manager: TestClient, label: Str) {
  manager.send(Server.apartments.add(label, 1))
  pump = add_equipment(manager, "Pump {label}", :water, [label])
  boiler = add_equipment(manager, "Boiler {label}", :heat, [label], :now)
  log_failure(manager, pump, "03-01 07:00")
  log_failure(manager, boiler, "03-01 07:00", "03-01 08:00")

  times = Times { failed_at: at("03-01 07:00"), repaired_at: none }
  corrected = Edit.of(times, Times { ..times, failed_at: at("03-01 06:00") })
  _ = manager.send(Server.failures.correct(first_failure(pump), corrected, "It was earlier"))
  manager.send(Server.failures.add_note(first_failure(pump), "A seal is on order"))
  seen = Seen.of(Times { ..times, repaired_at: at("03-01 08:00") })
  manager.send(Server.failures.withdraw(first_failure(boiler), seen, "A false alarm"))
}
