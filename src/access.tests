import calls { Edit, Seen }
import server/access_test { Customer }
import server/scenarios { TestClient, anonymous }
import server/two_worlds
import ./account { joined, signed_in }
import ./failures { Times }
import ./helpers { add_equipment, at, first_failure, log_failure }
import ./main { play }
import ./people { invited }
import ./apartments

// This fails if a user can see or change what's another's, or use what's only for staff. It finds
// each export by itself, including any that are added later.
test "each route keeps users apart" with scenarios {
  set_time_limit(5m)
  access_test.run(play, set_up_users, [
    :shared("/_calls/account/join"),
    :shared("/_calls/reset/*"),
  ])
}

// The test above lets a `:shared` route send anything. This one plays a scene twice, changing only
// a secret, and fails if any route then sends an outsider something different.
test "only a manager can tell what someone's email address is" with scenarios {
  set_time_limit(5m)
  two_worlds.run(play, worlds => {
    (manager, (bo, _)) = (signed_in("manager"), invited("bo"))
    _ = worlds.secretly_either(
      owner: manager,
      outsiders: [bo, anonymous()],
      () => manager.post_call(Server.people.invite("Ann", "ann@example.com", :tenant)),
      () => manager.post_call(Server.people.invite("Ann", "amy@example.com", :tenant)),
    )
  })
}

// These list what a role may use after `except`, so that a route that's added later is refused too.
const for_everyone = "/_calls/account/* /_calls/reset/* /_calls/session /_calls/sign_out"
const not_for_tenants: Text = "/_calls/* except {for_everyone}"

const for_crew = "/_calls/board/* /_calls/failures/* /_calls/logbook/*"
const crew_may_read = "/_calls/apartments/list /_calls/equipment/list"
const not_for_superintendents: Text = "{not_for_tenants} {for_crew} {crew_may_read}"

// This is called for each of two tenants, on one server.
fn set_up_users(name: Str) -> Customer {
  (tenant, signed_out, manager) = (joined(name), joined("old-{name}"), signed_in("manager"))
  expect signed_out.post("/_calls/sign_out", "").status() == 204
  use_each_route(manager, label: name.first_bytes(3))
  (superintendent, _) = invited("super-{name}", :superintendent)
  (leaver, leaver_id) = invited("left-{name}", :manager)
  Customer {
    people: [copy tenant],
    staff: [copy manager, copy superintendent],
    staff_only: [not_for_tenants],
    refused: [(signed_out, "/_calls/account/me"), (superintendent, not_for_superintendents)],
    leavers: [(leaver, manager.new_call(Server.people.set_disabled(leaver_id, true)))],
  }
}

// The test copies these requests, since it couldn't make up ones that work.
fn use_each_route(manager: TestClient, label: Str) {
  manager.send(Server.apartments.add(label, 1))
  pump = add_equipment(manager, "Pump {label}", :water, [label])
  boiler = add_equipment(manager, "Boiler {label}", :heat, [label], :now)
  log_failure(manager, pump, "03-01 07:00")
  log_failure(manager, boiler, "03-01 07:00", "03-01 08:00")

  times = Times { failed_at: at("03-01 07:00"), repaired_at: none }
  corrected = Edit.of(times, Times { ..times, failed_at: at("03-01 06:00") })
  _ = manager.send(Server.failures.correct(first_failure(pump), corrected, "It was earlier"))
  manager.send(Server.failures.add_note(first_failure(pump), "A seal is on order"))
  seen = Seen.of(Times { ..times, repaired_at: at("03-01 08:00") })
  manager.send(Server.failures.withdraw(first_failure(boiler), seen, "A false alarm"))
}
