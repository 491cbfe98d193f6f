import tasks
import server/scenarios { kill, start, wait }
import ./account { joined }
import ./helpers {
  SmallTower, at, first_failure, log_failure, report_now, small_tower, superintendent,
}
import ./logbook
import ./main { play }

test "of several superintendents who report at once, just one opens a failure" with scenarios {
  play(() => {
    tower = small_tower()
    crew = ["sam", "sue", "sid"].map(name => superintendent(name))
    simulate(only: [], () => {
      call = Server.failures.report(tower.pump, Seen.of(0), Report {})
      outcomes = tasks.map_index(crew.size, i => crew[i].send(call))
      expect outcomes.count(it => it is :opened) == 1 and outcomes.count(it => it is :joined) == 2
    })
  })
}

test "a report that crosses with the repair doesn't open a second failure" with scenarios {
  play(() => {
    (SmallTower { manager, pump, .. }, sam) = (small_tower(), superintendent("sam"))
    log_failure(manager, pump, "03-01 08:00")
    simulate(only: [], () => {
      are_saved = tasks.map_index(2, i => if i == 0 {
        manager.send(Server.failures.repair(first_failure(pump), none, "")) succeeds
      } else {
        report_now(sam, pump) succeeds
      })

      expect are_saved[0] and manager.send(Server.logbook.list()).map(it => it.stage) == [:repaired]
      expect manager.send(Server.logbook.story(pump, 0)).steps.size == 2 + Int(are_saved[1])
    })
  })
}

test "a report that comes after the repair doesn't open the failure again" with scenarios {
  play(() => {
    tower = small_tower()
    (sam, sue) = (superintendent("sam"), superintendent("sue"))
    expect report_now(sam, tower.pump) is :opened
    wait(30m)
    sam.send(Server.failures.repair(first_failure(tower.pump), none, ""))
    expect sue.send(Server.failures.report(tower.pump, Seen.of(0), Report {})) fails e
      and e.message.starts_with("Someone has just logged a repair")

    during = Report { failed_at: at("03-01 09:10") }
    expect sue.send(Server.failures.report(tower.pump, Seen.of(1), during)) fails e
      and e.message.contains("down from Mar 1 at 9:00 AM until Mar 1 at 9:30 AM")
    expect sue.send(Server.failures.report(tower.pump, Seen.of(1), Report {})) is :opened
  })
}

test "a second repair is refused, and leaves a newer failure open" with scenarios {
  play(() => {
    SmallTower { manager, pump, .. } = small_tower()
    _ = report_now(manager, pump)
    repairing = Server.failures.repair(first_failure(pump), none, "")
    manager.send(repairing)
    expect manager.send(Server.failures.report(pump, Seen.of(1), Report {})) is :opened
    expect manager.send(repairing) fails e
      and e.message == "Someone has already logged its repair, on Mar 1 at 9:00 AM."
    expect manager.send(Server.failures.report(pump, Seen.of(1), Report {})) is :joined
  })
}

test "a time that can't be right is refused, with the reason" with scenarios {
  play(() => {
    SmallTower { manager, pump, .. } = small_tower()
    expect log_failure(manager, pump, "03-01 09:30") fails e and e.message.contains("in the future")
    expect log_failure(manager, pump, "03-01 08:00", "03-02 08:00") fails e
      and e.message.contains("in the future")
    expect log_failure(manager, pump, "03-01 08:00", "03-01 07:59") fails e
      and e.message == "That's before it failed, on Mar 1 at 8:00 AM."
    last_year = Report { failed_at: LocalTime.read("2026-03-01T08:00") }
    expect manager.send(Server.failures.report(pump, Seen.of(0), last_year)) fails e
      and e.message.contains("Check the year")
  })
}

test "a report that's sent again after a restart is saved once" with scenarios {
  play(() => {
    SmallTower { manager, pump, .. } = small_tower()
    same_call = manager.with_header("idempotency-key", "k1")
    expect report_now(same_call, pump) is :opened
    kill()
    start([])
    expect report_now(same_call, pump) is :opened
    expect report_now(manager, pump) is :joined
  })
}

test "a report is saved once, even if the server crashes or its disk fails" with scenarios {
  play(() => {
    SmallTower { manager, pump, .. } = small_tower()
    same_call = manager.with_header("idempotency-key", "k1")
    _ = simulate(() => same_call.post_call(Server.failures.report(pump, Seen.of(0), Report {})))
    expect report_now(same_call, pump) is :opened
    expect manager.send(Server.logbook.story(pump, 0)).steps.size == 1
  })
}

test "a tenant can't report, repair, correct or withdraw a failure" with scenarios {
  play(() => {
    (SmallTower { manager, pump, .. }, ann) = (small_tower(), joined("ann"))
    log_failure(manager, pump, "03-01 08:00")
    (id, times) = (first_failure(pump), Times { failed_at: at("03-01 08:00"), repaired_at: none })
    earlier = Edit.of(times, Times { ..times, failed_at: at("03-01 02:00") })
    expect report_now(ann, pump) fails e and e.kind is :forbidden
    expect ann.send(Server.failures.repair(id, none, "")) fails e and e.kind is :forbidden
    expect ann.send(Server.failures.correct(id, earlier, "Why")) fails e and e.kind is :forbidden
    expect ann.send(Server.failures.withdraw(id, Seen.of(times), "Why")) fails e
      and e.kind is :forbidden
  })
}
