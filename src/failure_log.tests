test "a second report joins the open failure, and the earlier start stands" {
  var log = FailureLog {}
  expect [100, 120, 90].map(start => log.report(Failure { start })) == [0, 0, 0]
  expect log.failures == [Failure { start: 90 }]
}

test "equipment may fail again in the minute that it's repaired, but not before" {
  repaired = Failure { start: 100, repaired: 130 }
  var log = FailureLog { failures: [repaired] }
  expect log.report(Failure { start: each(50, 100, 129) }) fails Clash { failure }
    and failure == repaired
  expect log.report(Failure { start: 130 }) == 1
  expect log.report(Failure { start: 129 }) fails _
}

test "a failure that was forgotten can be logged between two others" {
  var log = FailureLog { failures: [Failure { start: 10, repaired: 20 }, Failure { start: 50 }] }
  expect log.report(Failure { start: 30, repaired: 51 }) fails _
  expect log.report(Failure { start: 30, repaired: 50 }) == 2
}

test "a false alarm is in nobody's way, and a repair can't be undone under a later failure" {
  var log = FailureLog { failures: [Failure { start: 10, repaired: 20 }, Failure { start: 50 }] }
  expect log.replace(0, Failure { start: 10 }) fails _
  log.replace(1, Failure { start: 50, is_withdrawn: true })
  log.replace(0, Failure { start: 10 })
  expect log.open_position() == 0
}

test "a breakdown that was over within its first minute is logged once" {
  var log = FailureLog {}
  expect log.report(Failure { start: 10, repaired: 10 }) == 0
  expect log.report(Failure { start: 10, repaired: 10 }) fails _
  expect log.report(Failure { start: 10 }) == 1
}
