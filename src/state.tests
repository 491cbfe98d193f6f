// These tests break each rule that rules.stet runs, on purpose. The mutations never do,
// so nothing else would notice if a rule were weakened or removed.

const now = Moment.from_seconds(9000 * 60)

fn sample_state() -> State {
  var sample = State {}
  sample.apartments.insert("1a", Apartment { label: "1A", floor: 1 })
  sample.apartments.insert("2a", Apartment { label: "2A", floor: 2 })
  var homes = Ticks()
  homes.set(0, Set.of(["1a"]))
  pump = Equipment { name: "Pump", place: "", service: :water, is_backup: false, homes }
  sample.equipment.insert("pump", pump)
  panel = Equipment { ..pump, name: "Panel", service: none, homes: Ticks() }
  sample.equipment.insert("panel", panel)
  log_failure(edit sample, Failure { start: 100, repaired: 200 }, author_id: "bo")
  sample
}

// Saves a failure as the pump's only one, without any of the mutations' checks.
fn log_failure(edit db: State, failure: Failure, author_id: Str = "ann") {
  db.logs.put("pump", FailureLog { failures: [failure] })
  event = Event { author_id, at: now, action: :corrected, failure, note: "" }
  db.history.insert(("pump", 0, "{db.history.size()}"), event)
}

fn disconnect_pump(edit db: State, since: Minute) {
  _ = db.equipment.update("pump", pump => pump.homes.set(since, Set<Text>()))
}

fn add_need(edit db: State, id: Str, needed: Str, since: Minute) {
  var need = Need()
  need.set(since, Set.of([Text(needed)]))
  db.needs.put(id, (db.needs.get(id) else []) + [need])
}

// Returns whether the rules let Ann make this edit if she has this role.
fn is_allowed(role: Role, make_edit: fn(edit State)) -> Bool {
  is_allowed_from(sample_state(), role, make_edit)
}

fn is_allowed_from(before: State, role: Role, make_edit: fn(edit State)) -> Bool {
  refusal_from(before, role, make_edit) is none
}

fn refusal_from(before: State, role: Role, make_edit: fn(edit State)) -> Text? {
  var after = copy before, tx = saved_state.fake_tx("ann", now, role.rank)
  make_edit(edit after)
  saved_state.run_rules(before, after, edit tx)
  tx.broken_rule.map(rule => "{rule}")
}

fn is_only_for_managers(make_edit: fn(edit State)) -> Bool {
  Role.all.all(role => is_allowed(role, make_edit) == (role is :manager))
}

test "only a manager can set someone else's name" {
  expect is_allowed(:tenant, db => db.names.put("ann", "Ann"))
  expect is_only_for_managers(db => db.names.put("bo", "Bo"))
}

test "only a manager can change the tower" {
  expect is_only_for_managers(db => db.apartments.put("1b", Apartment { label: "1B", floor: 1 }))
  expect is_only_for_managers(db => db.apartments.remove("2a"))
  expect is_only_for_managers(db => disconnect_pump(edit db, 5000))
  expect is_only_for_managers(db => add_need(edit db, "pump", "panel", 5000))
  expect is_only_for_managers(db => db.rates.set(5000, 250))
  expect is_only_for_managers(db => { db.building.name = "Elm Court" })
}

test "only the crew can log a failure" {
  role = each(Role.all)
  expect is_allowed(role, db => log_failure(edit db, Failure { start: 100 })) == (role != :tenant)
}

test "each change to a failure is recorded, under its author's name and for good" {
  expect not is_allowed(:manager, db => db.logs.remove("pump"))
  expect not is_allowed(:manager, db => log_failure(edit db, Failure { start: 1 }, author_id: "bo"))
  expect not is_allowed(:manager, db => db.history.remove(("pump", 0, "0")))
}

// Gives the pump these failures, and files one event.
fn file_event(
  edit db: State,
  failures: List<Failure>,
  position: Int,
  action: Action,
  told: Failure,
) {
  db.logs.put("pump", FailureLog { failures })
  event = Event { author_id: "ann", at: now, action, failure: told, note: "" }
  db.history.insert(("pump", position, "new"), event)
}

const first = Failure { start: 100, repaired: 200 }
const second = Failure { start: 300 }

test "a change has to be filed under the failure that it changed" {
  expect is_allowed(:manager, db => file_event(edit db, [first, second], 1, :reported, second))
  expect not is_allowed(:manager, db => file_event(edit db, [first, second], 0, :noted, first))
  expect not is_allowed(:manager, db => file_event(edit db, [first], 1, :reported, second))
  expect not is_allowed(:manager, db => file_event(edit db, [], 0, :withdrawn, first))
  longer = Failure { start: 50, repaired: 200 }
  expect not is_allowed(:manager, db => file_event(edit db, [longer, second], 1, :reported, second))
}

test "an event has to have the times that were saved" {
  (action, saved) = each(
    (Action.corrected, Failure { start: 90, repaired: 200 }),
    (Action.withdrawn, Failure { ..first, is_withdrawn: true }),
    (Action.noted, first),
  )

  expect is_allowed(:manager, db => file_event(edit db, [saved], 0, action, saved))
  told = each(Failure { ..saved, start: 95 }, Failure { ..saved, repaired: none })
  expect not is_allowed(:manager, db => file_event(edit db, [saved], 0, action, told))
}

test "an event is dated when it's saved" {
  at = each(now - 1m, now, now + 1m)
  event = Event { author_id: "ann", at, action: :noted, failure: first, note: "A note" }
  expect is_allowed(:manager, db => db.history.insert(("pump", 0, "new"), event)) == (at == now)
}

test "a report can't leave out a repair that's saved with it" {
  over = Failure { start: 300, repaired: 400 }
  expect is_allowed(:manager, db => file_event(edit db, [first, over], 1, :reported, over))
  expect not is_allowed(:manager, db => file_event(edit db, [first, over], 1, :reported, second))
}

test "a repair only ends an open failure" {
  var before = sample_state()
  before.logs.put("pump", FailureLog { failures: [first, second] })
  (saved, told) = (Failure { start: Minute(each(250, 300)), repaired: 400 }, Minute(each(400, 401)))
  is_repaired = is_allowed_from(before, :manager, db => {
    file_event(edit db, [first, saved], 1, :repaired, Failure { ..saved, repaired: told })
  })

  expect is_repaired == (saved.start == 300 and told == 400)
  later = Failure { ..first, repaired: 210 }
  expect not is_allowed(:manager, db => file_event(edit db, [later], 0, :repaired, later))
}

test "a second report keeps its own start, and the failure gets the earlier one" {
  var before = sample_state()
  before.logs.put("pump", FailureLog { failures: [first, second] })
  (told, saved) = (Minute(each(250, 300, 350)), Minute(each(250, 300, 350)))
  is_joined = is_allowed_from(before, :manager, db => {
    file_event(edit db, [first, Failure { start: saved }], 1, :reported_again, Failure {
      start: told,
    })
  })

  expect is_joined == (saved == min(told, 300))
}

test "a correction or a withdrawal can't pass for something else" {
  action = each(Action.all)
  (reopened, withdrawn) = (Failure { start: 100 }, Failure { ..first, is_withdrawn: true })
  expect is_allowed(:manager, db => file_event(edit db, [reopened], 0, action, reopened))
    == (action is :corrected)
  expect is_allowed(:manager, db => file_event(edit db, [withdrawn], 0, action, withdrawn))
    == (action is :withdrawn)
}

const als = FiledReport { reporter_id: "al", start: 300, note: "" }
const beas = FiledReport { reporter_id: "bea", start: 500, note: "" }

// The pump's second failure is open, and has these reports.
fn reported_by(reports: [FiledReport]) -> State {
  var db = sample_state()
  db.logs.put("pump", FailureLog { failures: [first, second] })
  for i, FiledReport { reporter_id, start, note } in reports {
    action: Action = if i == 0 { :reported } else { :reported_again }
    event = Event { author_id: reporter_id, at: now, action, failure: Failure { start }, note }
    db.history.insert(("pump", 1, "{i}"), event)
  }

  db
}

test "a repair that's dated before one of several reports has to drop it or keep it" {
  (action, end) = (each(Action.repaired, Action.corrected), Minute(each(499, 500)))
  saved = Failure { ..second, repaired: end }
  ending = Event { author_id: "ann", at: now, action, failure: saved, note: "" }
  (event, is_dropped) = each(
    (ending, false),
    (Event { ..ending, dropped: [als] }, false),
    (Event { ..ending, kept: [beas] }, false),
    (Event { ..ending, dropped: [beas] }, true),
  )

  is_alone = each(false, true)
  before = if is_alone { reported_by([beas]) } else { reported_by([als, beas]) }
  expect is_allowed_from(before, :manager, db => {
    db.logs.put("pump", FailureLog { failures: [first, saved] })
    db.history.insert(("pump", 1, "new"), event)
  }) == (is_dropped or is_alone or end == 500)
}

test "a withdrawal has to drop or keep each report that someone else made" {
  (reporter_id, is_dropped) = (Text(each("ann", "bea")), each(false, true))
  (own, other) = (FiledReport { ..als, reporter_id: "ann" }, FiledReport { ..beas, reporter_id })
  saved = Failure { ..second, is_withdrawn: true }
  var event = Event { author_id: "ann", at: now, action: :withdrawn, failure: saved, note: "" }
  if is_dropped { event.dropped = [other] }
  expect is_allowed_from(reported_by([own, other]), :manager, db => {
    db.logs.put("pump", FailureLog { failures: [first, saved] })
    db.history.insert(("pump", 1, "new"), event)
  }) == (is_dropped or reporter_id == "ann")
}

test "a report that's kept has to open a failure from its start" {
  (saved, start) = (Failure { ..second, repaired: 400 }, Minute(each(450, 500, 501)))
  ending = Event {
    author_id: "ann",
    at: now,
    action: :repaired,
    failure: saved,
    note: "",
    kept: [beas],
  }

  opening = Event { ..ending, action: :carried_over, failure: Failure { start } }
  expect is_allowed_from(reported_by([als, beas]), :manager, db => {
    db.logs.put("pump", FailureLog { failures: [first, saved, opening.failure] })
    db.history.insert(("pump", 1, "new"), ending)
    db.history.insert(("pump", 2, "new"), opening)
  }) == (start == 500)
}

test "a withdrawn failure can't be changed" {
  var before = sample_state()
  before.logs.put("pump", FailureLog { failures: [Failure { ..first, is_withdrawn: true }] })
  expect not is_allowed_from(
    before,
    :manager,
    db => file_event(edit db, [first], 0, :corrected, first),
  )
}

test "nothing fails or is repaired in the future" {
  expect is_allowed(:manager, db => log_failure(edit db, Failure { start: 100, repaired: 9000 }))
  future = each(Failure { start: 100, repaired: 9001 }, Failure { start: 9001 })
  expect not is_allowed(:manager, db => log_failure(edit db, future))
}

test "only a manager can move someone in or out" {
  tenancy = Tenancy { apartment_id: "1a", first_day: time.date(now), last_day: none }
  expect is_only_for_managers(db => db.tenancies.put(("ann", "1"), Private("ann", tenancy)))
}

test "a tenancy is filed under its tenant, and is in a listed apartment" {
  (owner, apartment_id) = (each("ann", "bo"), each("1a", "9z"))
  tenancy = Tenancy { apartment_id, first_day: time.date(now), last_day: none }
  expect is_allowed(:manager, db => db.tenancies.put(("ann", "1"), Private(owner, tenancy)))
    == (owner == "ann" and apartment_id == "1a")
}

test "past rates and equipment aren't rewritten" {
  var before = sample_state()
  before.rates.set(0, 100)
  expect is_allowed_from(before, :manager, db => db.rates.set(0, 200))
  expect not is_allowed_from(before, :manager, db => { db.rates.changes[0].value = 200 })
  expect not is_allowed(:manager, db => db.equipment.remove("pump"))
  expect not is_allowed(:manager, db => {
    _ = db.equipment.update("pump", pump => { pump.service = :heat })
  })

  expect not is_allowed(:manager, db => {
    _ = db.equipment.update("pump", pump => { pump.homes = Ticks() })
  })
}

test "a change that breaks two rules is refused by the first" {
  var before = sample_state()
  tenancy = Tenancy { apartment_id: "1a", first_day: time.date(now), last_day: none }
  before.tenancies.put(("bo", "1"), Private("bo", tenancy))
  expect refusal_from(before, :manager, db => db.apartments.remove("1a"))
    == "Someone lives here or has lived here, so it can't be removed."
}

test "support equipment never has homes" {
  pump = sample_state().equipment.get("pump") else never
  var panel = Equipment { ..pump, name: "New panel", service: none }
  panel.homes.set(5000, Set<Text>())
  expect not is_allowed(:manager, db => db.equipment.put("new", panel))
  panel.homes = Ticks()
  expect is_allowed(:manager, db => db.equipment.put("new", panel))
}

test "a need's past isn't rewritten" {
  var before = sample_state()
  add_need(edit before, "pump", "panel", 0)
  expect is_allowed_from(before, :manager, db => {
    _ = db.needs.update("pump", needs => needs[0].set(0, Set<Text>()))
  })

  expect not is_allowed_from(before, :manager, db => db.needs.put("pump", [Need()]))
  expect not is_allowed_from(before, :manager, db => db.needs.put("pump", []))
  expect not is_allowed_from(before, :manager, db => db.needs.remove("pump"))
}

test "no piece ever needs itself, even for a minute" {
  expect not is_allowed(:manager, db => add_need(edit db, "pump", "pump", 5000))
  var before = sample_state()
  add_need(edit before, "pump", "panel", 0)
  _ = before.needs.update("pump", needs => needs[0].set(300, Set<Text>()))
  since = Minute(each(0, 299, 300))
  expect is_allowed_from(before, :manager, db => add_need(edit db, "panel", "pump", since))
    == (since == 300)
}

test "a need is only of listed equipment" {
  expect not is_allowed(:manager, db => add_need(edit db, "pump", "nothing", 0))
  expect not is_allowed(:manager, db => add_need(edit db, "nothing", "pump", 0))
}

// Whether the closings may go from these months of 1970 to those, on the first of April.
fn may_close(from: [Int], to: [Int], minutes_off: Int = 0) -> Bool {
  april = Moment.from_seconds(90 * 24 * 60 * 60)
  var before = State { closings: from.map(month => closing_of(month, 0)) }
  var after = copy before, tx = saved_state.fake_tx("ann", april, Role.manager.rank)
  after.closings = to.map(month => closing_of(month, minutes_off))
  saved_state.run_rules(before, after, edit tx)
  tx.broken_rule is none
}

fn closing_of(month: Int, minutes_off: Int) -> Closing {
  days = [31, 59, 90, 120][month - 1]
  Closing { month: YearMonth { year: 1970, month }, until: days * 24 * 60 + minutes_off }
}

test "a month is closed once it's over, and only the latest closing is undone" {
  expect may_close([], [2]) and may_close([1], [1, 3]) and may_close([1, 2], [1])
  expect not may_close([1], [1, 4]) and not may_close([], [2], minutes_off: -1)
  expect not may_close([2], [2, 1]) and not may_close([2], [2, 2])
  expect not may_close([1, 2], [2]) and not may_close([1, 2], [])
}

// The pump was down from minute 100 to 200, and the time before minute 150 is closed.
fn is_allowed_once_closed(make_edit: fn(edit State)) -> Bool {
  var before = sample_state()
  before.closings.push(Closing { month: YearMonth { year: 1970, month: 1 }, until: 150 })
  is_allowed_from(before, :manager, make_edit)
}

test "a closed month's credits don't change, to the minute" {
  minute = Minute(each(149, 150))
  is_open = minute == 150
  expect is_allowed_once_closed(db => db.rates.set(minute, 250)) == is_open
  expect is_allowed_once_closed(db => disconnect_pump(edit db, minute)) == is_open
  expect is_allowed_once_closed(db => add_need(edit db, "pump", "panel", minute)) == is_open
  shorter = Failure { start: 100, repaired: minute }
  expect is_allowed_once_closed(db => log_failure(edit db, shorter)) == is_open
  expect not is_allowed_once_closed(db => db.equipment.remove("pump"))
  expect not is_allowed_once_closed(db => { db.building.currency = :eur })
}

test "a tenant keeps a day that lost service, once it's closed" {
  (lost_day, next_day) =
    (Date { year: 1970, month: 1, day: 1 }, Date { year: 1970, month: 1, day: 2 })
  was = Tenancy { apartment_id: "1a", first_day: lost_day, last_day: none }
  var before = sample_state()
  before.tenancies.put(("bo", "1"), Private("bo", was))
  until = Minute(each(100, 101))  // The pump failed in minute 100.
  before.closings.push(Closing { month: YearMonth { year: 1970, month: 1 }, until })

  (kept, has_the_day) = each(
    (Tenancy { ..was, last_day: lost_day }, true),
    (Tenancy { ..was, first_day: next_day }, false),
    (Tenancy { ..was, apartment_id: "2a" }, false),
  )

  expect is_allowed_from(before, :manager, db => db.tenancies.put(("bo", "1"), Private("bo", kept)))
    == (has_the_day or until == 100)
  expect is_allowed_from(before, :manager, db => db.tenancies.remove(("bo", "1"))) == (until == 100)
}

test "nothing is given a name that's taken, but a pair that's already saved can be changed" {
  var before = sample_state()
  pump = before.equipment.get("pump") else never
  pair: [(Text, Label, Name)] = [("one", "PH 1", "Main pump"), ("two", "PH  1", "Main  pump")]
  for (id, label, name) in pair {
    before.apartments.insert(id, Apartment { label, floor: 9 })
    before.equipment.insert(id, Equipment { ..pump, name })
  }

  (gap, is_free) = each((" ", false), ("  ", true), ("   ", false), ("-", true))
  home = Apartment { label: "PH{gap}1", floor: 8 }
  expect is_allowed_from(before, :manager, db => db.apartments.put("two", home)) == is_free
  expect is_allowed_from(before, :manager, db => db.apartments.put("new", home)) == (gap == "-")
  piece = Equipment { ..pump, name: "Main{gap}pump", is_backup: true }
  expect is_allowed_from(before, :manager, db => db.equipment.put("two", piece)) == is_free
  expect is_allowed_from(before, :manager, db => db.equipment.put("new", piece)) == (gap == "-")
}

test "a tower that's full is refused only what would add to it" {
  past_limit = each(-1, 0, 1)
  var before = sample_state()
  pump = before.equipment.get("pump") else never
  before.equipment.put("other", Equipment {
    ..pump,
    name: "Other",
    homes: ticks.ticked("2a", 299_999 + past_limit),
  })

  before.needs.put("other", [ticks.ticked("panel", 10_000 + past_limit)])
  for i in 3..5_000 + past_limit {
    before.equipment.put("{i}", Equipment {
      ..pump,
      name: Name.of("{i}") else never,
      homes: Ticks(),
    })
  }

  spare = Equipment { ..pump, name: "Spare", homes: Ticks() }
  refusals = [
    refusal_from(before, :manager, db => db.equipment.put("spare", spare)),
    refusal_from(before, :manager, db => disconnect_pump(edit db, 5000)),
    refusal_from(before, :manager, db => add_need(edit db, "pump", "panel", 0)),
  ]

  when_full: List<Text> = [
    "The tower is full. It can list 5,000 pieces of equipment.",
    "The tower is full. Its equipment's homes can be ticked or unticked 300,000 times in all.",
    "The tower is full. Its needs' pieces can be ticked or unticked 10,000 times in all.",
  ]

  expect refusals.filter_map(it => copy it) == if past_limit < 0 { [] } else { when_full }
  expect is_allowed_from(before, :manager, db => db.equipment.put("pump", Equipment {
    ..pump,
    name: "Renamed",
  }))

  expect is_allowed_from(before, :superintendent, db => log_failure(edit db, Failure {
    start: 100,
  }))
}
