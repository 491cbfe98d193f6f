// The proofs stop at the calendar, and don't say that a mutation saves what was entered. So this
// plays random winters against the real server, across the ends of months and both changes of the
// clocks, and compares each refusal and each figure with winter_model.tests.
import calls { Edit, Seen }
import csv
import random
import time
import server/scenarios { TestClient, wait }
import ./account { signed_in }
import ./closing { Approval }
import ./credits
import ./effective { Effective }
import ./failures { Ending, FailureId, Report, Times }
import ./figures { Figures }
import ./helpers {
  add_need, add_support, change_homes, change_need, home_ids, repair_count, set_credit,
  set_time_zone, small_tower, superintendent, tenant,
}
import ./homes
import ./main { play }
import ./money { Money }
import ./my_home
import ./reports { Answer, ShownReport }
import ./tenancies { Dates }
import ./winter_model {
  Count, Fault, Winter, date_of, day_of, has_bit, last_hour, midnight, month_of, month_starts, wall,
}

const labels: [Str] = ["1A", "1B", "2A", "2B", "3A", "3B"]

// They live there from the start of day `first` to the start of day `end`.
data Resident { name: Text, client: TestClient, home: Int, first: Int = 62, end: Int = 999 }

data Game {
  manager: TestClient,
  sam: TestClient,  // A superintendent, who makes some of the reports.
  ids: List<Text>,
  residents: List<Resident>,
  model: Winter = Winter {},
  dice: random.Rng,
}

// ## Drawing times

// Everything happens close to these days, so that things overlap and touch. The clocks change on
// the first and the fourth, and all but the fourth begin a month.
const busy_days = [1, 93, 121, 134, 152]

fn Game.draw_day(edit self) -> Int {
  today = day_of(@model.now)
  days = busy_days.filter(day => day <= today + 1)
  days[@dice.below(days.size)] + @dice.below(3) - 1
}

fn Game.draw_hour(edit self) -> Int {
  days = busy_days.filter(day => midnight(day) <= @model.now + 3)
  midnight(days[@dice.below(days.size)]) + @dice.below(8) - 3
}

fn Game.draw_fault(edit self) -> Fault {
  start = @draw_hour()
  match @dice.below(6) {
    0 => Fault { start }
    1 => Fault { start, end: @draw_hour() }
    else => Fault { start, end: start + @dice.below(6) }
  }
}

fn Game.draw_effective(edit self) -> (Effective, Int) {
  day = @draw_day()
  match @dice.below(4) {
    0 => (:now, @model.now)
    1 => (:always, @model.closed_until())
    else => (:since(date_of(day)), midnight(day))
  }
}

// ## Steps

// A broken rule or a panic isn't a refusal, and fails the test.
fn is_accepted(step: fn() fails calls.CallError) -> Bool {
  step() catch refusal {
    expect refusal.kind is :invalid
    return false
  }

  true
}

fn times_of(fault: Fault) -> Times {
  Times { failed_at: wall(fault.start), repaired_at: fault.end.map(hour => wall(hour)) }
}

// A failure that's still open is often reported again.
fn Game.report(edit self, which: Int) {
  for _ in 0..=@dice.below(3) {
    fault = @draw_fault()
    seen = Seen.of(repair_count(@manager, @ids[which]))
    entered = Report { failed_at: wall(fault.start), repaired_at: times_of(fault).repaired_at }
    call = Server.failures.report(@ids[which], seen, entered)
    (name, crew) = if @dice.below(2) == 0 { ("sam", copy @sam) } else { ("Manager", copy @manager) }
    expect is_accepted(() => { _ = crew.send(call) }) == @model.report(which, name, fault)
  }
}

// Turns a failure into `fault`. If the model has reports to ask about, that's refused with
// no answer, and they're then kept or dropped.
fn Game.change(
  edit self,
  which: Int,
  position: Int,
  fault: Fault,
  ending: Ending,
  send: fn(Answer?) fails calls.CallError,
) {
  asked = @model.to_ask(which, position, "Manager", fault)
  shown = asked.map(it => ShownReport { reporter: it.reporter, since: wall(it.start) })
  if not asked.is_empty() { expect not is_accepted(() => send(none)) }
  id = FailureId { equipment_id: @ids[which], position }
  _ = is_accepted(() => {
    found = @manager.send(Server.failures.reports_in_question(id, ending))
    expect found == shown
  })

  is_kept = @dice.below(2) == 0
  answer = Answer { choice: if is_kept { :keep } else { :drop }, shown }
  expect is_accepted(() => send(if asked.is_empty() { none } else { some(copy answer) }))
    == @model.save(which, position, fault, kept: if is_kept { asked } else { [] })
}

fn Game.repair(edit self, which: Int) {
  position = @model.pieces[which].faults.find_where(it => it.is_open()) else return
  was = @model.pieces[which].faults[position]
  end: Int? = match @dice.below(3) {
    0 => none
    1 => was.start + @dice.below(3)
    else => @draw_hour()
  }

  (id, at) = (FailureId { equipment_id: @ids[which], position }, end.map(hour => wall(hour)))
  crew = copy @manager
  fault = @model.read(which, position, was, Fault { ..was, end: end else @model.now })
  @change(which, position, fault, :repair(at), answer => {
    crew.send(Server.failures.repair(id, at, "", answer))
  })
}

fn Game.amend(edit self, which: Int) {
  count = @model.pieces[which].faults.size
  if count == 0 { return }
  id = FailureId { equipment_id: @ids[which], position: @dice.below(count) }
  was = @model.pieces[which].faults[id.position]
  crew = copy @manager
  if @dice.below(4) == 0 {
    @change(which, id.position, Fault { ..was, is_withdrawn: true }, :withdrawal, answer => {
      crew.send(Server.failures.withdraw(id, Seen.of(times_of(was)), "Why", answer))
    })

    return
  }

  typed = match @dice.below(3) {
    0 => Fault { start: was.start + @dice.below(5) - 2, end: was.end }
    1 => Fault { start: was.start, end: was.start + @dice.below(8) }
    else => @draw_fault()
  }

  if typed.start < 0 { return }  // The model has no hours before its first.
  fault = @model.read(which, id.position, was, typed)
  change = Edit.of(times_of(was), times_of(fault))
  if fault == was {
    expect not is_accepted(() => { _ = crew.send(Server.failures.correct(id, change, "Why")) })
    return
  }

  @change(which, id.position, fault, :correction(times_of(fault)), answer => {
    _ = crew.send(Server.failures.correct(id, change, "Why", answer))
  })
}

fn Game.set_rate(edit self) {
  ((effective, since), cents) = (@draw_effective(), @dice.below(2_000))
  expect is_accepted(() => set_credit(@manager, Money.units(cents), effective))
    == @model.set_rate(since, cents)
}

// This changes no tick, one or two.
fn Game.toggle_homes(edit self, which: Int) {
  ((effective, since), now) = (@draw_effective(), @model.now)
  var bits = @model.pieces[which].homes[now]
  for _ in 0..@dice.below(3) { bits ^= 1 << @dice.below(4) }
  chosen = [0, 1, 2, 3, 4, 5].filter(it => has_bit(bits, it)).map(it => labels[it])
  expect is_accepted(() => change_homes(@manager, @ids[which], chosen, effective))
    == @model.set_homes(which, since, bits)
}

// This changes up to two ticks of a need, or clears them all. If there's no such need, it adds one.
fn Game.toggle_need(edit self, which: Int, wanted: Int) {
  (effective, hour) = @draw_effective()
  since = if effective is :always and hour == 0 { -1 } else { hour }
  count = @model.pieces[which].needs.size
  position = min(wanted, count)
  var bits = if position < count { @model.pieces[which].needs[position][@model.now + 1] } else { 0 }
  if @dice.below(4) == 0 { bits = 0 }
  for _ in 0..@dice.below(3) { bits ^= 1 << @dice.below(4) }
  chosen = [0, 1, 2, 3].filter(it => has_bit(bits, it)).map(it => @ids[it])
  expect is_accepted(() => if position < count {
    change_need(@manager, @ids[which], position, chosen, effective)
  } else {
    add_need(@manager, @ids[which], chosen, effective)
  }) == @model.set_need(which, position, since, bits)
}

fn Game.close(edit self) {
  // Months that lost service only close in order, so this often tries the next one.
  next = (@model.closed_months.last() else -1) + 1
  number = if @dice.below(2) == 0 { next } else { @dice.below(6) }
  rows = @manager.send(Server.credits.for_month(month_of(number))).rows
  seen = Seen.of(Approval { month: month_of(number), credits: rows.map(row => row.figures.credit) })
  expect is_accepted(() => @manager.send(Server.closing.close(seen))) == @model.close(number)
}

fn Game.reopen(edit self) {
  number = @model.closed_months.get(@dice.below(2)) else 0
  expect is_accepted(() => @manager.send(Server.closing.reopen(month_of(number))))
    == @model.reopen(number)
}

fn Game.move(edit self) {
  (who, first) = (@dice.below(@residents.size), @draw_day())
  last = if @dice.below(3) == 0 { none } else { some(@draw_day()) }
  lease = @share_of(@residents[who], 0).0.lease
  dates = Dates { first_day: date_of(first), last_day: last.map(day => date_of(day)) }
  call = Server.tenancies.set_dates(lease.id, Edit.of(lease.dates, dates))
  was = (@residents[who].first, @residents[who].end)
  kept = (first, (last else 998) + 1)
  is_allowed =
    first <= (last else first) and not @model.takes_a_final_day(@residents[who].home, was, kept)
  expect is_accepted(() => { _ = @manager.send(call) }) == is_allowed
  final = @final_cents(@residents[who])
  if is_allowed { (@residents[who].first, @residents[who].end) = kept }
  for number, cents in @final_cents(@residents[who]) { expect cents >= final[number] }
}

// Their credit for each closed month.
fn Game.final_cents(self, resident: Resident) -> List<Int> {
  count = (@model.closed_months.last() else -1) + 1
  List.filled_by(count, number => @earned_in(resident, number).cents)
}

// An hour passes, or all the time until the next busy day.
fn Game.pass_time(edit self) {
  next = busy_days.map(day => midnight(day) - 2).first_where(hour => hour > @model.now)
  hours = if next is some(hour) and @dice.below(3) == 0 {
    hour - @model.now
  } else {
    1 + @dice.below(3)
  }

  if @model.now + hours >= last_hour { return }
  wait(1h * hours)
  @model.now += hours
  if hours > 24 {  // Their sessions may have run out.
    (@manager, @sam) = (signed_in("manager"), signed_in("sam"))
    for edit resident in @residents { resident.client = signed_in(resident.name) }
  }
}

fn Game.take_step(edit self) {
  which = @dice.below(4)
  match @dice.below(24) {
    0..=3 => @report(which)
    4 | 5 => @repair(which)
    6..=8 => @amend(which)
    9 => @set_rate()
    10 | 11 => @toggle_homes(@dice.below(3))
    12 => @close()
    13 => @reopen()
    14 | 15 => @move()
    16..=19 => {
      // Several saves in a row are what it takes to replace a piece.
      position = @dice.below(2)
      for _ in 0..4 { @toggle_need(which, position) }
    }
    else => @pass_time()
  }
}

// ## Comparing

fn count_of(shown: Figures) -> Count {
  Count { water: shown.water, heat: shown.heat, lost: shown.lost, cents: shown.credit.units }
}

fn number_of(month: time.YearMonth) -> Int { (month.year - 2026) * 12 + month.month - 10 }

// What the model says that this resident earned, of these days.
fn Game.earned(self, resident: Resident, first: Int, end: Int) -> Count {
  @model.count(resident.home, max(first, resident.first), min(end, resident.end))
}

fn Game.earned_in(self, resident: Resident, number: Int) -> Count {
  @earned(resident, month_starts[number], month_starts[number + 1])
}

// As the manager sees it, with the number of the month that it's for.
fn Game.share_of(self, resident: Resident, number: Int) -> (homes.Share, Int) {
  id = home_ids(@manager, [labels[resident.home]])[0]
  account = @manager.send(Server.homes.account(id, month_of(number)))
  share = account.shares.first_where(it => it.lease.tenant == resident.name) else never
  (copy share, number_of(account.statement.month))
}

fn Game.check_month(self, number: Int) {
  account = @manager.send(Server.credits.for_month(month_of(number)))
  (first, end) = (month_starts[number], month_starts[number + 1])
  expect account.rows.map(row => count_of(row.figures))
    == List.filled_by(6, home => @model.count(home, first, end))
  expect (account.standing is :closed) == (midnight(end) <= @model.closed_until())
}

// A home's month is cut on each day that someone moves in, and after each that someone moves out.
fn Game.rows_by_tenant(self, home: Int, number: Int) -> List<List<Text>> {
  start = if number == 0 { -30 } else { month_starts[number] }  // Day 0 is October's last.
  stop = month_starts[number + 1]
  residents = @residents.filter(it => it.home == home)
  var rows = List<List<Text>>(), first = start
  for end in start + 1..=stop {
    if end < stop and not residents.any(it => it.first == end or it.end == end) { continue }
    count = @model.count(home, max(first, 0), end)
    if count.lost > 0 {
      rows.push([
        labels[home],
        residents.filter(it => it.first < end and first < it.end).map(it => it.name).join(", "),
        "{date_of(first)}",
        "{date_of(end - 1)}",
        "{count.lost}",
        Money.units(count.cents).text(),
        if midnight(stop) <= @model.closed_until() { "yes" } else { "no" },
      ])
    }

    first = end
  }

  rows
}

fn Game.check_sheet_by_tenant(self, number: Int) {
  body = @manager.get("/credits-by-tenant.csv?month={month_of(number)}").body
  var rows = csv.rows(body, ',')
  _ = rows.remove(0)

  // Two who moved in on the same day may be named in either order.
  for edit cells in rows {
    cells[1] = cells[1].split_text(", ").list().sorted().join(", ")
  }

  expect rows == [0, 1, 2, 3, 4, 5].flat_map(home => @rows_by_tenant(home, number))

  // Posting every row credits each home once.
  for home, label in labels {
    posted = rows.filter(cells => cells[0] == label).sum(cells => Money.read(cells[5]) else never)
    expect posted.units == @model.count(home, month_starts[number], month_starts[number + 1]).cents
  }
}

fn Game.check_resident(self, resident: Resident, number: Int) {
  (share, shared_month) = @share_of(resident, number)
  expect share.credit.units == @earned_in(resident, shared_month).cents

  seen = resident.client.send(Server.my_home.current(none, month_of(number))) else never
  (statement, shown_month) = (seen.statement, number_of(seen.statement.month))
  expect seen.stay.label == labels[resident.home] and shown_month <= number
  if shown_month < number { expect @earned_in(resident, number) == Count {} }
  expect count_of(statement.figures) == @earned_in(resident, shown_month)
  expect statement.lines.sum(line => line.minutes) == statement.figures.lost
  expect statement.lines.sum(line => line.minutes * line.rate.units)
    == statement.figures.credit.units * 60
  for drawn in statement.days {
    day = drawn.date.day_number() - date_of(0).day_number()
    expect drawn.marks.sum(mark => mark.minutes) == @earned(resident, day, day + 1).lost
  }

  by_month =
    List.filled_by(7, each => (each, @earned_in(resident, each))).filter(it => it.1.lost > 0)
  expect statement.months.map(it => (number_of(it.month), count_of(it.figures)))
    == by_month.reversed()
  expect statement.total.units == by_month.sum(it => it.1.cents)

  expect seen.services.size
    == if resident.first <= day_of(@model.now) < resident.end { 2 } else { 0 }
  for service in seen.services {
    expect service.running?.minutes == @running(resident, service.service is :water)
  }
}

// How long the service has been out, since they moved in.
fn Game.running(self, resident: Resident, is_water: Bool) -> Int? {
  if not @model.is_out(resident.home, is_water, @model.now) { return none }
  var start = @model.now
  while start > midnight(resident.first) and @model.is_out(resident.home, is_water, start - 1) {
    start -= 1
  }

  (@model.now - start) * 60
}

fn new_game(seed: u64) -> Game {
  tower = small_tower()
  set_time_zone(tower.manager, "America/New_York")
  residents = [("ann", 1), ("bo", 2), ("cy", 2)].map(((name, home)) => Resident {
    name,
    home,
    client: tenant(tower.manager, name, labels[home], "01-01"),
  })

  Game {
    ids: [tower.pump, tower.backup, tower.boiler, add_support(tower.manager, "Panel")],
    manager: tower.manager,
    sam: superintendent("sam"),
    residents,
    dice: random.new(seed),
  }
}

test "the server agrees with a model of a whole winter" (seed: u64) with scenarios {
  set_time_limit(5m)
  play(() => {
    var game = new_game(seed)
    for _ in 0..75 {
      game.take_step()
      (who, number) = (game.dice.below(3), game.dice.below(7))
      game.check_month(number)
      game.check_sheet_by_tenant(number)
      game.check_resident(game.residents[who], number)
    }

    for number in 0..7 {
      game.check_month(number)
      game.check_sheet_by_tenant(number)
      for resident in game.residents { game.check_resident(resident, number) }
    }
  })
}
