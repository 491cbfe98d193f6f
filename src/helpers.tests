// Steps that the scenes share. Each makes the calls that the page would.
import calls { Edit, Seen }
import time { Date, YearMonth }
import zone { LocalTime }
import server/scenarios { TestClient, move_clock }
import ./account { signed_in }
import ./apartments
import ./board
import ./building { Details, Rate }
import ./closing { Approval }
import ./credits
import ./effective { Effective }
import ./equipment
import ./failures { FailureId, Outcome, Report, Times }
import ./homes
import ./logbook
import ./needs
import ./people { invited }
import ./supply { Service }
import ./tenancies { Dates }

// Each of the three towers comes back as a record that's named after it, with its manager and its
// equipment's ids.
pub data SmallTower { manager: TestClient, pump: Text, backup: Text, boiler: Text }

// Three floors of two homes each, with a credit of $6 an hour, which is 10 cents a minute.
// - The main pump supplies all six, and the backup pump only 1A and 1B.
// - The boiler heats all but 1A.
pub fn small_tower() -> SmallTower {
  manager = signed_in("manager")
  _ = manager.send(Server.apartments.add_floors(1, 3, "A B"))
  set_credit(manager, 6)
  pump = add_equipment(manager, "Main pump", :water, ["1A", "1B", "2A", "2B", "3A", "3B"])
  backup = add_equipment(manager, "Backup pump", :water, ["1A", "1B"])
  boiler = add_equipment(manager, "Boiler", :heat, ["1B", "2A", "2B", "3A", "3B"])
  SmallTower { manager, pump, backup, boiler }
}

pub const january = YearMonth { year: 2027, month: 1 }
pub const february = YearMonth { year: 2027, month: 2 }
pub const march = YearMonth { year: 2027, month: 3 }

// Worked out by hand, 1A loses 45 minutes, 1B 4 hours 15, and each of the others 6 hours 30.
pub fn busy_february() -> SmallTower {
  tower = small_tower()
  log_failure(tower.manager, tower.pump, "02-10 06:00", "02-10 10:00")
  log_failure(tower.manager, tower.backup, "02-10 05:00", "02-10 06:45")
  log_failure(tower.manager, tower.boiler, "02-10 09:00", "02-10 12:00")
  log_failure(tower.manager, tower.boiler, "02-20 23:45", "02-21 00:15")
  tower
}

pub const november = YearMonth { year: 2026, month: 11 }
pub const december = YearMonth { year: 2026, month: 12 }

// The day that the tickets' cases are set on, in UTC.
pub const january_8 = "2027-01-08 09:00"

pub data ThreeHomes { manager: TestClient, pump: Text }

// A smaller tower at the same credit. The main pump supplies 1A, 2A and 3A.
pub fn three_homes(
  listed: Effective = :always,
  now: Str = january_8,
  has_credit: Bool = true,
) -> ThreeHomes {
  manager = three_empty_homes(now)
  if has_credit { set_credit(manager, 6) }
  pump = add_equipment(manager, "Main pump", :water, ["1A", "2A", "3A"], listed)
  ThreeHomes { manager, pump }
}

pub data BoosterTower {
  manager: TestClient,
  street: Text,
  booster: Text,
  boiler: Text,
  panel: Text,
}

// The same three homes, on January 8, with equipment that depends on other equipment.
// - The street pump supplies 1A.
// - The booster supplies 2A and 3A. It needs the street pump, and the panel.
// - The boiler heats all three, and needs the panel.
pub fn booster_tower(street_is_needed: Effective = :always) -> BoosterTower {
  manager = three_empty_homes(january_8)
  set_credit(manager, 6)
  street = add_equipment(manager, "Street pump", :water, ["1A"])
  booster = add_equipment(manager, "Booster", :water, ["2A", "3A"])
  boiler = add_equipment(manager, "Boiler", :heat, ["1A", "2A", "3A"])
  panel = add_support(manager, "Panel")
  add_need(manager, booster, [street], street_is_needed)
  add_need(manager, booster, [panel])
  add_need(manager, boiler, [panel])
  BoosterTower { manager, street, booster, boiler, panel }
}

// Every scene starts at this time, and the small tower leaves the clock there.
const scene_start = "2027-03-01 09:00"

// This has to come first in a scene, since it moves the clock from the scene's start to `now`.
fn three_empty_homes(now: Str) -> TestClient {
  move_clock(in_utc(now) - in_utc(scene_start))
  manager = signed_in("manager")
  _ = manager.send(Server.apartments.add_floors(1, 3, "A"))
  manager
}

fn in_utc(text: Str) -> Moment {
  time.parse("{text.replace(" ", "T")}:00Z") else panic("that isn't a time")
}

// It earns $24 for each home that has nothing else.
pub fn log_november_failure(crew: TestClient, equipment_id: Str) {
  log_failure(crew, equipment_id, "2026-11-10 08:00", "2026-11-10 12:00")
}

// Each home's credit, from 1A up.
pub fn credits_for(manager: TestClient, month: YearMonth) -> List<Text> {
  manager.send(Server.credits.for_month(month)).rows.map(row => row.figures.credit.text())
}

// This is for the towers of three homes.
pub fn each_home_has(manager: TestClient, month: YearMonth, credit: Str) -> Bool {
  credits_for(manager, month) == [credit, credit, credit]
}

// Whether it's refused as invalid, with a message that has these words.
pub fn is_refused_with(words: Str, step: fn() fails calls.CallError) -> Bool {
  step() fails e and e.kind is :invalid and e.message.contains(words)
}

pub fn approval(manager: TestClient, month: YearMonth) -> Seen<Approval> {
  rows = manager.send(Server.credits.for_month(month)).rows
  Seen.of(Approval { month, credits: rows.map(row => row.figures.credit) })
}

pub fn close_month(manager: TestClient, month: YearMonth) {
  manager.send(Server.closing.close(approval(manager, month)))
}

pub fn home_ids(manager: TestClient, labels: [Str]) -> List<Text> {
  manager.send(Server.apartments.list()).filter(it => labels.has(it.label)).map(it => it.id)
}

pub fn add_equipment(
  manager: TestClient,
  name: Str,
  service: Service?,
  labels: [Str],
  effective: Effective = :always,
) -> Text {
  details = equipment.Details { name, homes: home_ids(manager, labels) }
  manager.send(Server.equipment.add(details, service, effective))
}

pub fn add_support(manager: TestClient, name: Str) -> Text {
  add_equipment(manager, name, none, [])
}

pub fn change_homes(manager: TestClient, id: Str, labels: [Str], effective: Effective = :now) {
  details = manager.send(Server.equipment.one(id)).details
  changed = equipment.Details { ..details, homes: home_ids(manager, labels) }
  _ = manager.send(Server.equipment.update(id, Edit.of(details, changed), effective))
}

pub fn add_need(manager: TestClient, id: Str, pieces: [Text], effective: Effective = :always) {
  manager.send(Server.needs.add(id, needs.Details { pieces }, effective))
}

pub fn change_need(
  manager: TestClient,
  id: Str,
  position: Int,
  pieces: [Text],
  effective: Effective,
) {
  saved = manager.send(Server.needs.of_piece(id)).first_where(it => it.position == position)
  change = Edit.of((saved else panic("there's no such need")).details, needs.Details { pieces })
  _ = manager.send(Server.needs.update(id, position, change, effective))
}

pub fn set_credit(manager: TestClient, rate: Rate, effective: Effective = :always) {
  seen = Seen.of(manager.send(Server.building.settings()).rates)
  manager.send(Server.building.set_rate(seen, rate, effective))
}

pub fn set_time_zone(manager: TestClient, time_zone: Str) {
  details = manager.send(Server.building.settings()).details
  _ = manager.send(Server.building.update(Edit.of(details, Details { ..details, time_zone })))
}

pub fn superintendent(name: Str) -> TestClient { invited(name, :superintendent).0 }

// Reads a time such as "03-01 09:00". With no year, it's in 2027.
pub fn at(text: Str) -> LocalTime {
  year = if text.starts_with("20") { "" } else { "2027-" }
  LocalTime.read("{year}{text.replace(" ", "T")}") else panic("that isn't a time")
}

pub fn first_failure(equipment_id: Str) -> FailureId { FailureId { equipment_id, position: 0 } }

// This is for equipment that has never been repaired.
pub fn report_now(crew: TestClient, equipment_id: Str) -> Outcome {
  crew.send(Server.failures.report(equipment_id, Seen.of(0), Report {}))
}

pub fn log_failure(crew: TestClient, equipment_id: Str, failed: Str, repaired: Str? = none) {
  entered = Report { failed_at: at(failed), repaired_at: repaired.map(text => at(text)) }
  _ = crew.send(
    Server.failures.report(equipment_id, Seen.of(repair_count(crew, equipment_id)), entered)
  )
}

// Corrects when it was repaired. None opens it again.
pub fn set_repaired(crew: TestClient, id: FailureId, repaired_at: LocalTime?) {
  times = crew.send(Server.logbook.story(id.equipment_id, id.position)).entry.times
  _ = crew.send(Server.failures.correct(id, Edit.of(times, Times { ..times, repaired_at }), "Why"))
}

pub fn repair_count(crew: TestClient, equipment_id: Str) -> Int {
  pieces = crew.send(Server.board.current()).pieces
  pieces.first_where(piece => piece.id == equipment_id)?.repair_count else 0
}

pub fn day(text: Str) -> Date { at("{text} 00:00").date }

pub fn move_in(manager: TestClient, id: Str, label: Str, first_day: Str) {
  manager.send(Server.tenancies.move_in(id, home_ids(manager, [label])[0], day(first_day)))
}

pub fn move_out(manager: TestClient, name: Str, label: Str, last_day: Str) {
  shares = manager.send(Server.homes.account(home_ids(manager, [label])[0], none)).shares
  lease = (shares.first_where(it => it.lease.tenant == name) else panic("not a tenant")).lease
  change = Edit.of(lease.dates, Dates { ..lease.dates, last_day: day(last_day) })
  _ = manager.send(Server.tenancies.set_dates(lease.id, change))
}

// Invites someone, and moves them in.
pub fn tenant(manager: TestClient, name: Str, label: Str, first_day: Str) -> TestClient {
  (client, id) = invited(name)
  move_in(manager, id, label, first_day)
  client
}
