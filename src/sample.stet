// A made-up tower with ten weeks of failures, for trying the app out.
import calls
import server/backend { Staff, Tx }
import ./calendar
import ./failure_log { Failure }
import ./span { Minute }
import ./state { Apartment, Equipment, Event, Label, Name, Need, Note, Place, State }
import ./supply { Service }
import ./ticks { Ticks }

const top_floor = 16
const all_doors = "ABCDEF"

table Piece | title: Name | place: Place | service: Service | is_backup: Bool | floors: (Int, Int)
    | doors: Str {
  street_pump     | "Street pump"    | "Basement"           | :water | false | (1, 6)  | all_doors
  street_standby  | "Street standby" | "Basement"           | :water | true  | (1, 6)  | all_doors
  booster         | "Upper booster"  | "Pump room, floor 6" | :water | false | (7, 16) | all_doors
  booster_standby | "Upper standby"  | "Pump room, floor 6" | :water | true  | (7, 10) | all_doors
  east_boiler     | "East boiler"    | "Boiler room"        | :heat  | false | (1, 16) | "ABC"
  west_boiler     | "West boiler"    | "Boiler room"        | :heat  | false | (1, 16) | "DEF"
  spare_boiler    | "Spare boiler"   | "Boiler room"        | :heat  | true  | (1, 8)  | all_doors
}

// Each has how many minutes ago it began, and how long it lasted if it's over.
const incidents: [(Piece, Int, Int?, Note)] = [
  (:east_boiler, 96_400, 610, "The igniter won't spark."),
  (:booster, 71_000, 385, "The motor trips its breaker."),
  (:booster_standby, 70_900, 140, "It overheated while carrying the load."),
  (:street_pump, 52_300, 1_500, "A bearing is grinding."),
  (:west_boiler, 33_100, 845, "The circulator has seized."),
  (:spare_boiler, 32_800, 190, "It locked out on low water."),
  (:booster, 17_700, 255, "The pressure switch is stuck."),
  (:west_boiler, 8_100, 530, "The flame sensor is sooted up."),
  (:booster, 7_800, 410, "The coupling has sheared."),
  (:booster, 3_900, 95, "It's air-locked after the main was flushed."),
  (:street_standby, 2_950, none, "It failed its weekly test. A capacitor is on order."),
  (:west_boiler, 310, none, "The gas valve won't open. The heating engineer is due at noon."),
  (:booster, 205, none, "The shaft seal is leaking badly, so I've shut it off."),
  (:booster_standby, 80, none, "It cut out, and won't restart."),
]

export mutation load(_: Staff, edit db: State, edit tx: Tx) {
  if db.apartments.size() > 0 or db.equipment.size() > 0 or not db.rates.changes.is_empty() {
    fail calls.invalid("The sample can only be loaded before anything else is listed.")
  }

  db.building.name = "Alder House"
  db.rates.set(0, 250)
  for floor in 1..=top_floor {
    for door in all_doors.chars {
      label = Label.of("{floor}{door}") else panic("that's short enough")
      db.apartments.insert(tx.new_id(), Apartment { label, floor })
    }
  }

  var ids = List<Text>()
  for piece in Piece.all {
    id = tx.new_id()
    ids.push(id)
    db.equipment.insert(id, equipment_for(db, piece))
    for (which, minutes_ago, length, note) in incidents {
      if which == piece {
        add_incident(edit db, edit tx, id, minutes_ago, length, note)
      }
    }
  }

  // The upper pumps have nothing to pump unless one of the street's is running.
  var from_the_street = Need()
  from_the_street.set(0, Set.of([ids[Int(Piece.street_pump)], ids[Int(Piece.street_standby)]]))
  for piece in [Piece.booster, :booster_standby] {
    db.needs.insert(ids[Int(piece)], [from_the_street])
  }
}

fn equipment_for(db: State, piece: Piece) -> Equipment {
  var ids = Set<Text>(), homes = Ticks()
  for row in db.apartments.all() {
    Apartment { label, floor } = row.value()
    is_on_riser = piece.doors.has(label[label.size - 1])
    if is_on_riser and piece.floors.0 <= floor <= piece.floors.1 { ids.add(row.key()) }
  }

  homes.set(0, ids)
  Equipment {
    name: piece.title,
    place: piece.place,
    service: piece.service,
    is_backup: piece.is_backup,
    homes,
  }
}

fn add_incident(edit db: State, edit tx: Tx, id: Str, minutes_ago: Int, length: Int?, note: Note) {
  start = Minute(calendar.minute_of(tx.now) - minutes_ago)
  failure = Failure { start, repaired: length.map(minutes => Minute(start + minutes)) }
  var log = db.log_of(id)
  position = log.report(failure) catch _ { panic("the sample's failures don't overlap") }
  db.logs.put(id, log)

  at = calendar.moment_of(start)
  reported = Event {
    author_id: tx.user_id,
    at,
    action: :reported,
    failure: Failure { start },
    note,
  }

  db.history.insert((id, position, tx.new_id()), reported)
  if failure.repaired is some(end) {
    repaired = Event {
      ..reported,
      at: calendar.moment_of(end),
      action: :repaired,
      failure,
      note: "",
    }

    db.history.insert((id, position, tx.new_id()), repaired)
  }
}
