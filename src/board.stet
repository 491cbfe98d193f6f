// The crew's view of the tower right now: who is without service, and what to repair first.
import zone { LocalTime }
import server/backend { Now, User }
import ./access
import ./account
import ./failures { FailureId }
import ./repairs { Breakdown, HomeSupply }
import ./state { State }
import ./supply { Service, Status }
import ./tower { Machine, Tower }

pub data Light { key id: Text, label: Text, floor: Int, water: Status, heat: Status }

pub data Piece {
  key id: Text,
  name: Text,
  place: Text,
  service: Service,
  is_backup: Bool,
  is_down: Bool,
  ended_count: Int,  // A report sends this back, to show that it knew of every repair.
}

// A repair that's waiting.
pub data Job {
  failure: FailureId,
  piece: Piece,
  since: LocalTime,
  minutes: Int,
  reporters: List<Text>,
  latest_note: Text,
  restores: List<Text>,  // The homes' ids.
  floors: Text,
  still_without_other: Int,  // How many of those would still lack the other service.
  carried: Int,              // How many of its homes other equipment is keeping supplied.
}

// `jobs` has the repair that restores the most homes first. Retired equipment is left out.
pub data Board {
  now: LocalTime,
  time_zone: Text,
  lights: List<Light>,
  pieces: List<Piece>,
  jobs: List<Job>,
}

export query current(user: User, db: State, now: Now) -> Board {
  whole = access.whole_tower(db, user, now)
  minute = whole.calendar.now
  supplies = whole.homes.map(it => HomeSupply { home_id: it.id, sources: whole.sources_now(it.id) })
  lights = List.filled_by(supplies.size, i => Light {
    id: whole.homes[i].id,
    label: whole.homes[i].label,
    floor: whole.homes[i].floor,
    water: supply.status(supplies[i].sources, :water, minute),
    heat: supply.status(supplies[i].sources, :heat, minute),
  })

  in_use = whole.machines.filter(machine => not whole.homes_on(machine).is_empty())
  ranked = repairs.rank(in_use.filter_map(machine => breakdown_of(machine)), supplies, minute)
  Board {
    now: whole.calendar.local(minute),
    time_zone: db.building.time_zone,
    pieces: in_use.map(machine => piece_of(machine)),
    jobs: ranked.map(repair => job_of(db, whole, lights, repair)),
    lights,
  }
}

fn breakdown_of(machine: Machine) -> Breakdown? {
  since = machine.log.failures[try machine.log.open_position()].start
  Breakdown { equipment_id: machine.id, service: machine.equipment.service, since }
}

fn piece_of(machine: Machine) -> Piece {
  state.Equipment { name, place, service, is_backup, .. } = machine.equipment
  is_down = machine.log.open_position() is not none
  ended_count = machine.log.ended_count()
  Piece { id: machine.id, name, place, service, is_backup, is_down, ended_count }
}

fn job_of(db: State, whole: Tower, lights: [Light], repair: repairs.Repair) -> Job {
  Breakdown { equipment_id, since, .. } = repair.breakdown
  machine = whole.machine(equipment_id) else panic("the breakdown came from this tower")
  position = machine.log.open_position() else panic("only open failures are ranked")
  events = db.history.all().under((equipment_id, position)).values()
  reports = events.filter(event => event.action is :reported | :reported_again)
  restored = Set.of(repair.restores)
  Job {
    failure: FailureId { equipment_id, position },
    piece: piece_of(machine),
    since: whole.calendar.local(since),
    minutes: max(0, whole.calendar.now - since),
    reporters: Set.of(reports.map(it => it.author_id)).map(id => account.name_of(db, id)),
    latest_note: events.last_where(event => not event.note.is_blank())?.note else "",
    restores: repair.restores,
    floors: tower.floors_of(whole.homes.filter(home => restored.has(home.id))),
    still_without_other: lights.count(
      it => restored.has(it.id) and it.water is :out and it.heat is :out
    ),
    carried: whole.homes_on(machine).size - restored.size,
  }
}
