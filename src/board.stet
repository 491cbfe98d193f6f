// The crew's view of the tower right now: who is without service, and what to repair first.
import zone { LocalTime }
import server/backend { Now, User }
import ./access
import ./account
import ./failures { FailureId }
import ./floor_words
import ./outlook { Outlook }
import ./owed
import ./pieces { Piece }
import ./repairs { Breakdown, HomeSupply, Repair }
import ./roles { Role }
import ./span { Minute, Span }
import ./state { State }
import ./supply { BoardStatus, Service, Source }
import ./tower { Home, Tower }
import ./usage
import ./waiting

pub data Light { key id: Text, label: Text, floor: Int, water: BoardStatus, heat: BoardStatus }

pub data ShownPiece {
  key id: Text,
  name: Text,
  place: Text,
  service: Service?,
  is_backup: Bool,
  is_down: Bool,
  is_stopped: Bool,
  is_retired: Bool,
  repair_count: Int,  // A report sends this back, to show that it knew of every repair.
}

// A repair that's waiting.
pub data Job {
  failure: FailureId,
  piece: ShownPiece,
  since: LocalTime,
  minutes: Int,
  reporters: List<Text>,
  latest_note: Text,
  restores: List<Text>,  // The homes' ids.
  floors: Text,
  outlook: Outlook,
}

// `jobs` has the repair that restores the most homes first. Retired equipment has no job, but
// is in `pieces`, since a failure of it may be logged late.
pub data Board {
  now: LocalTime,
  time_zone: Text,
  lights: List<Light>,
  pieces: List<ShownPiece>,
  jobs: List<Job>,
}

export query current(user: User, db: State, now: Now) -> Board {
  spec this_minute = db.calendar(now).now
  claim succeeds == (user.role >= Role.superintendent.rank)

  // Each apartment has one light, which shows its services as they are, and which are at risk.
  claim if succeeds {
    every id: Text {
      if db.apartments.row(id) is not none {
        any light in result.lights { light.id == id }
      }
    }
  }

  claim if succeeds {
    result.lights.size == db.apartments.size() and every light in result.lights {
      light.water == owed.board_status(db, light.id, :water, this_minute)
        and light.heat == owed.board_status(db, light.id, :heat, this_minute)
    }
  }

  // The report form offers these, so any equipment that a credit can rest on has to be here.
  claim if succeeds {
    every id: Text {
      if db.equipment.row(id) is not none {
        any piece in result.pieces { piece.id == id }
      }
    }
  }

  // Each job names just the homes that it would restore, and no repair beats the first.
  claim if succeeds {
    every job in result.jobs {
      owed.awaits_repair(db, job.piece.id)
        and job.restores
          == owed.restored(db, result.lights.map(it => it.id), job.piece.id, this_minute)
    }
  }

  claim if succeeds {
    every id: Text {
      if owed.awaits_repair(db, id) {
        owed.restored(db, result.lights.map(it => it.id), id, this_minute).size
          <= (result.jobs.first()?.restores.size else 0)
      }
    }
  }

  whole = access.whole_tower(db, user, now)
  minute = whole.calendar.now
  supplies = whole.homes.map(it => HomeSupply { home_id: it.id, sources: whole.sources_now(it.id) })
  (down, in_use) = (db.down_at(minute), usage.in_use(whole))
  shaky = whole.network.dependents(down, minute).union(down)
  lights =
    List.filled_by(supplies.size, i => light_of(whole.homes[i], supplies[i].sources, shaky, whole))
  prove every i, home in whole.homes { lights[i].id == home.id }
  prove every light in lights {
    light.water == owed.board_status(db, light.id, :water, minute)
      and light.heat == owed.board_status(db, light.id, :heat, minute)
  }

  prove lights.map(it => it.id) == supplies.map(it => it.home_id)
  ranked = waiting.ranked(whole, supplies, down, in_use)
  Board {
    now: whole.calendar.local(minute),
    time_zone: db.building.time_zone,
    pieces: whole.pieces.map(piece => shown_piece(db, whole, piece, in_use)),
    jobs: ranked.map(repair => job_of(db, whole, supplies, in_use, repair)),
    lights,
  }
}

// `shaky` has the pieces that are down, and all that depend on those.
fn light_of(home: Home, sources: [Source], shaky: Set<Text>, whole: Tower) -> Light {
  spec db = whole.saved
  spec now = whole.calendar.now
  proved require owed.are_sources_at(sources, db, home.id, now)
  proved require every id: Text { shaky.has(id) == owed.is_shaky(db, id, now) }
  claim result.id == home.id
  claim result.water == owed.board_status(db, home.id, :water, now)
  claim result.heat == owed.board_status(db, home.id, :heat, now)

  proof owed.sources_agree(sources, db, home.id, Span { start: now, end: now + 1 }, :water, now)
  proof owed.sources_agree(sources, db, home.id, Span { start: now, end: now + 1 }, :heat, now)
  Light {
    id: home.id,
    label: home.label,
    floor: home.floor,
    water: status_of(sources, :water, shaky, whole.calendar.now),
    heat: status_of(sources, :heat, shaky, whole.calendar.now),
  }
}

fn status_of(sources: [Source], service: Service, shaky: Set<Text>, now: Minute) -> BoardStatus {
  match supply.status(sources, service, now) {
    :unsupplied => :unsupplied
    :out => :out
    :on | :reduced => {
      is_at_risk = sources.any(it => it.supplies(service, now) and shaky.has(it.equipment_id))
      if is_at_risk { :at_risk } else { :on }
    }
  }
}

fn shown_piece(db: State, whole: Tower, piece: Piece, in_use: Set<Text>) -> ShownPiece {
  state.Equipment { name, place, service, is_backup, .. } = piece.equipment
  ShownPiece {
    id: piece.id,
    name,
    place,
    service,
    is_backup,
    is_down: piece.log.open_position() is not none,
    is_stopped: piece.is_stopped(whole.calendar.now),
    is_retired: not in_use.has(piece.id),
    repair_count: failures.repair_count(db, piece.id),
  }
}

fn job_of(
  db: State,
  whole: Tower,
  supplies: [HomeSupply],
  in_use: Set<Text>,
  repair: Repair,
) -> Job {
  claim result.piece.id == repair.breakdown.equipment_id and result.restores == repair.restores

  Breakdown { equipment_id, since, .. } = repair.breakdown
  piece = whole.piece(equipment_id) else panic("the breakdown came from this tower")
  position = piece.log.open_position() else panic("only open failures are ranked")
  events = db.history.all().under((equipment_id, position)).values()
  notes = events.flat_map(event => event.kept.map(it => it.note) + [event.note])
  reports = db.reports_of(equipment_id, position)
  restored = Set.of(repair.restores)
  Job {
    failure: FailureId { equipment_id, position },
    piece: shown_piece(db, whole, piece, in_use),
    since: whole.calendar.local(since),
    minutes: max(0, whole.calendar.now - since),
    reporters: Set.of(reports.map(it => it.reporter_id)).map(id => account.name_of(db, id)),
    latest_note: notes.last_where(note => not note.is_blank()) else "",
    restores: repair.restores,
    floors: floor_words.floors_of(whole.homes.filter(home => restored.has(home.id))),
    outlook: Outlook(whole, supplies, in_use, repair.breakdown),
  }
}
