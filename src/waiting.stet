// The repairs that the tower is waiting for, with the one that would restore the most homes first.
import ./owed
import ./pieces { Piece }
import ./repairs { Breakdown, HomeSupply, Repair }
import ./tower { Tower }

// `supplies` has each of the tower's homes, with its sources now. The sets have equipment's ids.
pub fn ranked(
  whole: Tower,
  supplies: [HomeSupply],
  down: Set<Text>,
  in_use: Set<Text>,
) -> List<Repair> {
  spec db = whole.saved
  spec now = whole.calendar.now
  spec ids = supplies.map(it => it.home_id)
  proved require supplies.size == whole.homes.size and every i, home in supplies {
    home.home_id == whole.homes[i].id and owed.are_sources_at(home.sources, db, home.home_id, now)
  }

  proved require every id: Text { down.has(id) == owed.is_down(db, id, now) }
  proved require every piece in whole.pieces {
    in_use.has(piece.id) == owed.is_in_use(db, piece.id, now)
  }

  // Each is of equipment that's down, and names just the homes that it would restore.
  claim every repair in result {
    owed.awaits_repair(db, repair.breakdown.equipment_id)
      and repair.restores == owed.restored(db, ids, repair.breakdown.equipment_id, now)
  }

  // No other repair would restore more than the first, even of equipment that isn't listed.
  claim every id: Text {
    if owed.awaits_repair(db, id) {
      owed.restored(db, ids, id, now).size <= (result.first()?.restores.size else 0)
    }
  }

  breakdowns = breakdowns_of(whole, down, in_use)
  prove every breakdown in breakdowns { owed.is_ranked_truly(supplies, db, breakdown, now) } by {
    owed.restores_agree(supplies, db, breakdown, now)
  }

  prove every id: Text {
    every home in supplies {
      if owed.awaits_repair(db, id) and owed.is_restored(db, home.home_id, id, now) {
        any breakdown in breakdowns { breakdown.equipment_id == id }
      }
    }
  } by {
    owed.restores_only_in_use(db, home.home_id, id, now)
    prove owed.is_in_use(db, id, now)
    prove in_use.has(id)
  }

  repairs.rank(breakdowns, supplies, whole.calendar.now)
}

fn breakdowns_of(whole: Tower, down: Set<Text>, in_use: Set<Text>) -> List<Breakdown> {
  spec db = whole.saved
  spec now = whole.calendar.now
  proved require every id: Text { down.has(id) == owed.is_down(db, id, now) }
  claim every found in result {
    owed.awaits_repair(db, found.equipment_id)
      and db.equipment.row(found.equipment_id) is not none
      and every id: Text {
        found.still_idle.has(id) == owed.stays_idle(db, id, now, found.equipment_id)
      }
  }

  claim every piece in whole.pieces {
    if in_use.has(piece.id) and owed.awaits_repair(db, piece.id) {
      any found in result { found.equipment_id == piece.id }
    }
  }

  whole.pieces.filter_map(piece => {
    if in_use.has(piece.id) { breakdown_of(whole, piece, down) } else { none }
  })
}

fn breakdown_of(whole: Tower, piece: Piece, down: Set<Text>) -> Breakdown? {
  spec db = whole.saved
  spec now = whole.calendar.now
  proved require every id: Text { down.has(id) == owed.is_down(db, id, now) }
  claim if result is some(found) {
    every id: Text {
      found.still_idle.has(id) == owed.stays_idle(db, id, now, piece.id)
    }
  }

  claim (result is none) == not piece.log.failures.any(it => it.is_open())
  claim if result is some(found) {
    found.equipment_id == piece.id
      and any it in piece.log.failures { it.is_open() and it.start == found.since }
  }

  since = piece.log.failures[try piece.log.open_position()].start
  others = down.filter(id => id != piece.id)
  prove owed.are_down(db, others, now, piece.id)
  still_idle = whole.network.unmet(others, whole.calendar.now).union(others)
  Breakdown { equipment_id: piece.id, since, still_idle }
}
