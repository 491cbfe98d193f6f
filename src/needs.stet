// What each piece of equipment needs of the others. A need is known by its piece's id and its
// position among that piece's needs, and a manager saves one at a time.
import calls { Edit }
import server/backend { Now, Staff, Tx }
import ./calendar
import ./effective { Effective }
import ./network { Network }
import ./owed
import ./span { Minute, forever }
import ./state { Need, State }
import ./stranding
import ./tower { Tower }

// `pieces` has the equipment's ids.
pub data Details { pieces: List<Text> }

// `has_had` is the pieces that it has had at any time, by which one that was removed is known.
pub data Saved { key position: Int, details: Details, has_had: List<Text> }

export query of_piece(_: Staff, db: State, now: Now, id: Text) -> List<Saved> {
  needs = find(db, id)
  List.filled_by(needs.size, position => Saved {
    position,
    details: details_of(needs[position], now),
    has_had: needs[position].ever_listed(),
  })
}

export mutation add(
  _: Staff,
  edit db: State,
  edit tx: Tx,
  id: Text,
  details: Details,
  effective: Effective,
) {
  // Nothing changes from before it takes effect.
  claim if succeeds and effective.first_minute(old db, old tx.now) returns since {
    owed.is_same_until(old db, db, since)
  }

  claim if succeeds and owed.has_no_loop(old db) { owed.has_no_loop(db) }

  var needs = find(db, id), need = Need()
  check_details(db, details)
  if details.pieces.is_empty() {
    fail calls.invalid("Choose the equipment that meets this need.")
  }

  since = effective.first_minute(db, tx.now)
  need.set(since, Set.of(details.pieces))
  needs.push(need)
  save(edit db, id, needs, since, tx.now)
}

// A need is never deleted, since past credits rest on it. It's removed by giving it no pieces.
export mutation update(
  _: Staff,
  edit db: State,
  edit tx: Tx,
  id: Text,
  position: Int,
  change: Edit<Details>,
  effective: Effective,
) -> Details {
  // Nothing changes from before it takes effect.
  claim if succeeds and effective.first_minute(old db, old tx.now) returns since {
    owed.is_same_until(old db, db, since)
  }

  claim if succeeds and owed.has_no_loop(old db) { owed.has_no_loop(db) }

  // Every other need keeps its history.
  claim if succeeds {
    every each: Text {
      every i, need in owed.needs_of(old db, each) {
        (each == id and i == position) or identical(owed.needs_of(db, each)[i], need)
      }
    }
  }

  // A need isn't left with nothing, for a minute in which it had a piece that hasn't run since.
  claim if succeeds {
    stranding.keeps_need(
      old db,
      owed.needs_of(old db, id)[position],
      owed.needs_of(db, id)[position],
    )
  }

  var needs = find(db, id)
  saved = copy (needs.get(position) else fail calls.not_found("There's no such need."))
  old_details = details_of(saved, tx.now)
  details = change.over(old_details)
  check_details(db, details)

  since = effective.first_minute(db, tx.now)
  (was, chosen) = (Set.of(old_details.pieces), Set.of(details.pieces))
  needs[position].save(since, effective is not :now, was, chosen)
  stranding.check_need(Tower(db, tx.now), saved, needs[position])
  save(edit db, id, needs, since, tx.now)
  details_of(needs[position], tx.now)
}

fn find(db: State, id: Str) -> List<Need> {
  if not db.equipment.has(id) { fail calls.not_found("There's no such equipment.") }
  db.needs.get(id) else []
}

fn details_of(need: Need, now: Moment) -> Details {
  Details { pieces: need.at(calendar.minute_of(now)).keys().sorted() }
}

fn check_details(db: State, details: Details) {
  if not details.pieces.all(id => db.equipment.has(id)) {
    fail calls.invalid("Some of that equipment isn't listed. Reload, and try again.")
  }
}

// The needs differ from those that are saved only from `since` on.
fn save(edit db: State, id: Text, needs: List<Need>, since: Minute, now: Moment) {
  proved require every minute in 0..since {
    owed.are_same_needs(owed.needs_of(db, id), needs, minute)
  }

  claim owed.is_same_until(old db, db, since)
  claim if succeeds and owed.has_no_loop(old db) { owed.has_no_loop(db) }

  spec before = db
  db.needs.put(id, needs)
  proof owed.follows_from_pieces(before, db, since)
  check_no_loop(db, id, now)
  proof owed.gains_no_loop(before, db, id)
}

// rules.stet refuses a loop too, but can't name its pieces.
fn check_no_loop(db: State, id: Text, now: Moment) {
  claim if succeeds {
    every minute in 0..forever { not owed.depends_on(db, id, id, minute) }
  }

  links = Network(db)
  minute = links.first_loop(id) else return
  names = links.loop_from(id, minute).map(it => name_of(db, it)).join(", which needs ")
  when: Text = if minute > 0 { " on {db.calendar(now).describe(minute)}" } else { "" }
  fail calls.invalid("That would make a loop{when}: {name_of(db, id)} needs {names}.")
}

fn name_of(db: State, id: Str) -> Text {
  db.equipment.get(id)?.name else panic("a need is only of listed equipment")
}
