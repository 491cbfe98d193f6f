// The pumps, boilers and support equipment, and which homes each supplies. The crew read this, and
// a manager keeps it.
import calls { Edit }
import fields
import server/backend { Now, Staff, Tx, User }
import ./access
import ./calendar
import ./effective { Effective }
import ./floor_words
import ./owed
import ./span { Minute, forever }
import ./state { Equipment, Name, Place, State }
import ./stranding
import ./supply { Service }
import ./ticks { Ticks }
import ./tower { Home, Tower }
import ./usage

// The list is sorted and filtered by this, since a filter has no choice for a missing service.
pub type Kind = water | heat | support

table kind_of(service: Service?) -> Kind {
  some(:water) => :water
  some(:heat)  => :heat
  none         => :support
}

pub data Listing {
  key id: Text,
  name: Text,
  place: Text,
  service: Service?,
  kind: Kind,
  is_backup: Bool,
  is_retired: Bool,
  is_stopped: Bool,
  needs: List<Text>,  // Each is like "Street pump or Street standby".
  floors: Text,
  homes: Int,
}

pub Listing is fields.Fields

export query list(user: User, db: State, now: Now) -> List<Listing> {
  whole = access.whole_tower(db, user, now)
  (in_use, minute) = (usage.in_use(whole), whole.calendar.now)
  whole.pieces.map(piece => {
    Equipment { name, place, service, is_backup, .. } = piece.equipment
    homes = whole.homes_on(piece)
    floors = floor_words.floors_of(homes)
    Listing {
      id: piece.id,
      name,
      place,
      service,
      kind: kind_of(service),
      is_backup,
      is_retired: not in_use.has(piece.id),
      is_stopped: piece.is_stopped(minute),
      needs: whole.network.needs_of(piece.id, minute)
        .map(need => whole.names(it => need.has(it.id)).join(" or ")),
      floors,
      homes: homes.size,
    }
  })
}

// `homes` has the apartments' ids. `is_backup` is only a label, since any piece that's running
// keeps its homes supplied.
pub data Details { name: Name, place: Place = "", is_backup: Bool = false, homes: List<Text> }

// What the form for adding or changing a piece offers. Once anything has failed, a new backup that
// counted from the start would wipe out credits, so the form no longer suggests that.
pub data Choices { homes: List<Home>, has_failures: Bool }

export query choices(_: Staff, db: State, now: Now) -> Choices {
  Choices { homes: copy Tower(db, now).homes, has_failures: db.logs.size() > 0 }
}

pub data Saved { service: Service?, details: Details }

export query one(_: Staff, db: State, now: Now, id: Text) -> Saved {
  saved = find(db, id)
  Saved { service: saved.service, details: details_of(db, saved, now) }
}

export mutation add(
  _: Staff,
  edit db: State,
  edit tx: Tx,
  details: Details,
  service: Service?,
  effective: Effective,
) -> Text {
  // Nothing changes from before it takes effect.
  claim if succeeds and effective.first_minute(old db, old tx.now) returns since {
    owed.is_same_until(old db, db, since)
  }

  id = tx.new_id()
  check_details(db, id, service, details)
  var homes = Ticks()
  if service is not none {
    if details.homes.is_empty() { fail calls.invalid("Choose the homes that it supplies.") }
    homes.set(effective.first_minute(db, tx.now), Set.of(details.homes))
  }

  Details { name, place, is_backup, .. } = details
  spec before = db
  db.equipment.insert(id, Equipment { name, place, service, is_backup, homes })
  proof if effective.first_minute(before, tx.now) returns since {
    owed.follows_from_pieces(before, db, since)
  }

  id
}

// Equipment is never deleted, since past credits rest on it. It's retired once it has no homes, and
// no piece in use needs it.
export mutation update(
  _: Staff,
  edit db: State,
  edit tx: Tx,
  id: Text,
  change: Edit<Details>,
  effective: Effective,
) -> Details {
  // Nothing changes from before it takes effect.
  claim if succeeds and effective.first_minute(old db, old tx.now) returns since {
    owed.is_same_until(old db, db, since)
  }

  // A save that changes what it's called leaves all that has been earned alone.
  claim if succeeds and labels_of(db.equipment.row(id)) != labels_of((old db).equipment.row(id)) {
    owed.is_same_until(old db, db, (old db).calendar(old tx.now).now)
  }

  claim if succeeds { spares_unmoved_homes(old db, db, id, old tx.now) }
  claim if succeeds { strands_no_home(old db, db, id) }

  var saved = find(db, id)
  shown = details_of(db, saved, tx.now)
  details = change.over(shown)
  check_details(db, id, saved.service, details)
  check_dates_back_only_homes(saved, details, effective)

  retick(edit saved.homes, db, tx.now, effective, shown.homes, details.homes)
  stranding.check_homes(Tower(db, tx.now), id, saved.homes)
  (saved.name, saved.place, saved.is_backup) = (details.name, details.place, details.is_backup)
  spec before = db
  db.equipment.put(id, saved)
  proof if effective.first_minute(before, tx.now) returns since {
    owed.follows_from_pieces(before, db, since)
  }

  proof unmoved_homes_are_spared(before, db, id, tx.now)
  details_of(db, saved, tx.now)
}

// Someone who dates back a new name doesn't mean to date back today's homes with it.
fn check_dates_back_only_homes(saved: Equipment, details: Details, effective: Effective) {
  is_relabeled = details.name != saved.name
    or details.place != saved.place
    or details.is_backup != saved.is_backup
  if is_relabeled and effective is not :now {
    fail calls.invalid(
      "Only its homes can be dated back. Save the other changes with “From now on”.",
      field: "effective",
    )
  }
}

// Saves the ticks of a form that showed `was`, and now has `chosen`.
fn retick(
  edit homes: Ticks,
  db: State,
  now: Moment,
  effective: Effective,
  was: [Text],
  chosen: [Text],
) {
  proved require every home_id: Text {
    was.has(home_id)
      == (db.apartments.row(home_id) is not none
        and ticks.has(homes, home_id, calendar.minute_of(now)))
  }

  proved require every home_id in chosen { db.apartments.row(home_id) is not none }
  claim homes.extends(old homes)
  claim if succeeds {
    keeps_unmoved_ticks(db, old homes, homes, calendar.minute_of(now))
  }

  since = effective.first_minute(db, now)
  homes.save(since, effective is not :now, Set.of(was), Set.of(chosen))
  prove every home_id: Text {
    if db.apartments.row(home_id) is not none {
      ticks.has(homes, home_id, calendar.minute_of(now))
        == if since <= calendar.minute_of(now) { chosen.has(home_id) } else { was.has(home_id) }
    }
  }
}

fn find(db: State, id: Str) -> Equipment {
  db.equipment.get(id) else fail calls.not_found("There's no such equipment.")
}

fn details_of(db: State, saved: Equipment, now: Moment) -> Details {
  ids = saved.homes.at(calendar.minute_of(now))
  homes = ids.keys().filter(id => db.apartments.has(id)).sorted()
  Details { name: saved.name, place: saved.place, is_backup: saved.is_backup, homes }
}

fn check_details(db: State, id: Str, service: Service?, details: Details) {
  // With two of the same name, a breakdown could be reported once for each. One that's
  // already saved may keep its name, so that its homes can still be changed.
  namesakes = db.equipment.all_with_key(it => it.name, state.name_key(details.name)).keys()
  if namesakes.any(other_id => other_id != id) and db.equipment.get(id)?.name != details.name {
    fail calls.invalid("Another piece of equipment has that name.", field: "name")
  }

  if service is none and not details.homes.is_empty() {
    fail calls.invalid("Support equipment has no homes. Put it in the needs of what it serves.")
  }

  if not details.homes.all(home_id => db.apartments.has(home_id)) {
    fail calls.invalid("One of those apartments is no longer listed. Reload, and try again.")
  }
}

// ## What `update` claims

spec fn labels_of(row: Equipment?) -> (Text, Text, Bool)? {
  piece = try row
  (piece.name, piece.place, piece.is_backup)
}

// A home isn't left with nothing, for a minute since this piece last ran.
spec fn strands_no_home(before: State, after: State, id: Text) -> Bool {
  piece = after.equipment.row(id) else return true
  every home_id: Text {
    every service: Service {
      every minute in 0..forever {
        not stranding.is_stranded(before, id, piece.homes, home_id, service, minute)
      }
    }
  }
}

// A save that ticks or unticks homes changes no minute of a home whose tick it left alone.
spec fn spares_unmoved_homes(before: State, after: State, id: Text, now: Moment) -> Bool {
  not (any moved: Text { is_moved(before, after, id, moved, now) }) or every home_id: Text {
    if after.apartments.row(home_id) is not none and not is_moved(before, after, id, home_id, now) {
      every minute in 0..forever {
        owed.condition(after, home_id, minute) == owed.condition(before, home_id, minute)
      }
    }
  }
}

// Whether the piece's form has this home ticked in just one of the two.
spec fn is_moved(before: State, after: State, id: Text, home_id: Text, now: Moment) -> Bool {
  minute = calendar.minute_of(now)
  before.apartments.row(home_id) is not none and any service: Service {
    owed.supplies(before, id, home_id, service, minute)
      != owed.supplies(after, id, home_id, service, minute)
  }
}

// If any listed home's tick differs `now`, each of the others has the same history in both.
spec fn keeps_unmoved_ticks(db: State, was: Ticks, kept: Ticks, now: Minute) -> Bool {
  has_moved = any id: Text {
    db.apartments.row(id) is not none and ticks.has(was, id, now) != ticks.has(kept, id, now)
  }

  not has_moved or every id: Text {
    if db.apartments.row(id) is not none and ticks.has(was, id, now) == ticks.has(kept, id, now) {
      every minute in 0..forever { ticks.has(was, id, minute) == ticks.has(kept, id, minute) }
    }
  }
}

proof fn unmoved_homes_are_spared(before: State, after: State, id: Text, now: Moment) {
  require identical(after, State { ..before, equipment: after.equipment })
  require after.equipment.differs_only_at(before.equipment, id)
  require before.equipment.row(id) is some(was)
    and after.equipment.row(id) is some(piece)
    and piece.service == was.service
    and keeps_unmoved_ticks(before, was.homes, piece.homes, calendar.minute_of(now))
  claim spares_unmoved_homes(before, after, id, now)

  owed.follows_for_each_home(before, after, id)
}
