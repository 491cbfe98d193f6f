// The list of apartments, which the crew read and a manager keeps.
import calls { Edit, Seen }
import fields
import server/backend { Now, Staff, Tx, User }
import ./access
import ./state { Apartment, Floor, Label, State }

// `water` and `heat` name the equipment that supplies each.
pub data Listing { key id: Text, label: Text, floor: Int, water: Text, heat: Text }

pub Listing is fields.Fields

export query list(user: User, db: State, now: Now) -> List<Listing> {
  tower = access.whole_tower(db, user, now)
  tower.homes.map(home => Listing {
    id: home.id,
    label: home.label,
    floor: home.floor,
    water: tower.suppliers(home.id, :water).join(", "),
    heat: tower.suppliers(home.id, :heat).join(", "),
  })
}

export mutation add(_: Staff, edit db: State, edit tx: Tx, label: Label, floor: Floor) {
  check_is_free(db, label, field: "label")
  db.apartments.insert(tx.new_id(), Apartment { label: tidy(label), floor })
}

const max_doors = 50

// Adds an apartment for each door on each floor, so that floor 3 with the doors "A B" gets 3A and
// 3B. Returns how many it added.
export mutation add_floors(
  _: Staff,
  edit db: State,
  edit tx: Tx,
  first: Floor,
  last: Floor,
  doors: Text,
) -> Int {
  if last < first {
    fail calls.invalid("That's below the first floor.", field: "last")
  }

  endings = doors.replace(",", " ").words().list().map(word => Text(word))
  if not (1 <= endings.size <= max_doors) {
    fail calls.invalid("Enter 1 to {max_doors} doors, such as A B C D.", field: "doors")
  }

  for floor in first..=last {
    for ending in endings {
      label = Label.of("{floor}{ending}")
        else fail calls.invalid("{floor}{ending} is too long for a door.", field: "doors")
      check_is_free(db, label, field: "doors")
      db.apartments.insert(tx.new_id(), Apartment { label, floor })
    }
  }

  (last - first + 1) * endings.size
}

pub data Details { label: Label, floor: Floor }

export mutation update(_: Staff, edit db: State, id: Text, change: Edit<Details>) -> Details {
  Details { label, floor } = change.over(details_of(db, id))
  check_is_free(db, label, field: "label", own_id: id)
  db.apartments.put(id, Apartment { label: tidy(label), floor })
  details_of(db, id)
}

// This is for one that was listed by mistake. rules.stet refuses if it has any history.
export mutation remove(_: Staff, edit db: State, id: Text, seen: Seen<Details>) {
  seen.check_unchanged(details_of(db, id))
  db.apartments.remove(id)
}

pub fn details_of(db: State, id: Str) -> Details {
  saved = db.apartments.get(id) else fail calls.not_found("There's no such apartment.")
  Details { label: saved.label, floor: saved.floor }
}

fn tidy(label: Label) -> Label { Label.of(label.trim()) else label }

// An apartment that's already saved may always keep the label that it has.
fn check_is_free(db: State, label: Label, field: Str, own_id: Text? = none) {
  if own_id is some(id) and db.apartments.get(id)?.label == tidy(label) { return }
  for row in db.apartments.all_with_key(it => it.label, state.name_key(label)) {
    if row.key() != own_id {
      fail calls.invalid("There's already an apartment {row.value().label}.", field: field)
    }
  }
}
