// Which pieces of equipment are in use, and which are retired.
import ./owed
import ./tower { Tower }

// The ids of the pieces that supply a home now, and of all that those need. The rest are retired.
pub fn in_use(whole: Tower) -> Set<Text> {
  spec db = whole.saved
  spec now = whole.calendar.now
  claim every piece in whole.pieces { result.has(piece.id) == owed.is_in_use(db, piece.id, now) }

  suppliers = ids_with_homes(whole)
  var found = Set<Text>()
  for done, piece in whole.pieces {
    invariant every id: Text {
      if found.has(id) { owed.is_in_use(db, id, now) }
    }

    invariant every earlier in whole.pieces[..done] {
      if owed.is_in_use(db, earlier.id, now) { found.has(earlier.id) }
    }

    if is_in_use(whole, piece.id, suppliers) { found.add(piece.id) }
  }

  found
}

fn ids_with_homes(whole: Tower) -> Set<Text> {
  spec db = whole.saved
  spec now = whole.calendar.now
  claim every id: Text { result.has(id) == owed.supplies_any_home(db, id, now) }

  prove every piece in whole.pieces {
    owed.supplies_any_home(db, piece.id, now)
      == any home in whole.homes { piece.supplies(home.id, now) }
  }

  Set.of(whole.pieces.filter_map(piece => {
    if whole.homes_on(piece).is_empty() { none } else { some(copy piece.id) }
  }))
}

fn is_in_use(whole: Tower, id: Text, suppliers: Set<Text>) -> Bool {
  spec db = whole.saved
  spec now = whole.calendar.now
  proved require every each: Text { suppliers.has(each) == owed.supplies_any_home(db, each, now) }

  claim result == owed.is_in_use(db, id, now)

  suppliers.has(id)
    or whole.network.dependents(Set.of([id]), whole.calendar.now).any(it => suppliers.has(it))
}
