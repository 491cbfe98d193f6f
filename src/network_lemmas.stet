// What's known of the pieces that `Network.spread` has found so far.
part of network

spec fn for_proofs(ids: Set<Text>) -> SpecSet<Text> {
  opaque

  claim every id: Text { result.has(id) == ids.has(id) }

  SpecSet.of(ids.keys())
}

spec fn is_reached_in(
  db: State,
  id: Text,
  lost: Set<Text>,
  found: SpecSet<Text>,
  minute: Minute,
  reach: Reach,
) -> Bool {
  any need in owed.needs_of(db, id) { passes(need, lost, found, minute, reach) }
}

spec fn passes(
  need: Need,
  lost: Set<Text>,
  found: SpecSet<Text>,
  minute: Minute,
  reach: Reach,
) -> Bool {
  (any piece: Text {
    ticks.has(need, piece, minute) and (lost.has(piece) or found.has(piece))
  })
    and (reach is :any_piece or every piece: Text {
      if ticks.has(need, piece, minute) { lost.has(piece) or found.has(piece) }
    })
}

spec fn is_closed(
  db: State,
  lost: Set<Text>,
  found: SpecSet<Text>,
  minute: Minute,
  reach: Reach,
) -> Bool {
  every id: Text {
    if is_reached_in(db, id, lost, found, minute, reach) { found.has(id) }
  }
}

spec fn all_depend(db: State, lost: Set<Text>, found: SpecSet<Text>, minute: Minute) -> Bool {
  every id: Text {
    if found.has(id) {
      any needed: Text { lost.has(needed) and owed.depends_on(db, id, needed, minute) }
    }
  }
}

// Finding one more piece only reaches more, and each of those needs it.
proof fn grows(
  db: State,
  added: Text,
  lost: Set<Text>,
  before: SpecSet<Text>,
  after: SpecSet<Text>,
  minute: Minute,
  reach: Reach,
) {
  require every id: Text { after.has(id) == (before.has(id) or id == added) }
  require is_founded(db, lost, before, minute, reach)
    and is_reached_in(db, added, lost, before, minute, reach)
  claim is_founded(db, lost, after, minute, reach)
  claim every id: Text {
    if is_reached_in(db, id, lost, after, minute, reach) {
      is_reached_in(db, id, lost, before, minute, reach) or owed.needs(db, id, added, minute)
    }
  }
}

proof fn passes_on(
  db: State,
  id: Text,
  lost: Set<Text>,
  found: SpecSet<Text>,
  minute: Minute,
  reach: Reach,
) {
  require all_depend(db, lost, found, minute) and is_reached_in(db, id, lost, found, minute, reach)
  claim any needed: Text { lost.has(needed) and owed.depends_on(db, id, needed, minute) }
}

// Whether nothing has been found that needn't have been.
spec fn is_founded(
  db: State,
  lost: Set<Text>,
  found: SpecSet<Text>,
  minute: Minute,
  reach: Reach,
) -> Bool {
  (every id: Text {
    if found.has(id) { is_reached_in(db, id, lost, found, minute, reach) }
  })
    and every other: SpecSet<Text> {
      if is_closed(db, lost, other, minute, reach) {
        every id: Text {
          if found.has(id) { other.has(id) }
        }
      }
    }
}
