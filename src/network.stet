// Which pieces of equipment need which, and so how far the loss of some reaches.
part network_lemmas

import ./owed
import ./span { Minute, Span, all_time, forever }
import ./spans
import ./state { Need, State }
import ./ticks

// `needed_by` has, for each piece that has ever been in a need, the pieces whose needs those were.
pub type Network {
  needs: Map<Text, List<Need>>,
  needed_by: Map<Text, Set<Text>>,
  pub readonly saved: ProofOnly<State>,  // What it was gathered from, for the claims.
}
  claim every id: Text { identical(@needs.get(id), @saved.needs.row(id)) }
  claim every id: Text {
    every piece: Text {
      every minute: Int {
        if owed.needs(@saved, id, piece, minute) { has_pair(@needed_by, piece, id) }
      }
    }
  }

pub fn Network.new(db: State) -> Network {
  claim identical(result.saved, db)

  needs = db.needs.all().to_map()
  var needed_by = Map<Text, Set<Text>>()
  for id, row in needs {
    invariant every user: Text {
      every piece: Text {
        every minute: Int {
          if not _rest.has(user) and owed.needs(db, user, piece, minute) {
            has_pair(needed_by, piece, user)
          }
        }
      }
    }

    add_user(edit needed_by, id, row)
  }

  Network { needs, needed_by, saved: proof_only(db) }
}

spec fn has_pair(needed_by: Map<Text, Set<Text>>, piece: Text, user: Text) -> Bool {
  needed_by.get(piece) is some(users) and users.has(user)
}

fn add_user(edit needed_by: Map<Text, Set<Text>>, id: Text, row: [Need]) {
  claim every piece: Text {
    every user: Text {
      if has_pair(old needed_by, piece, user) { has_pair(needed_by, piece, user) }
    }
  }

  claim every need in row {
    every piece: Text {
      every minute: Int {
        if ticks.has(need, piece, minute) { has_pair(needed_by, piece, id) }
      }
    }
  }

  pieces = row.flat_map(need => need.ids())
  for done, piece in pieces {
    invariant every each: Text {
      every user: Text {
        if has_pair(old needed_by, each, user) { has_pair(needed_by, each, user) }
      }
    }

    invariant every each in pieces[..done] { has_pair(needed_by, each, id) }

    needed_by.get_or_insert(piece, Set<Text>()).add(id)
  }
}

// The pieces in each of its needs that applies.
pub fn Network.needs_of(self, id: Str, minute: Minute) -> List<Set<Text>> {
  row = @needs.get(id) else return []
  row.map(need => need.at(minute)).filter(pieces => not pieces.is_empty())
}

// The first minute in which the piece is in any need, or else `forever`.
pub fn Network.first_needed(self, id: Text) -> Minute {
  claim result == forever or any user: Text { owed.needs(@saved, user, id, result) }
  claim every user: Text {
    every minute in 0..result { not owed.needs(@saved, user, id, minute) }
  }

  users = @needed_by.get(id) else return forever
  var first = forever
  for user in users {
    invariant first == forever or any each: Text { owed.needs(@saved, each, id, first) }
    invariant every each: Text {
      if not _rest.has(each) {
        every minute in 0..first { not owed.needs(@saved, each, id, minute) }
      }
    }

    row = @needs.get(user) else continue
    first = row.map(need => need.first_listed(id, first)).min() else first
  }

  first
}

// The first minute after `now` at which any need may change, or else `forever`.
fn Network.next_change(self, now: Minute) -> Minute {
  require now < forever
  claim now < result
  claim every minute in now..result { owed.has_same_needs(@saved, minute, now) }

  var next = forever
  for _, row in @needs {
    invariant every id: Text {
      if not _rest.has(id) {
        every need in owed.needs_of(@saved, id) {
          every piece: Text {
            every minute in now..next {
              ticks.has(need, piece, minute) == ticks.has(need, piece, now)
            }
          }
        }
      }
    }

    next = row.map(need => need.next_change(now, next)).min() else next
  }

  next
}

// ## Following the chains

// What it takes for a loss to pass up through a need.
pub type Reach = every_piece | any_piece

// The pieces that the loss of `lost` reaches, through chains of any length. Each comes after a
// piece that it needs, unless that's in `lost`.
fn Network.spread(self, lost: Set<Text>, minute: Minute, reach: Reach) -> Set<Text> {
  claim every id: Text {
    result.has(id) == is_reached_in(@saved, id, lost, for_proofs(result), minute, reach)
  }

  claim all_depend(@saved, lost, for_proofs(result), minute)
  claim every other: SpecSet<Text> {
    if is_closed(@saved, lost, other, minute, reach) {
      every id: Text {
        if result.has(id) { other.has(id) }
      }
    }
  }

  var found = Set<Text>(), pending = lost.keys()
  while pending.pop() is some(piece) {
    invariant is_founded(@saved, lost, for_proofs(found), minute, reach)
    invariant all_depend(@saved, lost, for_proofs(found), minute)
    invariant every id: Text {
      if not found.has(id) and is_reached_in(@saved, id, lost, for_proofs(found), minute, reach) {
        any each in pending { owed.needs(@saved, id, each, minute) }
      }
    }

    users = @needed_by.get(piece) else continue
    for id in users {
      invariant is_founded(@saved, lost, for_proofs(found), minute, reach)
      invariant all_depend(@saved, lost, for_proofs(found), minute)
      invariant every user: Text {
        if not found.has(user)
            and is_reached_in(@saved, user, lost, for_proofs(found), minute, reach) {
          _rest.has(user) or any each in pending { owed.needs(@saved, user, each, minute) }
        }
      }

      if not found.has(id) and @is_reached(id, lost, found, minute, reach) {
        proof passes_on(@saved, id, lost, for_proofs(found), minute, reach)
        spec (found_before, pending_before) = (found, pending)
        found.add(id)
        pending.push(id)
        proof grows(@saved, id, lost, for_proofs(found_before), for_proofs(found), minute, reach)
        prove pending[pending.size - 1] == id
        prove every i, each in pending_before { pending[i] == each }
      }
    }
  }

  found
}

fn Network.is_reached(
  self,
  id: Text,
  lost: Set<Text>,
  found: Set<Text>,
  minute: Minute,
  reach: Reach,
) -> Bool {
  claim result == is_reached_in(@saved, id, lost, for_proofs(found), minute, reach)

  row = @needs.get(id) else return false
  row.any(need => {
    need.any(minute, it => lost.has(it) or found.has(it))
      and (reach is :any_piece or not need.any(minute, it => not (lost.has(it) or found.has(it))))
  })
}

// The pieces that have a need that isn't met, if these are down.
pub fn Network.unmet(self, down: Set<Text>, minute: Minute) -> Set<Text> {
  claim every repaired: Text? {
    if owed.are_down(@saved, down, minute, repaired) {
      every id: Text {
        result.has(id) == owed.has_unmet_need(@saved, id, minute, repaired)
      }
    }
  }

  found = @spread(down, minute, :every_piece)
  prove every repaired: Text? {
    every other: SpecSet<Text> {
      if owed.are_down(@saved, down, minute, repaired) {
        is_closed(@saved, down, other, minute, :every_piece)
          == owed.leaves_out_no_unmet(@saved, other, minute, repaired)
      }
    }
  }

  prove is_closed(@saved, down, for_proofs(found), minute, :every_piece)
  found
}

// The pieces that need any of these, directly or through others, even if only as an alternative.
pub fn Network.dependents(self, ids: Set<Text>, minute: Minute) -> Set<Text> {
  claim every id: Text {
    result.has(id) == any needed: Text {
      ids.has(needed) and owed.depends_on(@saved, id, needed, minute)
    }
  }

  claim every id: Text {
    every piece: Text {
      if owed.needs(@saved, id, piece, minute) and (ids.has(piece) or result.has(piece)) {
        result.has(id)
      }
    }
  }

  found = @spread(ids, minute, :any_piece)
  prove every needed: Text {
    if ids.has(needed) {
      owed.leaves_out_no_user(@saved, for_proofs(found), needed, minute)
    }
  }

  found
}

// ## Through time

// Follows one piece's failures. It stays down, or stays up, until `until`.
data Watch { id: Text, failures: List<Span>, is_down: Bool = false, until: Minute = 0 }

spec fn Watch.is_right(self, db: State, from: Minute) -> Bool {
  (every minute in 0..forever {
    spans.has(@failures, minute) == owed.is_down(db, @id, minute)
  }) and every minute in from..@until { owed.is_down(db, @id, minute) == @is_down }
}

fn Watch.move_to(edit self, minute: Minute) {
  require minute < forever

  if minute < @until { return }
  @is_down = spans.has(@failures, minute)
  @until = spans.next_change(@failures, minute, forever)
}

// For each piece, all the time in which it has a need that isn't met. This jumps from one change to
// the next, and only looks at the failures of pieces that have been in a need.
pub fn Network.unmet_spans(self, db: State) -> Map<Text, List<Span>> {
  proved require identical(db, @saved)
  claim every id: Text {
    every minute in 0..forever {
      spans.has(result.get(id) else [], minute) == owed.has_unmet_need(db, id, minute, none)
    }
  }

  var watches =
    @needed_by.keys().map(id => Watch { id, failures: db.log_of(id).spans_in(all_time) })
  var found = Map<Text, List<Span>>(), start: Minute = 0, same_needs_until: Minute = 0
  while start < forever {
    invariant @are_watched(watches, start)
    invariant start <= same_needs_until
    invariant every minute in start..same_needs_until { owed.has_same_needs(db, minute, start) }
    invariant every id: Text {
      every minute in 0..forever {
        spans.has(found.get(id) else [], minute)
          == (minute < start and owed.has_unmet_need(db, id, minute, none))
      }
    }

    if start == same_needs_until { same_needs_until = @next_change(start) }
    (down, end) = @move_to(edit watches, start, same_needs_until)
    unmet = @unmet(down, start)
    prove every minute in start..end {
      every id: Text { owed.has_unmet_need(db, id, minute, none) == unmet.has(id) }
    } by {
      owed.is_steady(db, down, minute, start)
    }

    append_to_each(edit found, unmet, Span { start, end })
    start = end
  }

  found
}

spec fn Network.are_watched(self, watches: [Watch], from: Minute) -> Bool {
  (every watch in watches { watch.is_right(@saved, from) }) and every id: Text {
    if @needed_by.has(id) {
      any watch in watches { watch.id == id }
    }
  }
}

// Returns the pieces that are down at `start`, and how long that stays so, as far as `limit`.
fn Network.move_to(
  self,
  edit watches: List<Watch>,
  start: Minute,
  limit: Minute,
) -> (Set<Text>, Minute) {
  require start < limit
  proved require @are_watched(watches, start)
  claim start < result.1 <= limit and @are_watched(watches, result.1)
  claim every minute in start..result.1 { owed.are_down(@saved, result.0, minute, none) }

  for edit watch in watches { watch.move_to(start) }
  prove every i, watch in watches {
    watch.id == (old watches)[i].id and start < watch.until and watch.is_right(@saved, start)
  }

  down = Set.of(watches.filter_map(it => if it.is_down { some(copy it.id) } else { none }))
  (down, min(limit, watches.map(it => it.until).min() else forever))
}

fn append_to_each(edit found: Map<Text, List<Span>>, ids: Set<Text>, added: Span) {
  claim every id: Text {
    every minute: Int {
      spans.has(found.get(id) else [], minute)
        == (spans.has((old found).get(id) else [], minute) or (ids.has(id) and added.has(minute)))
    }
  }

  for id in ids {
    invariant every each: Text {
      every minute: Int {
        spans.has(found.get(each) else [], minute)
          == (spans.has((old found).get(each) else [], minute)
            or (ids.has(each) and not _rest.has(each) and added.has(minute)))
      }
    }

    spans.append(edit found.get_or_insert(id, []), added)
  }
}

// ## Loops

// The first minute in which the piece needs itself.
pub fn Network.first_loop(self, id: Text) -> Minute? {
  claim if result is some(first) { owed.depends_on(@saved, id, id, first) }
  claim every minute in 0..(result else forever) { not owed.depends_on(@saved, id, id, minute) }

  var start: Minute = 0
  while start < forever {
    invariant every minute in 0..start { not owed.depends_on(@saved, id, id, minute) }

    if @dependents(Set.of([id]), start).has(id) { return start }
    end = @next_change(start)
    prove every minute in start..end { not owed.depends_on(@saved, id, id, minute) } by {
      prove every users: SpecSet<Text> {
        owed.leaves_out_no_user(@saved, users, id, minute)
          == owed.leaves_out_no_user(@saved, users, id, start)
      }
    }

    start = end
  }

  none
}

// For a piece that needs itself, a chain of ids in which each needs the next, and the last is its
// own.
pub fn Network.loop_from(self, id: Text, minute: Minute) -> List<Text> {
  found = @dependents(Set.of([id]), minute)
  var chain = List<Text>(), at = id
  loop {
    needed = @needs_of(at, minute).flat_map(need => need.keys())
    if needed.has(id) { return chain + [id] }
    nearest = needed.filter_map(it => found.position(it)).min() else panic("it's in a loop")
    at = found.key_at(nearest)
    chain.push(at)
  }
}
