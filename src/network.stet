// Which pieces of equipment need which, and so how far the loss of some reaches.
import ./span { Minute, forever }
import ./state { Need, State }

// `needed_by` has, for each piece that has ever been in a need, the pieces whose needs those were.
pub type Network { needs: Map<Text, List<Need>>, needed_by: Map<Text, Set<Text>> }

pub fn Network.new(db: State) -> Network {
  needs = db.needs.all().to_map()
  var needed_by = Map<Text, Set<Text>>()
  for id, row in needs {
    for piece in row.flat_map(need => need.changes.flat_map(change => change.value.keys())) {
      needed_by.get_or_insert(piece, Set<Text>()).add(id)
    }
  }

  Network { needs, needed_by }
}

// The pieces in each of its needs that applies.
pub fn Network.needs_of(self, id: Str, minute: Minute) -> List<Set<Text>> {
  row = @needs.get(id) else return []
  row.filter_map(need => need.at(minute)).filter(pieces => not pieces.is_empty())
}

// The first minute after `now` at which any need may change, or else `forever`.
fn Network.next_change(self, now: Minute) -> Minute {
  require now < forever

  var next = forever
  for _, row in @needs {
    for need in row { next = need.next_change(now, next) }
  }

  next
}

// The pieces that need any of `ids`, directly or through others, even if only as an alternative.
// Each comes after a piece that it needs, unless that's in `ids`.
pub fn Network.dependents(self, ids: Set<Text>, minute: Minute) -> Set<Text> {
  var found = Set<Text>(), pending = ids.keys()
  while pending.pop() is some(piece) {
    users = @needed_by.get(piece) else continue
    for id in users {
      if not found.has(id) and @needs_of(id, minute).any(need => need.has(piece)) {
        found.add(id)
        pending.push(id)
      }
    }
  }

  found
}

// ## Loops

// The first minute in which the piece needs itself.
pub fn Network.first_loop(self, id: Text) -> Minute? {
  var minute: Minute = 0
  while minute < forever {
    if @dependents(Set.of([id]), minute).has(id) { return minute }
    minute = @next_change(minute)
  }

  none
}

// For a piece that needs itself, a chain of ids in which each needs the next, and the last is its
// own.
pub fn Network.loop_from(self, id: Text, minute: Minute) -> List<Text> {
  found = @dependents(Set.of([id]), minute)
  var chain = List<Text>(), at = id
  loop {
    needed = @needs_of(at, minute).flat_map(need => need.keys())
    if needed.has(id) { return chain + [id] }
    nearest = needed.filter_map(it => found.position(it)).min() else panic("it's in a loop")
    at = found.key_at(nearest)
    chain.push(at)
  }
}
