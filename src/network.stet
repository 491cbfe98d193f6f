// Which pieces of equipment need which, and so how far the loss of some reaches.
import ./span { Minute, Span, all_time, forever }
import ./spans
import ./state { Need, State }
import ./ticks

// `needed_by` has, for each piece that has ever been in a need, the pieces whose needs those were.
pub type Network { needs: Map<Text, List<Need>>, needed_by: Map<Text, Set<Text>> }

pub fn Network.new(db: State) -> Network {
  needs = db.needs.all().to_map()
  var needed_by = Map<Text, Set<Text>>()
  for id, row in needs {
    for piece in row.flat_map(need => need.changes.flat_map(change => change.value.keys())) {
      needed_by.get_or_insert(piece, Set<Text>()).add(id)
    }
  }

  Network { needs, needed_by }
}

// The pieces in each of its needs that applies.
pub fn Network.needs_of(self, id: Str, minute: Minute) -> List<Set<Text>> {
  row = @needs.get(id) else return []
  row.filter_map(need => need.at(minute)).filter(pieces => not pieces.is_empty())
}

// The first minute in which the piece is in any need, or else `forever`.
pub fn Network.first_needed(self, id: Text) -> Minute {
  users = @needed_by.get(id) else return forever
  var first = forever
  for user in users {
    for need in @needs[user] { first = ticks.first_listed(need, id, first) }
  }

  first
}

// The first minute after `now` at which any need may change, or else `forever`.
fn Network.next_change(self, now: Minute) -> Minute {
  require now < forever

  var next = forever
  for _, row in @needs {
    for need in row { next = need.next_change(now, next) }
  }

  next
}

// ## Following the chains

// What it takes for a loss to pass up through a need.
pub type Reach = every_piece | any_piece

// The pieces that the loss of `lost` reaches, through chains of any length. Each comes after a
// piece that it needs, unless that's in `lost`.
fn Network.spread(self, lost: Set<Text>, minute: Minute, reach: Reach) -> Set<Text> {
  var found = Set<Text>(), pending = lost.keys()
  while pending.pop() is some(piece) {
    users = @needed_by.get(piece) else continue
    for id in users {
      if not found.has(id) and @is_reached(id, lost, found, minute, reach) {
        found.add(id)
        pending.push(id)
      }
    }
  }

  found
}

fn Network.is_reached(
  self,
  id: Text,
  lost: Set<Text>,
  found: Set<Text>,
  minute: Minute,
  reach: Reach,
) -> Bool {
  row = @needs.get(id) else return false
  row.any(need => {
    pieces = need.at(minute) else return false
    count = pieces.count(it => lost.has(it) or found.has(it))
    count > 0 and (reach is :any_piece or count == pieces.size)
  })
}

// The pieces that have a need that isn't met, if these are down.
pub fn Network.unmet(self, down: Set<Text>, minute: Minute) -> Set<Text> {
  @spread(down, minute, :every_piece)
}

// The pieces that need any of these, directly or through others, even if only as an alternative.
pub fn Network.dependents(self, ids: Set<Text>, minute: Minute) -> Set<Text> {
  @spread(ids, minute, :any_piece)
}

// ## Through time

// Follows one piece's failures. It stays down, or stays up, until `until`.
data Watch { id: Text, failures: List<Span>, is_down: Bool = false, until: Minute = 0 }

fn Watch.move_to(edit self, minute: Minute) {
  require minute < forever

  if minute < @until { return }
  @is_down = spans.has(@failures, minute)
  @until = spans.next_change(@failures, minute, forever)
}

// For each piece, all the time in which it has a need that isn't met. This jumps from one change to
// the next, and only looks at the failures of pieces that have been in a need.
pub fn Network.unmet_spans(self, db: State) -> Map<Text, List<Span>> {
  var watches =
    @needed_by.keys().map(id => Watch { id, failures: db.log_of(id).spans_in(all_time) })
  var found = Map<Text, List<Span>>(), start: Minute = 0, same_needs_until: Minute = 0
  while start < forever {
    if start == same_needs_until { same_needs_until = @next_change(start) }
    for edit watch in watches { watch.move_to(start) }
    end = min(same_needs_until, watches.map(it => it.until).min() else forever)
    down = Set.of(watches.filter_map(it => if it.is_down { some(copy it.id) } else { none }))
    for id in @unmet(down, start) {
      spans.append(edit found.get_or_insert(id, []), Span { start, end })
    }

    start = end
  }

  found
}

// ## Loops

// The first minute in which the piece needs itself.
pub fn Network.first_loop(self, id: Text) -> Minute? {
  var minute: Minute = 0
  while minute < forever {
    if @dependents(Set.of([id]), minute).has(id) { return minute }
    minute = @next_change(minute)
  }

  none
}

// For a piece that needs itself, a chain of ids in which each needs the next, and the last is its
// own.
pub fn Network.loop_from(self, id: Text, minute: Minute) -> List<Text> {
  found = @dependents(Set.of([id]), minute)
  var chain = List<Text>(), at = id
  loop {
    needed = @needs_of(at, minute).flat_map(need => need.keys())
    if needed.has(id) { return chain + [id] }
    nearest = needed.filter_map(it => found.position(it)).min() else panic("it's in a loop")
    at = found.key_at(nearest)
    chain.push(at)
  }
}
