type Id = Int where 0 <= it <= 7
type Hour = Int where 0 <= it <= 9

const now: Minute = 9

// Each save changes the ticks of these ids, from an hour that may be now.
test "a save stores no more than the ticks that it changes, however far back it's dated" (
  saves: List<(Hour, List<Id>)>,
) {
  var list = Ticks()
  for (since, ids) in saves {
    (was, past) = (list.at(now), copy list)
    moved = Set.of(ids.map(id => Text("{id}")))
    list.save(since, since < now, was, was.difference(moved).union(moved.difference(was)))

    // A list that's dated back as a whole may change every id.
    expect list.size() - past.size() <= if moved.is_empty() { 8 } else { moved.size }
  }
}

test "a list that an earlier release saved has the same ticks at each time" (
  changes: List<(Hour, List<Id>)>,
) {
  var lists = Timeline<Set<Text>> {}
  for (since, ids) in changes { lists.set(since, Set.of(ids.map(id => Text("{id}")))) }
  list = from_whole_lists(lists)
  for hour in 0..=now {
    expect list.at(hour).same_as(lists.at(hour) else Set<Text>())
  }
}

test "dating back a list that's so already stores nothing" {
  var list = Ticks()
  ids: Set<Text> = Set.of([Text("1a"), "2a"])
  for since in [5, 5, 7] { list.save(since, true, ids, ids) }
  expect list.size() == 2
}

// One id that has been ticked or unticked so many times.
pub fn ticked(id: Str, count: Size) -> Ticks {
  changes = List.filled_by(count, i => timeline.Change { since: 0, value: i % 2 == 0 })
  Ticks { by_id: Map.of([Text(id)], it => (it, Timeline { changes })) }
}
