type Id = Int where 0 <= it <= 7
type Hour = Int where 0 <= it <= 9

const now: Minute = 9

// Each save changes the ticks of these ids, from an hour that may be now.
test "a save stores no more than the ticks that it changes, however far back it's dated" (
  saves: List<(Hour, List<Id>)>,
) {
  var list = Ticks {}
  for (since, ids) in saves {
    (was, past) = (at(list, now), copy list)
    moved = Set.of(ids.map(id => Text("{id}")))
    save(edit list, since, since < now, was, was.difference(moved).union(moved.difference(was)))

    // A list that's dated back as a whole may change every id.
    expect size(list) - size(past) <= if moved.is_empty() { 8 } else { moved.size }
  }
}

test "a list that an earlier release saved has the same ticks at each time" (
  changes: List<(Hour, List<Id>)>,
) {
  var lists = Timeline<Set<Text>> {}
  for (since, ids) in changes { lists.set(since, Set.of(ids.map(id => Text("{id}")))) }
  list = from_whole_lists(lists)
  for hour in 0..=now {
    expect at(list, hour).same_as(lists.at(hour) else Set<Text>())
  }
}

test "dating back a list that's so already stores nothing" {
  var list = Ticks {}
  ids: Set<Text> = Set.of([Text("1a"), "2a"])
  for since in [5, 5, 7] { save(edit list, since, true, ids, ids) }
  expect size(list) == 2
}
