// A list that a manager keeps by ticking and unticking, with its history: a piece's homes, or the
// pieces in one of its needs.
import server/store
import ./span { Minute, forever }
import ./timeline { Timeline }

// Each id has a history of its own, so a save stores only the ticks that it changes.
pub type Ticks { by_id: Map<Text, Timeline<Bool>> = Map() }

pub Ticks is store.Row {
  version = 2

  // The first version had the whole list at each change.
  fn upgrade(take old: Timeline<Set<Text>>) -> Ticks { from_whole_lists(old) }
}

pub fn Ticks.new() -> Ticks { Ticks {} }

fn from_whole_lists(lists: Timeline<Set<Text>>) -> Ticks {
  claim every id: Text {
    every minute in 0..forever {
      has(result, id, minute) == (lists.at(minute)?.has(id) == true)
    }
  }

  var list = Ticks {}
  changes = lists.in_force()
  for done, change in changes {
    invariant every id: Text {
      every minute: Int {
        has(list, id, minute)
          == (changes[..done].last_where(it => it.since <= minute)?.value.has(id) == true)
      }
    }

    list.set(change.since, change.value)
  }

  list
}

// The claims say this, and the code calls `lists`.
pub spec fn has(list: Ticks, id: Text, minute: Int) -> Bool {
  list.by_id.get(id) is some(line) and line.at(minute) == true
}

pub fn Ticks.lists(self, id: Str, minute: Int) -> Bool {
  claim result == has(self, id, minute)

  @by_id.get(id)?.at(minute) == true
}

pub fn Ticks.at(self, minute: Minute) -> Set<Text> {
  claim every id: Text { result.has(id) == has(self, id, minute) }

  Set.of(@ids().filter(id => @lists(id, minute)))
}

pub fn Ticks.any(self, minute: Minute, is_wanted: fn(Text) -> Bool) -> Bool {
  @by_id.any((id, line) => line.at(minute) == true and is_wanted(id))
}

// The ids that have a history, even one that was overruled.
pub fn Ticks.ids(self) -> List<Text> { @by_id.keys() }

pub fn Ticks.history_of(self, id: Str) -> read Timeline<Bool>? { @by_id.get(id) }

// The ids that are listed at any time.
pub fn Ticks.ever_listed(self) -> List<Text> {
  @ids().filter(id => @first_listed(id, forever) < forever)
}

// How many ticks it stores.
pub fn Ticks.size(self) -> Int { @by_id.map((_, line) => line.changes.size).sum() }

// The first minute in which `id` is listed, or else `limit`.
pub fn Ticks.first_listed(self, id: Text, limit: Minute) -> Minute {
  claim result == limit or (result < limit and has(self, id, result))
  claim every minute in 0..result { not has(self, id, minute) }

  line = @by_id.get(id) else return limit
  var minute: Minute = 0
  while minute < limit and line.at(minute) != true { minute = line.next_change(minute, limit) }
  minute
}

// The first minute after `now` at which any tick may change, or else `limit`.
pub fn Ticks.next_change(self, now: Minute, limit: Minute) -> Minute {
  require now < limit
  claim now < result <= limit
  claim every id: Text {
    every minute in now..result { has(self, id, minute) == has(self, id, now) }
  }

  var next = limit
  for _, line in @by_id { next = line.next_change(now, next) }
  next
}

// Whether each id's history in `earlier` has only been added to.
pub fn Ticks.extends(self, earlier: Ticks) -> Bool {
  earlier.by_id.all((id, was) => @by_id.get(id) is some(line) and line.extends(was))
}

// Whether the two have the same changes from before `end`.
pub fn Ticks.is_same_before(self, other: Ticks, end: Minute) -> Bool {
  claim if result {
    every id: Text {
      every minute in 0..end { has(self, id, minute) == has(other, id, minute) }
    }
  }

  @own_ids_match_before(other, end) and other.own_ids_match_before(self, end)
}

// Whether each of its ids has the same changes from before `end` in `other`, which may have more
// ids.
fn Ticks.own_ids_match_before(self, other: Ticks, end: Minute) -> Bool {
  @by_id.all((id, line) => {
    other.by_id.get(id) == line or line.before(end) == (other.by_id.get(id)?.before(end) else [])
  })
}

// Saves a form that showed `was` and now has `chosen`. If no tick has changed and it's dated back,
// the list was entered late, so all of it is dated back.
pub fn Ticks.save(
  edit self,
  since: Minute,
  is_dated_back: Bool,
  was: Set<Text>,
  chosen: Set<Text>,
) {
  claim @extends(old self)
  claim every id: Text {
    every minute in 0..since { has(self, id, minute) == has(old self, id, minute) }
  }

  // From then on, each tick that it changed is as it was chosen, or all are if it changed none.
  claim every id: Text {
    every minute in since..forever {
      has(self, id, minute)
        == if was.has(id) != chosen.has(id) or (is_dated_back and chosen.same_as(was)) {
          chosen.has(id)
        } else {
          has(old self, id, minute)
        }
    }
  }

  if not chosen.same_as(was) {
    @move(since, chosen.difference(was).union(was.difference(chosen)), chosen)
  } else if is_dated_back {
    @set(since, chosen)
  }
}

// From `since` on, just the ids in `chosen` are listed.
pub fn Ticks.set(edit self, since: Minute, chosen: Set<Text>) {
  claim @extends(old self)
  claim every id: Text {
    every minute: Int {
      has(self, id, minute)
        == if minute >= since { chosen.has(id) } else { has(old self, id, minute) }
    }
  }

  @move(since, Set.of(@by_id.keys()).union(chosen), chosen)
}

// From `since` on, each of `ids` is listed just if it's in `chosen`.
fn Ticks.move(edit self, since: Minute, ids: Set<Text>, chosen: Set<Text>) {
  claim @extends(old self)
  claim every id: Text {
    every minute: Int {
      has(self, id, minute)
        == if minute >= since and ids.has(id) { chosen.has(id) } else { has(old self, id, minute) }
    }
  }

  for id in ids {
    invariant every each: Text {
      every minute: Int {
        has(self, each, minute)
          == if minute >= since and ids.has(each) and not _rest.has(each) {
            chosen.has(each)
          } else {
            has(old self, each, minute)
          }
      }
    }

    edit line = @by_id.get_or_insert(id, Timeline {})
    is_so_already =
      line.changes.last() is some(last) and last.since <= since and last.value == chosen.has(id)
    if not is_so_already { line.set(since, chosen.has(id)) }
  }
}
