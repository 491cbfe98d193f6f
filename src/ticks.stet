// A list that a manager keeps by ticking and unticking, with its history: a piece's homes, or the
// pieces in one of its needs.
import ./span { Minute, forever }
import ./timeline { Timeline }

pub type Ticks = Timeline<Set<Text>>

pub spec fn has(list: Ticks, id: Text, minute: Int) -> Bool {
  list.at(minute) is some(ids) and ids.has(id)
}

pub fn at(list: Ticks, minute: Minute) -> Set<Text> { list.at(minute) else Set<Text>() }

// How many ticks it stores.
pub fn size(list: Ticks) -> Int { list.changes.sum(change => change.value.size) }

// The first minute in which `id` is listed, or else `limit`.
pub fn first_listed(list: Ticks, id: Text, limit: Minute) -> Minute {
  claim result == limit or (result < limit and has(list, id, result))
  claim every minute in 0..result { not has(list, id, minute) }

  var minute: Minute = 0
  while minute < limit and list.at(minute)?.has(id) != true {
    minute = list.next_change(minute, limit)
  }

  minute
}

// Saves a form that showed `was` and now has `chosen`. If no tick has changed and it's dated back,
// the list was entered late, so all of it is dated back.
pub fn save(
  edit list: Ticks,
  since: Minute,
  is_dated_back: Bool,
  was: Set<Text>,
  chosen: Set<Text>,
) {
  claim list.extends(old list)
  claim every minute in 0..since { identical(list.at(minute), (old list).at(minute)) }

  // If any tick has changed, the rest keep their whole history.
  claim if (any id: Text { was.has(id) != chosen.has(id) }) {
    every id: Text {
      every minute in 0..forever {
        was.has(id) != chosen.has(id) or has(list, id, minute) == has(old list, id, minute)
      }
    }
  }

  if not chosen.same_as(was) {
    move(edit list, since, was, chosen)
  } else if is_dated_back {
    list.set(since, chosen)
  }
}

// From `since` on, each id whose tick has changed is listed just if it's in `chosen`.
fn move(edit list: Ticks, since: Minute, was: Set<Text>, chosen: Set<Text>) {
  claim list.extends(old list)
  claim every minute in 0..since { identical(list.at(minute), (old list).at(minute)) }
  claim every id: Text {
    every minute in since..forever {
      has(list, id, minute)
        == if was.has(id) != chosen.has(id) { chosen.has(id) } else { has(old list, id, minute) }
    }
  }

  (ticked, unticked) = (chosen.difference(was), was.difference(chosen))
  past = copy list
  var start = since
  while start < forever {
    invariant since <= start and list.extends(past)
    invariant every minute in 0..since { identical(list.at(minute), past.at(minute)) }
    invariant every id: Text {
      every minute in since..start {
        has(list, id, minute)
          == if was.has(id) != chosen.has(id) { chosen.has(id) } else { has(past, id, minute) }
      }
    }

    list.set(start, at(past, start).difference(unticked).union(ticked))
    start = past.next_change(start, forever)
  }
}
