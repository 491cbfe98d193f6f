// A value that changes over time, such as the hourly credit. It keeps every change, so the past can
// still be worked out as it was.
import ./span { Minute }

pub data Change<T> { since: Minute, value: T }

// The changes are in the order that they were made, and a later one overrules an earlier one.
pub data Timeline<T> { changes: List<Change<T>> = [] }

// Returns none for a minute that no change reaches back to.
pub fn Timeline.at<T: Copy + Owned>(self, minute: Int) -> T? {
  @changes.last_where(change => change.since <= minute)?.value
}

pub fn Timeline.set<T: Copy + Owned>(edit self, since: Minute, take value: T) {
  // The new value holds from `since` on, and everything before that stays as it was.
  claim every minute: Int {
    identical(@at(minute), if minute >= since { some(value) } else { (old self).at(minute) })
  }

  @changes.push(Change { since, value })
}

// Whether it has all of `earlier`'s changes, and any others come after them.
pub fn Timeline.extends<T: Copy + Owned + Equal>(self, earlier: Timeline<T>) -> Bool {
  @changes.size >= earlier.changes.size and @changes[..earlier.changes.size] == earlier.changes
}

// The changes that bear on the time before `minute`.
pub fn Timeline.before<T: Copy + Owned>(self, minute: Minute) -> List<Change<T>> {
  claim every earlier in 0..minute {
    identical(@at(earlier), result.last_where(change => change.since <= earlier)?.value)
  }

  @changes.filter(change => change.since < minute)
}

// The first minute after `now` at which the value may change, or else `limit`.
pub fn Timeline.next_change<T: Copy + Owned>(self, now: Minute, limit: Minute) -> Minute {
  require now < limit
  claim now < result <= limit
  claim every minute in now..result { identical(@at(minute), @at(now)) }

  var next = limit
  for change in @changes {
    if now < change.since < next { next = change.since }
  }

  next
}

// The changes that haven't been wholly overruled, earliest first.
pub fn Timeline.in_force<T: Copy + Owned>(self) -> List<Change<T>> {
  claim every minute: Int {
    identical(@at(minute), result.last_where(change => change.since <= minute)?.value)
  }

  var kept = List<Change<T>>()
  for done, change in @changes {
    invariant every minute: Int {
      identical(
        @changes[..done].last_where(it => it.since <= minute)?.value,
        kept.last_where(it => it.since <= minute)?.value,
      )
    }

    kept.retain(earlier => earlier.since < change.since)
    kept.push(change)
  }

  kept
}

test "a change that reaches further back overrules those that it covers" {
  var rates = Timeline<Int> {}
  for (since, rate) in [(10, 1), (30, 2), (20, 3), (40, 4), (40, 5)] { rates.set(since, rate) }
  expect [9, 10, 19, 20, 30, 40].map(minute => rates.at(minute) else 0) == [0, 1, 1, 3, 3, 5]
  expect rates.in_force().map(change => change.value) == [1, 3, 5]
}
