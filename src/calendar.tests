fn new_york(now: Str) -> Calendar { Calendar("America/New_York", time.parse(now) else never, 0) }

fn wall(text: Str) -> LocalTime { LocalTime.read(text) else never }

test "a month in which the clocks change is an hour shorter or longer" {
  calendar = new_york("2027-12-01T00:00:00Z")
  expect calendar.month(YearMonth { year: 2027, month: 3 }).minutes() == (31 * 24 - 1) * 60
  expect calendar.month(YearMonth { year: 2027, month: 11 }).minutes() == (30 * 24 + 1) * 60
  expect calendar.this_month() == YearMonth { year: 2027, month: 11 }
}

test "each month begins where the one before it ends" (month: YearMonth) {
  calendar = new_york("2027-12-01T00:00:00Z")
  next = month.plus_months(1) else return
  expect calendar.month(month).end == calendar.month(next).start
}

test "a time that comes twice is the one that's asked for, unless that hasn't come yet" {
  (twice, after) = (wall("2027-11-07T01:30"), new_york("2027-11-07T12:00:00Z"))
  first = after.past_minute(twice, :earlier, "at")
  expect after.past_minute(twice, :later, "at") == first + 60
  expect new_york("2027-11-07T05:45:00Z").past_minute(twice, :later, "at") == first
}

test "a time that was skipped, or is still to come, is refused" {
  calendar = new_york("2027-03-15T13:05:30Z")
  expect calendar.past_minute(wall("2027-03-15T09:05"), :earlier, "at") == calendar.now
  expect calendar.past_minute(wall("2027-03-15T09:06"), :earlier, "at") fails e
    and e.message == "That's in the future. It's now Mar 15 at 9:05 AM."
  expect calendar.past_minute(wall("2027-03-14T02:30"), :earlier, "at") fails _
}
