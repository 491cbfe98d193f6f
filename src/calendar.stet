// Turns minutes into the dates and times that the tower's own clocks show, and back. Everyone sees
// and enters the tower's time, wherever they are, so they all agree on where a month ends.
import calls
import time { Date, YearMonth }
import tzdata
import zone { LocalTime, Zone }
import ./span { Minute, Span, forever }

pub type Calendar { zone: Zone, pub readonly now: Minute, closed_until: Minute }

pub fn Calendar.new(zone_name: Str, now: Moment, closed_until: Minute) -> Calendar {
  zone = tzdata.load(zone_name) else panic("only a known time zone is saved")
  Calendar { zone, now: minute_of(now), closed_until }
}

// No clock runs before 1970, so an earlier date just means the very start.
pub fn minute_of(moment: Moment) -> Minute { (moment.seconds() / 60).clamp(0, forever) }

pub fn moment_of(minute: Minute) -> Moment { Moment.from_seconds(minute * 60) }

pub fn Calendar.local(self, minute: Minute) -> LocalTime { @zone.to_local(moment_of(minute)) }

// For a sentence, as in "Mar 1 at 9:05 AM".
pub fn Calendar.describe(self, minute: Minute) -> Text {
  @zone.format("%b %-d at %-I:%M %p", moment_of(minute))
}

// As in "March 2027".
pub fn Calendar.describe_month(self, minute: Minute) -> Text {
  @zone.format("%B %Y", moment_of(minute))
}

pub fn Calendar.today(self) -> Date { @local(@now).date }

pub fn Calendar.month_of(self, minute: Minute) -> YearMonth { @local(minute).date.year_month() }

pub fn Calendar.this_month(self) -> YearMonth { @month_of(@now) }

// The minutes that are over, which are the only ones that count. A closed month is over even if the
// server's clock has been put back.
pub fn Calendar.past(self) -> Span { Span { start: 0, end: max(@now, @closed_until) } }

pub fn Calendar.start_of(self, day: Date) -> Minute { minute_of(@zone.start_of_day(day)) }

// From the start of `first` to the end of `last`, or with no end if that's none.
pub fn Calendar.days(self, first: Date, last: Date?) -> Span {
  claim every minute in 0..forever {
    result.has(minute)
      == (@start_of(first) <= minute
        and not (last?.plus_days(1) is some(next_day) and @start_of(next_day) <= minute))
  }

  start = @start_of(first)
  end = if last?.plus_days(1) is some(next_day) { @start_of(next_day) } else { forever }
  Span { start, end: max(start, end) }
}

pub fn Calendar.month(self, month: YearMonth) -> Span { @days(month.first_day(), month.last_day()) }

// When the clocks go back, they show the same time twice.
pub type Repeat = earlier | later

// Reads a time that someone entered in `field`, for something that has already happened.
pub fn Calendar.past_minute(self, wall: LocalTime, repeat: Repeat, field: Str) -> Minute {
  claim if succeeds { result <= @now }

  minute = match @zone.to_moment(wall) {
    :unique(moment) => minute_of(moment)
    :ambiguous(first, second) => {
      minute_of(if repeat is :later and minute_of(second) <= @now { second } else { first })
    }
    :skipped(_, _) => fail calls.invalid("The clocks went forward past that time.", field: field)
  }

  @check_is_past(minute, field: field)
  minute
}

// The other minute in which the clocks showed the same time, unless that's still to come.
pub fn Calendar.other_reading(self, minute: Minute) -> Minute? {
  claim (result else 0) <= @now

  :ambiguous(first, second) = @zone.to_moment(@local(minute)) else return none
  other = minute_of(if minute_of(first) == minute { second } else { first })
  if other <= @now { other } else { none }
}

// Whether the clocks showed an earlier time in minute `a` than in `b`.
pub fn Calendar.shows_earlier(self, a: Minute, b: Minute) -> Bool {
  (@local(a).date, @local(a).time) < (@local(b).date, @local(b).time)
}

pub fn Calendar.check_is_past(self, minute: Minute, field: Str? = none) {
  if minute > @now {
    fail calls.invalid("That's in the future. It's now {@describe(@now)}.", field: field)
  }
}
