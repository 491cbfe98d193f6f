// How times, lengths of time and amounts are written.
import locale
import time { Date, YearMonth }
import zone { LocalTime }
import ../../src/money { Currency, Money }

pub fn amount(value: Money, currency: Currency) -> Text { locale.money(value, currency.code) }

pub fn full_time(at: LocalTime) -> Text { "{locale.date(at.date)}, {locale.time(at.time)}" }

pub fn short_time(at: LocalTime) -> Text {
  "{locale.date(at.date, :month_and_day)}, {locale.time(at.time)}"
}

pub fn day_and_time(at: LocalTime) -> Text { "{locale.date(at.date, :weekday)}, {short_time(at)}" }

// This never turns hours into days, since the credit is by the hour.
pub fn length(minutes: Int) -> Text {
  match (minutes / 60, minutes % 60) {
    (0, rest) => "{rest}m"
    (hours, 0) => "{hours}h"
    (hours, rest) => "{hours}h {rest}m"
  }
}

expect [0, 59, 60, 61, 3005].map(minutes => length(minutes))
  == ["0m", "59m", "1h", "1h 1m", "50h 5m"]

pub fn homes(count: Int) -> Text { count.with_noun("home", "homes") }

pub fn length_or_dash(minutes: Int) -> Text {
  if minutes == 0 { "–" } else { length(minutes) }
}

pub fn month(which: YearMonth) -> Text { locale.date(which.first_day(), :month_and_year) }

pub fn stay(first_day: Date, last_day: Date?) -> Text {
  last = last_day else return "From {locale.date(first_day)}"
  "{locale.date(first_day)} to {locale.date(last)}"
}
