// How times, lengths of time and amounts are written.
import locale
import zone { LocalTime }
import ../../src/money { Currency, Money }

pub fn amount(value: Money, currency: Currency) -> Text { locale.money(value, currency.code) }

pub fn full_time(at: LocalTime) -> Text { "{locale.date(at.date)}, {locale.time(at.time)}" }
