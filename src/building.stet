// The manager's settings: the tower's name, time zone and currency, and the hourly credit.
import calls { Edit, Seen }
import tzdata
import zone { LocalTime }
import server/backend { Now, Staff, Tx }
import ./effective { Effective }
import ./money { Currency, Money }
import ./owed
import ./span { forever }
import ./state { Name, State }

pub type Rate = Money where 0 <= it <= 10_000, "Enter an amount from 0 to 10,000."

pub data Details { name: Name, time_zone: Text, currency: Currency }

// `since` is none for a rate that has applied from the start.
pub data RateChange { rate: Money, since: LocalTime? }

// `rates` has the newest first.
pub data Settings { details: Details, rates: List<RateChange> }

export query settings(_: Staff, db: State, now: Now) -> Settings {
  Settings { details: details_of(db), rates: rate_changes(db, now) }
}

// Which parts of setting up have been done.
pub data Progress { has_details: Bool, has_rate: Bool, has_apartments: Bool, has_equipment: Bool }

export query progress(_: Staff, db: State) -> Progress {
  Progress {
    has_details: db.building != state.Building {},
    has_rate: not db.rates.changes.is_empty(),
    has_apartments: db.apartments.size() > 0,
    has_equipment: db.equipment.size() > 0,
  }
}

// This leaves out most old names and fixed offsets, which would only confuse.
export query time_zones(_: Staff, _db: State) -> List<Text> {
  tzdata.names().filter(name => name == "UTC" or (name.has('/') and not name.starts_with("Etc/")))
}

export mutation update(_: Staff, edit db: State, change: Edit<Details>) -> Details {
  Details { name, time_zone, currency } = change.over(details_of(db))
  if tzdata.load(time_zone) is none {
    fail calls.invalid("Choose a time zone from the list.", field: "time_zone")
  }

  db.building = state.Building { name, time_zone, currency }
  details_of(db)
}

export mutation set_rate(
  _: Staff,
  edit db: State,
  edit tx: Tx,
  seen: Seen<List<RateChange>>,
  rate: Rate,
  effective: Effective,
) {
  // The new rate holds from when it takes effect, and nothing before that is changed.
  claim if succeeds {
    since = effective.first_minute(old db, old tx.now)
    owed.is_same_until(old db, db, since)
      and every minute in since..forever { db.rates.at(minute) == rate.units }
  }

  seen.check_unchanged(
    rate_changes(db, tx.now),
    message: "The hourly credit has just been changed. Look at it, and try again.",
  )
  spec before = db
  db.rates.set(effective.first_minute(db, tx.now), rate.units)
  proof owed.follows_from_pieces(before, db, forever)
}

fn details_of(db: State) -> Details {
  state.Building { name, time_zone, currency } = db.building
  Details { name, time_zone, currency }
}

fn rate_changes(db: State, now: Moment) -> List<RateChange> {
  calendar = db.calendar(now)
  db.rates.in_force().reversed().map(change => RateChange {
    rate: Money.units(change.value),
    since: if change.since > 0 { calendar.local(change.since) } else { none },
  })
}
