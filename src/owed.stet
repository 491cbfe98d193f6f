// What the saved rows say that a home has lost and is owed, one minute at a time. None of this
// runs. It's what the claims hold the code to, so it reads the rows itself, and mustn't call the
// code that gathers them.
import ./clock { Condition, HomeClock, Outage, Reading }
import ./failure_log { FailureLog }
import ./repairs { Breakdown, HomeSupply }
import ./span { Minute, Span, forever }
import ./state { Equipment, State }
import ./supply { Service, Source, Status }

pub spec fn supplies(
  db: State,
  equipment_id: Text,
  home_id: Str,
  service: Service,
  minute: Int,
) -> Bool {
  is_supplied_by(db.equipment.row(equipment_id), home_id, service, minute)
}

pub spec fn is_supplied_by(row: Equipment?, home_id: Str, service: Service, minute: Int) -> Bool {
  row is some(piece)
    and piece.service == service
    and piece.homes.at(minute) is some(ids)
    and ids.has(home_id)
}

pub spec fn is_down(db: State, equipment_id: Text, minute: Int) -> Bool {
  is_down_in(db.logs.row(equipment_id), minute)
}

pub spec fn is_down_in(row: FailureLog?, minute: Int) -> Bool {
  row is some(log) and any failure in log.failures {
    not failure.is_withdrawn and failure.start <= minute < (failure.repaired else forever)
  }
}

// A home loses a service only while all the equipment that supplies it is down.
pub spec fn is_without(db: State, home_id: Str, service: Service, minute: Int) -> Bool {
  (any id: Text { supplies(db, id, home_id, service, minute) }) and every id: Text {
    if supplies(db, id, home_id, service, minute) { is_down(db, id, minute) }
  }
}

pub spec fn is_lost(db: State, home_id: Str, minute: Int) -> Bool {
  is_without(db, home_id, :water, minute) or is_without(db, home_id, :heat, minute)
}

// In sixtieths of a cent.
pub spec fn earned_in(db: State, home_id: Str, minute: Int) -> Int {
  if is_lost(db, home_id, minute) { db.rates.at(minute) else 0 } else { 0 }
}

// Whether this is what the home lost and earned in `period`. Only one reading is.
pub spec fn is_reading(reading: Reading, db: State, home_id: Str, period: Span) -> Bool {
  minutes = range_list(period.start, period.end)
  reading.water == minutes.count(minute => is_without(db, home_id, :water, minute))
    and reading.heat == minutes.count(minute => is_without(db, home_id, :heat, minute))
    and reading.lost == minutes.count(minute => is_lost(db, home_id, minute))
    and is_credit(reading.cents, db, home_id, period)
}

// It's rounded once, to the nearest cent, and half a cent goes up.
pub spec fn is_credit(cents: Int, db: State, home_id: Str, period: Span) -> Bool {
  minutes = range_list(period.start, period.end)
  -30 < cents * 60 - minutes.sum(minute => earned_in(db, home_id, minute)) <= 30
}

pub spec fn condition(db: State, home_id: Str, minute: Int) -> Condition {
  Condition {
    lacks_water: is_without(db, home_id, :water, minute),
    lacks_heat: is_without(db, home_id, :heat, minute),
    rate: db.rates.at(minute) else 0,
  }
}

// Whether these are the home's lost minutes in `period`, in order, and split just where its
// condition changes.
pub spec fn are_outages(outages: [Outage], db: State, home_id: Str, period: Span) -> Bool {
  (every minute: Int {
    (any outage in outages { outage.span.has(minute) })
      == (period.has(minute) and is_lost(db, home_id, minute))
  })
    and (every i in 1..outages.size { outages[i - 1].span.end <= outages[i].span.start })
    and every outage in outages { is_outage(outage, db, home_id, period) }
}

pub spec fn is_outage(outage: Outage, db: State, home_id: Str, period: Span) -> Bool {
  Span { start, end } = outage.span
  period.start <= start < end <= period.end
    and (end == period.end or condition(db, home_id, end) != outage.condition)
    and every minute in start..end { condition(db, home_id, minute) == outage.condition }
}

pub spec fn status(db: State, home_id: Str, service: Service, minute: Int) -> Status {
  has_any = any id: Text { supplies(db, id, home_id, service, minute) }
  has_failed = any id: Text {
    supplies(db, id, home_id, service, minute) and is_down(db, id, minute)
  }

  if not has_any { return :unsupplied }
  if is_without(db, home_id, service, minute) { :out } else if has_failed { :reduced } else { :on }
}

// Whether repairing this one piece would give the home a service that it's without.
pub spec fn is_restored(db: State, home_id: Str, equipment_id: Text, minute: Int) -> Bool {
  db.equipment.row(equipment_id) is some(piece)
    and supplies(db, equipment_id, home_id, piece.service, minute)
    and is_without(db, home_id, piece.service, minute)
}

pub spec fn restored(db: State, home_ids: [Text], equipment_id: Text, minute: Int) -> [Text] {
  home_ids.filter(home_id => is_restored(db, home_id, equipment_id, minute))
}

pub spec fn awaits_repair(db: State, equipment_id: Text) -> Bool {
  db.logs.row(equipment_id) is some(log)
    and any failure in log.failures { failure.repaired is none and not failure.is_withdrawn }
}

// Whether every home's minutes before `end` are the same in both, and so are the months that they
// fall in and the money that they're paid in.
pub spec fn is_same_until(before: State, after: State, end: Minute) -> Bool {
  (end == 0
      or (after.building.time_zone == before.building.time_zone
        and after.building.currency == before.building.currency))
    and every home_id: Text {
      every minute in 0..end {
        condition(after, home_id, minute) == condition(before, home_id, minute)
      }
    }
}

pub spec fn is_same_piece(before: State, after: State, id: Text, minute: Int) -> Bool {
  is_down(after, id, minute) == is_down(before, id, minute) and every home_id: Text {
    every service: Service {
      supplies(after, id, home_id, service, minute)
        == supplies(before, id, home_id, service, minute)
    }
  }
}

pub proof fn follows_from_pieces(before: State, after: State, end: Minute) {
  require every id: Text {
    if before.equipment.row(id) is not none or after.equipment.row(id) is not none {
      every minute in 0..end { is_same_piece(before, after, id, minute) }
    }
  }

  claim every home_id: Text {
    every minute in 0..end {
      every service: Service {
        is_without(after, home_id, service, minute) == is_without(before, home_id, service, minute)
      }
    }
  }
}

pub proof fn reads_the_same(
  before: State,
  after: State,
  end: Minute,
  home_id: Text,
  period: Span,
  was: Reading,
  now: Reading,
) {
  require is_same_until(before, after, end) and (period.end <= end or period.minutes() == 0)
  require is_reading(was, before, home_id, period) and is_reading(now, after, home_id, period)
  claim now == was

  spec minutes = range_list(period.start, period.end)
  prove every m in minutes {
    condition(after, home_id, m) == condition(before, home_id, m)
  }

  count_same(
    minutes,
    m => is_without(after, home_id, :water, m),
    m => is_without(before, home_id, :water, m),
  )
  count_same(
    minutes,
    m => is_without(after, home_id, :heat, m),
    m => is_without(before, home_id, :heat, m),
  )
  count_same(minutes, m => is_lost(after, home_id, m), m => is_lost(before, home_id, m))
  sum_same(minutes, m => earned_in(after, home_id, m), m => earned_in(before, home_id, m))
}

// ## Sources

// Whether these are just the home's equipment, each with its own failures in `period` and no
// others.
pub spec fn are_sources(sources: [Source], db: State, home_id: Str, period: Span) -> Bool {
  (every source in sources { is_source(source, db, home_id, period) }) and every id: Text {
    every service: Service {
      every minute: Int {
        if supplies(db, id, home_id, service, minute) {
          any source in sources { source.equipment_id == id }
        }
      }
    }
  }
}

pub spec fn are_sources_at(sources: [Source], db: State, home_id: Str, minute: Minute) -> Bool {
  minute < forever and are_sources(sources, db, home_id, Span { start: minute, end: minute + 1 })
}

pub spec fn is_source(source: Source, db: State, home_id: Str, period: Span) -> Bool {
  id = source.equipment_id
  every minute: Int {
    source.is_down(minute) == (period.has(minute) and is_down(db, id, minute))
      and every service: Service {
        source.supplies(service, minute) == supplies(db, id, home_id, service, minute)
      }
  }
}

pub proof fn sources_agree(
  sources: [Source],
  db: State,
  home_id: Str,
  period: Span,
  service: Service,
  minute: Minute,
) {
  require are_sources(sources, db, home_id, period) and period.has(minute)
  claim supply.is_without(sources, service, minute) == is_without(db, home_id, service, minute)
}

// A clock that's given the right sources and rates adds up the right minutes.
pub proof fn totals_agree(home: HomeClock, db: State, home_id: Str, period: Span) {
  require are_sources(home.sources, db, home_id, period) and home.rates == db.rates

  spec minutes = range_list(period.start, period.end)
  claim minutes.count(m => supply.is_without(home.sources, :water, m))
    == minutes.count(m => is_without(db, home_id, :water, m))
  claim minutes.count(m => supply.is_without(home.sources, :heat, m))
    == minutes.count(m => is_without(db, home_id, :heat, m))
  claim minutes.count(m => clock.is_lost(home.sources, m))
    == minutes.count(m => is_lost(db, home_id, m))
  claim minutes.sum(m => home.earned_in(m)) == minutes.sum(m => earned_in(db, home_id, m))

  prove every minute in period.start..period.end {
    supply.is_without(home.sources, :water, minute) == is_without(db, home_id, :water, minute)
      and supply.is_without(home.sources, :heat, minute) == is_without(db, home_id, :heat, minute)
  } by {
    sources_agree(home.sources, db, home_id, period, :water, minute)
    sources_agree(home.sources, db, home_id, period, :heat, minute)
  }
}

pub proof fn conditions_agree(home: HomeClock, db: State, home_id: Str, period: Span) {
  require are_sources(home.sources, db, home_id, period) and home.rates == db.rates
  claim every minute in period.start..period.end {
    home.condition(minute) == condition(db, home_id, minute)
      and clock.is_lost(home.sources, minute) == is_lost(db, home_id, minute)
  } by {
    sources_agree(home.sources, db, home_id, period, :water, minute)
    sources_agree(home.sources, db, home_id, period, :heat, minute)
  }
}

// Whether the ranking finds just the homes that this repair would really restore.
pub spec fn is_ranked_truly(
  homes: [HomeSupply],
  db: State,
  breakdown: Breakdown,
  now: Minute,
) -> Bool {
  truly = restored(db, homes.map(it => it.home_id), breakdown.equipment_id, now)
  homes.filter(home => repairs.is_restored(home, breakdown, now)).map(home => home.home_id) == truly
    and homes.count(home => repairs.is_restored(home, breakdown, now)) == truly.size
}

pub proof fn restores_agree(homes: [HomeSupply], db: State, breakdown: Breakdown, now: Minute) {
  require every home in homes { are_sources_at(home.sources, db, home.home_id, now) }
  require db.equipment.row(breakdown.equipment_id)?.service == breakdown.service
  claim is_ranked_truly(homes, db, breakdown, now)

  if homes.last() is some(home) {
    sources_agree(
      home.sources,
      db,
      home.home_id,
      Span { start: now, end: now + 1 },
      breakdown.service,
      now,
    )
    prove repairs.is_restored(home, breakdown, now)
      == is_restored(db, home.home_id, breakdown.equipment_id, now)
    restores_agree(homes[..homes.size - 1], db, breakdown, now)
  }
}
