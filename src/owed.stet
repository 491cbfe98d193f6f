// What the saved rows say that a home has lost and is owed, one minute at a time. None of this
// runs. It's what the claims hold the code to, so it reads the rows itself, and mustn't call the
// code that gathers them.
part owed_lemmas

import ./calendar { Calendar }
import ./clock { Condition, HomeClock, Outage, Reading }
import ./failure_log { FailureLog }
import ./repairs { Breakdown, HomeSupply }
import ./span { Minute, Span, forever }
import ./state { Equipment, Need, State, Tenancy }
import ./supply { BoardStatus, Service, Source, Status }
import ./ticks

pub spec fn supplies(
  db: State,
  equipment_id: Text,
  home_id: Str,
  service: Service,
  minute: Int,
) -> Bool {
  is_supplied_by(db.equipment.row(equipment_id), home_id, service, minute)
}

pub spec fn is_supplied_by(row: Equipment?, home_id: Str, service: Service, minute: Int) -> Bool {
  row is some(piece) and piece.service == service and ticks.has(piece.homes, home_id, minute)
}

pub spec fn supplies_any_home(db: State, equipment_id: Text, minute: Int) -> Bool {
  db.equipment.row(equipment_id)?.service is some(service) and any home_id: Text {
    db.apartments.row(home_id) is not none and supplies(db, equipment_id, home_id, service, minute)
  }
}

pub spec fn needs_of(db: State, equipment_id: Text) -> [Need] { db.needs.row(equipment_id) else [] }

// Whether `needed_id` is in one of this piece's needs.
pub spec fn needs(db: State, equipment_id: Text, needed_id: Text, minute: Int) -> Bool {
  any need in needs_of(db, equipment_id) { ticks.has(need, needed_id, minute) }
}

// Whether it needs `needed_id` directly or through others, even if only as an alternative. The
// pieces that do are the fewest that leave out no piece that needs it or one of them.
pub spec fn depends_on(db: State, equipment_id: Text, needed_id: Text, minute: Int) -> Bool {
  opaque
  every users: SpecSet<Text> {
    if leaves_out_no_user(db, users, needed_id, minute) { users.has(equipment_id) }
  }
}

pub spec fn leaves_out_no_user(
  db: State,
  users: SpecSet<Text>,
  needed_id: Text,
  minute: Int,
) -> Bool {
  every id: Text {
    every piece: Text {
      if needs(db, id, piece, minute) and (piece == needed_id or users.has(piece)) { users.has(id) }
    }
  }
}

pub spec fn has_no_loop(db: State) -> Bool {
  every id: Text {
    every minute in 0..forever { not depends_on(db, id, id, minute) }
  }
}

// A piece is retired only when it has no homes, and no piece in use needs it.
pub spec fn is_in_use(db: State, equipment_id: Text, minute: Int) -> Bool {
  opaque
  any id: Text {
    supplies_any_home(db, id, minute)
      and (id == equipment_id or depends_on(db, id, equipment_id, minute))
  }
}

// Whether this minute is before the piece first supplied any home or was in any need.
pub spec fn is_before_listing(db: State, equipment_id: Text, minute: Int) -> Bool {
  every earlier in 0..=minute {
    not supplies_any_home(db, equipment_id, earlier)
      and every user_id: Text { not needs(db, user_id, equipment_id, earlier) }
  }
}

pub spec fn is_down(db: State, equipment_id: Text, minute: Int) -> Bool {
  is_down_in(db.logs.row(equipment_id), minute)
}

pub spec fn is_down_in(row: FailureLog?, minute: Int) -> Bool {
  row is some(log) and any failure in log.failures {
    not failure.is_withdrawn and failure.start <= minute < (failure.repaired else forever)
  }
}

pub spec fn is_down_before_listing(db: State, equipment_id: Text, period: Span) -> Bool {
  any minute in period.start..period.end {
    is_down(db, equipment_id, minute) and is_before_listing(db, equipment_id, minute)
  }
}

// Whether it's down or stopped.
pub spec fn is_idle(db: State, equipment_id: Text, minute: Int) -> Bool {
  is_down(db, equipment_id, minute) or has_unmet_need(db, equipment_id, minute, none)
}

// Whether the piece hasn't run from this minute on.
pub spec fn has_not_run_since(db: State, equipment_id: Text, minute: Int) -> Bool {
  every later in minute..forever { is_idle(db, equipment_id, later) }
}

// Whether it would still be down or stopped if `repaired` weren't down.
pub spec fn stays_idle(db: State, equipment_id: Text, minute: Int, repaired: Text) -> Bool {
  (is_down(db, equipment_id, minute) and equipment_id != repaired)
    or has_unmet_need(db, equipment_id, minute, repaired)
}

// Whether it would have a need that isn't met, if `repaired` weren't down. The pieces that do are
// the fewest that leave out no piece whose need has nothing running.
pub spec fn has_unmet_need(db: State, equipment_id: Text, minute: Int, repaired: Text?) -> Bool {
  opaque
  every unmet: SpecSet<Text> {
    if leaves_out_no_unmet(db, unmet, minute, repaired) { unmet.has(equipment_id) }
  }
}

pub spec fn leaves_out_no_unmet(
  db: State,
  unmet: SpecSet<Text>,
  minute: Int,
  repaired: Text?,
) -> Bool {
  every id: Text {
    if (any need in needs_of(db, id) { has_nothing_running(db, need, unmet, minute, repaired) }) {
      unmet.has(id)
    }
  }
}

pub spec fn has_nothing_running(
  db: State,
  need: Need,
  unmet: SpecSet<Text>,
  minute: Int,
  repaired: Text?,
) -> Bool {
  (any piece: Text { ticks.has(need, piece, minute) }) and every piece: Text {
    if ticks.has(need, piece, minute) {
      (is_down(db, piece, minute) and piece != repaired) or unmet.has(piece)
    }
  }
}

// So a piece runs just while it isn't down, and each of its needs that has pieces has one that
// runs.
pub proof fn runs_while_needs_are_met(db: State, id: Text, minute: Minute) {
  claim is_idle(db, id, minute) == (is_down(db, id, minute) or has_idle_need(db, id, minute))

  prove every each: Text {
    if has_idle_need(db, each, minute) { has_unmet_need(db, each, minute, none) }
  } by {
    idle_need_is_unmet(db, each, minute)
  }

  unmet =
    SpecSet.of(db.needs.entries().map(row => row.0)).filter(it => has_idle_need(db, it, minute))
  prove every each: Text { unmet.has(each) == has_idle_need(db, each, minute) }
}

pub spec fn has_idle_need(db: State, id: Text, minute: Int) -> Bool {
  any need in needs_of(db, id) {
    (any piece: Text { ticks.has(need, piece, minute) }) and every piece: Text {
      if ticks.has(need, piece, minute) { is_idle(db, piece, minute) }
    }
  }
}

// A home is without a service while it has equipment for it, and none of that runs.
pub spec fn is_without(db: State, home_id: Str, service: Service, minute: Int) -> Bool {
  (any id: Text { supplies(db, id, home_id, service, minute) }) and every id: Text {
    if supplies(db, id, home_id, service, minute) { is_idle(db, id, minute) }
  }
}

pub spec fn is_lost(db: State, home_id: Str, minute: Int) -> Bool {
  is_without(db, home_id, :water, minute) or is_without(db, home_id, :heat, minute)
}

pub spec fn is_any_lost(db: State, minute: Int) -> Bool {
  any home_id: Text {
    db.apartments.row(home_id) is not none and is_lost(db, home_id, minute)
  }
}

// In sixtieths of a cent.
pub spec fn earned_in(db: State, home_id: Str, minute: Int) -> Int {
  if is_lost(db, home_id, minute) { db.rates.at(minute) else 0 } else { 0 }
}

// Whether this is what the home lost and earned in `period`. Only one reading is.
pub spec fn is_reading(reading: Reading, db: State, home_id: Str, period: Span) -> Bool {
  minutes = range_list(period.start, period.end)
  reading.water == minutes.count(minute => is_without(db, home_id, :water, minute))
    and reading.heat == minutes.count(minute => is_without(db, home_id, :heat, minute))
    and reading.lost == minutes.count(minute => is_lost(db, home_id, minute))
    and is_credit(reading.cents, db, home_id, period)
}

// It's rounded once, to the nearest cent, and half a cent goes up.
pub spec fn is_credit(cents: Int, db: State, home_id: Str, period: Span) -> Bool {
  minutes = range_list(period.start, period.end)
  -30 < cents * 60 - minutes.sum(minute => earned_in(db, home_id, minute)) <= 30
}

pub spec fn condition(db: State, home_id: Str, minute: Int) -> Condition {
  Condition {
    lacks_water: is_without(db, home_id, :water, minute),
    lacks_heat: is_without(db, home_id, :heat, minute),
    rate: db.rates.at(minute) else 0,
  }
}

// Whether these are the home's lost minutes in `period`, in order, and split just where its
// condition changes.
pub spec fn are_outages(outages: [Outage], db: State, home_id: Str, period: Span) -> Bool {
  (every minute: Int {
    (any outage in outages { outage.span.has(minute) })
      == (period.has(minute) and is_lost(db, home_id, minute))
  })
    and (every i in 1..outages.size { outages[i - 1].span.end <= outages[i].span.start })
    and every outage in outages { is_outage(outage, db, home_id, period) }
}

pub spec fn is_outage(outage: Outage, db: State, home_id: Str, period: Span) -> Bool {
  Span { start, end } = outage.span
  period.start <= start < end <= period.end
    and (end == period.end or condition(db, home_id, end) != outage.condition)
    and every minute in start..end { condition(db, home_id, minute) == outage.condition }
}

pub spec fn status(db: State, home_id: Str, service: Service, minute: Int) -> Status {
  has_any = any id: Text { supplies(db, id, home_id, service, minute) }
  has_idle = any id: Text {
    supplies(db, id, home_id, service, minute) and is_idle(db, id, minute)
  }

  if not has_any { return :unsupplied }
  if is_without(db, home_id, service, minute) { :out } else if has_idle { :reduced } else { :on }
}

// The status that the crew see. A home that has its service is at risk if anything that it rests on
// for that is down.
pub spec fn board_status(db: State, home_id: Str, service: Service, minute: Int) -> BoardStatus {
  has_any = any id: Text { supplies(db, id, home_id, service, minute) }
  is_at_risk = any other: Text {
    is_down(db, other, minute) and rests_on(db, home_id, service, other, minute)
  }

  if not has_any { return :unsupplied }
  if is_without(db, home_id, service, minute) { :out } else if is_at_risk { :at_risk } else { :on }
}

pub spec fn rests_on(
  db: State,
  home_id: Str,
  service: Service,
  equipment_id: Text,
  minute: Int,
) -> Bool {
  any id: Text {
    supplies(db, id, home_id, service, minute)
      and (id == equipment_id or depends_on(db, id, equipment_id, minute))
  }
}

// Whether repairing this one piece would give the home back this service.
pub spec fn regains(
  db: State,
  home_id: Str,
  service: Service,
  repaired: Text,
  minute: Int,
) -> Bool {
  is_without(db, home_id, service, minute) and any id: Text {
    supplies(db, id, home_id, service, minute) and not stays_idle(db, id, minute, repaired)
  }
}

pub spec fn is_restored(db: State, home_id: Str, equipment_id: Text, minute: Int) -> Bool {
  db.equipment.row(equipment_id) is not none
    and (regains(db, home_id, :water, equipment_id, minute)
      or regains(db, home_id, :heat, equipment_id, minute))
}

pub spec fn restored(db: State, home_ids: [Text], equipment_id: Text, minute: Int) -> [Text] {
  home_ids.filter(home_id => is_restored(db, home_id, equipment_id, minute))
}

pub spec fn awaits_repair(db: State, equipment_id: Text) -> Bool {
  db.logs.row(equipment_id) is some(log)
    and any failure in log.failures { failure.repaired is none and not failure.is_withdrawn }
}

// Whether every home's minutes before `end` are the same in both, and so are the months that they
// fall in and the money that they're paid in.
pub spec fn is_same_until(before: State, after: State, end: Minute) -> Bool {
  (end == 0
      or (after.building.time_zone == before.building.time_zone
        and after.building.currency == before.building.currency))
    and every home_id: Text {
      every minute in 0..end {
        condition(after, home_id, minute) == condition(before, home_id, minute)
      }
    }
}

// Whether the home lost this minute of a closed month, and `was` has it while `kept` doesn't.
pub spec fn is_final_loss_taken(
  db: State,
  local: Calendar,
  was: Tenancy,
  kept: Tenancy?,
  minute: Int,
) -> Bool {
  minute < db.closed_until()
    and is_lost(db, was.apartment_id, minute)
    and local.days(was.first_day, was.last_day).has(minute)
    and not (kept is some(tenancy)
      and tenancy.apartment_id == was.apartment_id
      and local.days(tenancy.first_day, tenancy.last_day).has(minute))
}
