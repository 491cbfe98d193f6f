// Links what owed.stet says to the clock and the ranking, which work on each home's sources,
// and to the network of needs.
part of owed

// Whether these are just the home's equipment, each with its own idle time in `period` and no
// other.
pub spec fn are_sources(sources: [Source], db: State, home_id: Str, period: Span) -> Bool {
  (every source in sources { is_source(source, db, home_id, period) }) and every id: Text {
    every service: Service {
      every minute: Int {
        if supplies(db, id, home_id, service, minute) {
          any source in sources { source.equipment_id == id }
        }
      }
    }
  }
}

pub spec fn are_sources_at(sources: [Source], db: State, home_id: Str, minute: Minute) -> Bool {
  minute < forever and are_sources(sources, db, home_id, Span { start: minute, end: minute + 1 })
}

pub spec fn is_source(source: Source, db: State, home_id: Str, period: Span) -> Bool {
  id = source.equipment_id
  every minute: Int {
    source.is_idle(minute) == (period.has(minute) and is_idle(db, id, minute))
      and every service: Service {
        source.supplies(service, minute) == supplies(db, id, home_id, service, minute)
      }
  }
}

pub proof fn sources_agree(
  sources: [Source],
  db: State,
  home_id: Str,
  period: Span,
  service: Service,
  minute: Minute,
) {
  require are_sources(sources, db, home_id, period) and period.has(minute)
  claim supply.is_without(sources, service, minute) == is_without(db, home_id, service, minute)
}

// A clock that's given the right sources and rates adds up the right minutes.
pub proof fn totals_agree(home: HomeClock, db: State, home_id: Str, period: Span) {
  require are_sources(home.sources, db, home_id, period) and home.rates == db.rates

  spec minutes = range_list(period.start, period.end)
  claim minutes.count(m => supply.is_without(home.sources, :water, m))
    == minutes.count(m => is_without(db, home_id, :water, m))
  claim minutes.count(m => supply.is_without(home.sources, :heat, m))
    == minutes.count(m => is_without(db, home_id, :heat, m))
  claim minutes.count(m => clock.is_lost(home.sources, m))
    == minutes.count(m => is_lost(db, home_id, m))
  claim minutes.sum(m => home.earned_in(m)) == minutes.sum(m => earned_in(db, home_id, m))

  prove every minute in period.start..period.end {
    supply.is_without(home.sources, :water, minute) == is_without(db, home_id, :water, minute)
      and supply.is_without(home.sources, :heat, minute) == is_without(db, home_id, :heat, minute)
  } by {
    sources_agree(home.sources, db, home_id, period, :water, minute)
    sources_agree(home.sources, db, home_id, period, :heat, minute)
  }
}

pub proof fn conditions_agree(home: HomeClock, db: State, home_id: Str, period: Span) {
  require are_sources(home.sources, db, home_id, period) and home.rates == db.rates
  claim every minute in period.start..period.end {
    home.condition(minute) == condition(db, home_id, minute)
      and clock.is_lost(home.sources, minute) == is_lost(db, home_id, minute)
  } by {
    sources_agree(home.sources, db, home_id, period, :water, minute)
    sources_agree(home.sources, db, home_id, period, :heat, minute)
  }
}

// Whether the ranking finds just the homes that this repair would really restore.
pub spec fn is_ranked_truly(
  homes: [HomeSupply],
  db: State,
  breakdown: Breakdown,
  now: Minute,
) -> Bool {
  truly = restored(db, homes.map(it => it.home_id), breakdown.equipment_id, now)
  homes.filter(home => repairs.is_restored(home, breakdown, now)).map(home => home.home_id) == truly
    and homes.count(home => repairs.is_restored(home, breakdown, now)) == truly.size
}

pub proof fn restores_agree(homes: [HomeSupply], db: State, breakdown: Breakdown, now: Minute) {
  require every home in homes { are_sources_at(home.sources, db, home.home_id, now) }
  require db.equipment.row(breakdown.equipment_id) is not none
  require every id: Text {
    breakdown.still_idle.has(id) == stays_idle(db, id, now, breakdown.equipment_id)
  }

  claim is_ranked_truly(homes, db, breakdown, now)

  if homes.last() is some(home) {
    period = Span { start: now, end: now + 1 }
    sources_agree(home.sources, db, home.home_id, period, :water, now)
    sources_agree(home.sources, db, home.home_id, period, :heat, now)
    prove repairs.is_restored(home, breakdown, now)
      == is_restored(db, home.home_id, breakdown.equipment_id, now)
    restores_agree(homes[..homes.size - 1], db, breakdown, now)
  }
}

// ## Needs

// Whether `down` says just which are down, apart from `repaired`, of the pieces that are in a need.
pub spec fn are_down(db: State, down: Set<Text>, minute: Int, repaired: Text?) -> Bool {
  every id: Text {
    every piece: Text {
      if needs(db, id, piece, minute) {
        down.has(piece) == (is_down(db, piece, minute) and piece != repaired)
      }
    }
  }
}

pub spec fn is_shaky(db: State, id: Text, minute: Int) -> Bool {
  is_down(db, id, minute) or any other: Text {
    is_down(db, other, minute) and depends_on(db, id, other, minute)
  }
}

pub spec fn has_same_needs(db: State, a: Int, b: Int) -> Bool {
  every id: Text {
    every need in needs_of(db, id) {
      every piece: Text { ticks.has(need, piece, a) == ticks.has(need, piece, b) }
    }
  }
}

pub proof fn is_steady(db: State, down: Set<Text>, a: Minute, b: Minute) {
  require has_same_needs(db, a, b) and are_down(db, down, a, none) and are_down(db, down, b, none)
  claim every id: Text {
    has_unmet_need(db, id, a, none) == has_unmet_need(db, id, b, none)
  }

  prove every unmet: SpecSet<Text> {
    leaves_out_no_unmet(db, unmet, a, none) == leaves_out_no_unmet(db, unmet, b, none)
  }
}

proof fn idle_need_is_unmet(db: State, id: Text, minute: Minute) {
  require has_idle_need(db, id, minute)
  claim has_unmet_need(db, id, minute, none)
}

// If only one piece's needs differ, any new loop goes through that piece.
pub proof fn gains_no_loop(before: State, after: State, changed: Text) {
  require after.needs.differs_only_at(before.needs, changed)
  require every minute in 0..forever { not depends_on(after, changed, changed, minute) }
  claim if has_no_loop(before) { has_no_loop(after) }

  prove every id: Text {
    every minute in 0..forever {
      every earlier: SpecSet<Text> {
        every above: SpecSet<Text> {
          if leaves_out_no_user(before, earlier, id, minute)
              and not earlier.has(id)
              and leaves_out_no_user(after, above, changed, minute)
              and not above.has(changed) {
            not depends_on(after, id, id, minute)
          }
        }
      }
    }
  } by {
    users = if id == changed {
      above
    } else if above.has(id) {
      earlier.intersection(above)
    } else {
      earlier.union(above).with_key(changed)
    }

    prove leaves_out_no_user(after, users, id, minute) and not users.has(id)
  }
}

// Repairing a piece starts nothing that doesn't depend on it.
pub proof fn only_starts_dependents(db: State, id: Text, repaired: Text, minute: Minute) {
  require id != repaired and not depends_on(db, id, repaired, minute)
  claim if is_idle(db, id, minute) { stays_idle(db, id, minute, repaired) }

  prove every users: SpecSet<Text> {
    every unmet: SpecSet<Text> {
      if leaves_out_no_user(db, users, repaired, minute)
          and leaves_out_no_unmet(db, unmet, minute, repaired)
          and has_unmet_need(db, id, minute, none) {
        users.has(id) or unmet.has(id)
      }
    }
  } by {
    either = users.union(unmet)
    prove every each: Text {
      every need in needs_of(db, each) {
        if has_nothing_running(db, need, either, minute, none) and not users.has(each) {
          has_nothing_running(db, need, unmet, minute, repaired)
        }
      }
    }

    prove leaves_out_no_unmet(db, either, minute, none)
  }
}

pub proof fn restores_only_in_use(db: State, home_id: Text, repaired: Text, minute: Minute) {
  require db.apartments.row(home_id) is not none
  claim if is_restored(db, home_id, repaired, minute) { is_in_use(db, repaired, minute) }

  prove every id: Text {
    if id != repaired and not depends_on(db, id, repaired, minute) and is_idle(db, id, minute) {
      stays_idle(db, id, minute, repaired)
    }
  } by {
    only_starts_dependents(db, id, repaired, minute)
  }
}

// ## Comparing two states

pub spec fn is_same_piece(before: State, after: State, id: Text, minute: Int) -> Bool {
  is_down(after, id, minute) == is_down(before, id, minute)
    and are_same_needs(needs_of(before, id), needs_of(after, id), minute)
    and every home_id: Text {
      every service: Service {
        supplies(after, id, home_id, service, minute)
          == supplies(before, id, home_id, service, minute)
      }
    }
}

// A need that's in only one of the two has no pieces in this minute.
pub spec fn are_same_needs(a: [Need], b: [Need], minute: Int) -> Bool {
  every i in 0..max(a.size, b.size) {
    every piece: Text {
      (i < a.size and ticks.has(a[i], piece, minute))
        == (i < b.size and ticks.has(b[i], piece, minute))
    }
  }
}

proof fn unmet_follows(before: State, after: State, minute: Minute) {
  require every id: Text {
    is_down(after, id, minute) == is_down(before, id, minute)
      and are_same_needs(needs_of(before, id), needs_of(after, id), minute)
  }

  claim every id: Text {
    has_unmet_need(after, id, minute, none) == has_unmet_need(before, id, minute, none)
  }
}

pub proof fn follows_from_pieces(before: State, after: State, end: Minute) {
  require every id: Text {
    every minute in 0..end { is_same_piece(before, after, id, minute) }
  }

  claim every home_id: Text {
    every minute in 0..end {
      every service: Service {
        is_without(after, home_id, service, minute) == is_without(before, home_id, service, minute)
      }
    }
  }

  prove every minute in 0..end {
    every id: Text { is_idle(after, id, minute) == is_idle(before, id, minute) }
  } by {
    unmet_follows(before, after, minute)
  }
}

// If only one piece's homes differ, a minute is the same for each home whose supply from it is.
pub proof fn follows_for_each_home(before: State, after: State, id: Text) {
  require identical(after.logs, before.logs) and identical(after.needs, before.needs)
  require after.rates == before.rates
  require every other: Text {
    other == id or identical(after.equipment.row(other), before.equipment.row(other))
  }

  claim every home_id: Text {
    every minute in 0..forever {
      if supplies(after, id, home_id, :water, minute)
            == supplies(before, id, home_id, :water, minute)
          and supplies(after, id, home_id, :heat, minute)
            == supplies(before, id, home_id, :heat, minute) {
        condition(after, home_id, minute) == condition(before, home_id, minute)
      }
    }
  }

  prove every minute in 0..forever {
    every each: Text {
      is_idle(after, each, minute) == is_idle(before, each, minute)
    }
  } by {
    unmet_follows(before, after, minute)
  }
}

pub proof fn reads_the_same(
  before: State,
  after: State,
  end: Minute,
  home_id: Text,
  period: Span,
  was: Reading,
  now: Reading,
) {
  require is_same_until(before, after, end) and (period.end <= end or period.minutes() == 0)
  require is_reading(was, before, home_id, period) and is_reading(now, after, home_id, period)
  claim now == was

  spec minutes = range_list(period.start, period.end)
  prove every m in minutes {
    condition(after, home_id, m) == condition(before, home_id, m)
  }

  count_same(
    minutes,
    m => is_without(after, home_id, :water, m),
    m => is_without(before, home_id, :water, m),
  )
  count_same(
    minutes,
    m => is_without(after, home_id, :heat, m),
    m => is_without(before, home_id, :heat, m),
  )
  count_same(minutes, m => is_lost(after, home_id, m), m => is_lost(before, home_id, m))
  sum_same(minutes, m => earned_in(after, home_id, m), m => earned_in(before, home_id, m))
}

// If a period's count of lost minutes is zero, none of its minutes was lost.
pub proof fn counts_each_loss(db: State, home_id: Str, period: Span) {
  spec minutes = range_list(period.start, period.end)
  claim every minute in period.start..period.end {
    if is_lost(db, home_id, minute) { minutes.count(each => is_lost(db, home_id, each)) > 0 }
  } by {
    prove minutes[minute - period.start] == minute
  }
}
