// Reads each home's clock: what it has now, and what it lost and earned in a period.
part of tower

// The equipment that has ever supplied this home, with its idle time cut down to `period`.
fn Tower.sources(self, home_id: Str, period: Span) -> List<Source> {
  claim owed.are_sources(result, @saved, home_id, period)

  @pieces.filter_map(piece => piece.source_for(home_id, period))
}

pub fn Tower.sources_now(self, home_id: Str) -> List<Source> {
  claim owed.are_sources_at(result, @saved, home_id, @calendar.now)

  @sources(home_id, Span { start: @calendar.now, end: @calendar.now + 1 })
}

// This clock is only right within `period`.
fn Tower.clock(self, home_id: Str, period: Span) -> HomeClock {
  claim owed.are_sources(result.sources, @saved, home_id, period) and result.rates == @saved.rates

  HomeClock { sources: @sources(home_id, period), rates: @rates }
}

pub fn Tower.reading(self, home_id: Str, period: Span) -> Reading {
  claim owed.is_reading(result, @saved, home_id, period)

  clock = @clock(home_id, period)
  proof owed.totals_agree(clock, @saved, home_id, period)
  clock.read(period)
}

pub fn Tower.outages(self, home_id: Str, period: Span) -> List<Outage> {
  claim owed.are_outages(result, @saved, home_id, period)

  clock = @clock(home_id, period)
  proof owed.conditions_agree(clock, @saved, home_id, period)
  clock.outages(period)
}

pub fn Tower.first_loss(self, home_id: Str, period: Span) -> Minute? {
  claim if result is some(first) { period.has(first) and owed.is_lost(@saved, home_id, first) }
  claim every minute in period.start..(result else period.end) {
    not owed.is_lost(@saved, home_id, minute)
  }

  clock = @clock(home_id, period)
  proof owed.conditions_agree(clock, @saved, home_id, period)
  clock.first_loss(period)
}

pub fn Tower.first_loss_anywhere(self, period: Span) -> Minute? {
  claim if result is some(first) { period.has(first) and owed.is_any_lost(@saved, first) }
  claim every minute in period.start..(result else period.end) {
    not owed.is_any_lost(@saved, minute)
  }

  @homes.filter_map(home => @first_loss(home.id, period)).min()
}

pub fn Tower.status_now(self, home_id: Str, service: Service) -> Status {
  claim result == owed.status(@saved, home_id, service, @calendar.now)

  supply.status(@sources_now(home_id), service, @calendar.now)
}

pub fn Tower.has_lost_service(self, home_id: Str) -> Bool {
  claim result == any minute in 0..@calendar.past().end { owed.is_lost(@saved, home_id, minute) }

  @first_loss(home_id, @calendar.past()) is not none
}
