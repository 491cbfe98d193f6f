// A home's clock: the minutes that it has gone without service, and the credit that they've earned.
//
// The claims say what's right one minute at a time. The code gets the same answers by jumping from
// one change to the next, so its work doesn't grow with the length of the period.
import ./span { Minute, Span }
import ./supply { Service, Source, is_without }
import ./timeline { Timeline }

pub type CentsPerHour = Int where 0 <= it <= 1_000_000

pub data HomeClock { sources: List<Source>, rates: Timeline<CentsPerHour> }

// All that matters about one minute.
pub data Condition { lacks_water: Bool, lacks_heat: Bool, rate: CentsPerHour }

pub fn Condition.is_lost(self) -> Bool { @lacks_water or @lacks_heat }

pub fn Condition.lacks(self, service: Service) -> Bool {
  if service is :water { @lacks_water } else { @lacks_heat }
}

pub fn HomeClock.condition(self, minute: Int) -> Condition {
  claim result.lacks_water == is_without(@sources, :water, minute)
  claim result.lacks_heat == is_without(@sources, :heat, minute)
  claim result.rate == (@rates.at(minute) else 0)

  Condition {
    lacks_water: supply.status(@sources, :water, minute) is :out,
    lacks_heat: supply.status(@sources, :heat, minute) is :out,
    rate: @rates.at(minute) else 0,
  }
}

// ## Jumping ahead

// The first minute after `now` at which anything starts or stops, or else `limit`.
fn HomeClock.next_change(self, now: Minute, limit: Minute) -> Minute {
  require now < limit
  claim now < result <= limit
  claim every minute in now..result { @condition(minute) == @condition(now) }

  var next = @rates.next_change(now, limit)
  for source in @sources { next = source.next_change(now, next) }
  next
}

// The span from `start` for which the home's condition stays the same, as far as `limit`.
fn HomeClock.steady_span(self, start: Minute, limit: Minute) -> Span {
  require start < limit
  claim start == result.start < result.end <= limit
  claim every minute in start..result.end { @condition(minute) == @condition(start) }
  claim result.end == limit or @condition(result.end) != @condition(start)

  condition = @condition(start)
  var end = @next_change(start, limit)
  while end < limit and @condition(end) == condition { end = @next_change(end, limit) }
  Span { start, end }
}

// ## Outages

// A span in which the home lacked the same services, and earned the same hourly credit.
pub data Outage { span: Span, condition: Condition }

pub fn HomeClock.outages(self, period: Span) -> List<Outage> {
  // They cover exactly the minutes that were lost, and none of those twice.
  claim every minute: Int {
    (any outage in result { outage.span.has(minute) })
      == (period.has(minute) and is_lost(@sources, minute))
  }

  claim every i in 1..result.size { result[i - 1].span.end <= result[i].span.start }
  claim every outage in result {
    every minute in outage.span.start..outage.span.end { @condition(minute) == outage.condition }
  }

  // One ends only where the home's condition changes, so its ends give nothing else away.
  claim every outage in result {
    period.start <= outage.span.start < outage.span.end <= period.end
      and (outage.span.end == period.end or @condition(outage.span.end) != outage.condition)
  }

  var found = List<Outage>(), at = period.start
  while at < period.end {
    invariant every outage in found {
      every minute in outage.span.start..outage.span.end { is_lost(@sources, minute) }
    }

    (span, condition) = (@steady_span(at, period.end), @condition(at))
    prove every minute in span.start..span.end {
      is_lost(@sources, minute) == condition.is_lost()
    } by {
      prove @condition(minute) == condition
    }

    if condition.is_lost() { found.push(Outage { span, condition }) }
    at = span.end
  }

  found
}

pub fn HomeClock.first_loss(self, period: Span) -> Minute? {
  claim if result is some(first) { period.has(first) and is_lost(@sources, first) }
  claim every minute in period.start..(result else period.end) { not is_lost(@sources, minute) }

  var at = period.start
  while at < period.end {
    if @condition(at).is_lost() { return at }
    at = @next_change(at, period.end)
  }

  none
}

pub spec fn is_lost(sources: [Source], minute: Int) -> Bool {
  is_without(sources, :water, minute) or is_without(sources, :heat, minute)
}

// ## Totals

// The first three are in minutes. One with neither service is in both `water` and `heat`, but only
// once in `lost`.
pub data Reading { water: Int, heat: Int, lost: Int, cents: Int }

pub fn HomeClock.read(self, period: Span) -> Reading {
  spec minutes = range_list(period.start, period.end)
  claim result.water == minutes.count(minute => is_without(@sources, :water, minute))
  claim result.heat == minutes.count(minute => is_without(@sources, :heat, minute))
  claim result.lost == minutes.count(minute => is_lost(@sources, minute))

  // The credit is rounded just once, to the nearest cent, and half a cent goes to the tenant.
  claim -30 < result.cents * 60 - minutes.sum(minute => @earned_in(minute)) <= 30

  // However many failures there are, nobody is credited for more time than has passed, or owes.
  claim result.lost <= period.minutes() and result.cents >= 0
  claim if result.lost == 0 { result.cents == 0 }

  var water = 0, heat = 0, lost = 0, sixtieths = 0, at = period.start
  while at < period.end {
    invariant period.start <= at <= period.end
    invariant water == range_list(period.start, at).count(m => is_without(@sources, :water, m))
    invariant heat == range_list(period.start, at).count(m => is_without(@sources, :heat, m))
    invariant lost == range_list(period.start, at).count(m => is_lost(@sources, m))
    invariant sixtieths == range_list(period.start, at).sum(m => @earned_in(m))

    (span, condition) = (@steady_span(at, period.end), @condition(at))
    proof adds_steady_span(self, period.start, at, span.end)
    if condition.lacks_water { water += span.minutes() }
    if condition.lacks_heat { heat += span.minutes() }
    if condition.is_lost() {
      lost += span.minutes()
      sixtieths += span.minutes() * condition.rate
    }

    at = span.end
  }

  Reading { water, heat, lost, cents: (sixtieths + 30) / 60 }
}

// What one minute earns, in sixtieths of a cent.
pub spec fn HomeClock.earned_in(self, minute: Int) -> Int {
  if is_lost(@sources, minute) { @rates.at(minute) else 0 } else { 0 }
}

// Taking in a steady span at once adds as much as taking in its minutes one by one.
proof fn adds_steady_span(clock: HomeClock, first: Int, start: Minute, end: Minute) {
  require first <= start <= end
  require every minute in start..end { clock.condition(minute) == clock.condition(start) }

  spec (before, after) = (range_list(first, start), range_list(first, end))
  spec condition = clock.condition(start)
  claim after.count(m => is_without(clock.sources, :water, m))
    == before.count(m => is_without(clock.sources, :water, m))
      + if condition.lacks_water { end - start } else { 0 }
  claim after.count(m => is_without(clock.sources, :heat, m))
    == before.count(m => is_without(clock.sources, :heat, m))
      + if condition.lacks_heat { end - start } else { 0 }
  claim after.count(m => is_lost(clock.sources, m))
    == before.count(m => is_lost(clock.sources, m))
      + if condition.is_lost() { end - start } else { 0 }
  claim after.sum(m => clock.earned_in(m))
    == before.sum(m => clock.earned_in(m))
      + if condition.is_lost() { (end - start) * condition.rate } else { 0 }

  if start < end { adds_steady_span(clock, first, start, end - 1) }
}
