// The right to see one home's clock for a span of time. Only access.stet can make a pass, and a
// pass gives out nothing about any other home or any other time.
part of access

// `span` has only minutes that are over, and `is_current` says whether the pass covers this one
// too.
pub check HomePass {
  pub readonly label: Text,
  pub readonly span: Span,
  pub readonly is_current: Bool,
  pub readonly currency: Currency,
  home_id: Text,
  tower: Frozen<Tower>,
}

fn pass_for(db: State, tower: Frozen<Tower>, home_id: Str, span: Span) -> HomePass {
  apartment = db.apartments.get(home_id) else fail calls.not_found("There's no such apartment.")
  HomePass {
    label: apartment.label,
    span: span.within(tower.calendar.past()),
    is_current: span.has(tower.calendar.now),
    currency: db.building.currency,
    home_id,
    tower,
  }
}

pub fn HomePass.narrowed(self, span: Span) -> HomePass {
  HomePass {
    label: @label,
    span: @span.within(span),
    is_current: @is_current and span.has(@tower.calendar.now),
    currency: @currency,
    home_id: @home_id,
    tower: @tower,
  }
}

pub fn HomePass.calendar(self) -> read Calendar { @tower.calendar }

pub fn HomePass.standing(self, month: YearMonth) -> Standing { @tower.standing(month) }

// This clock has no failures from outside `period`, or from outside the pass's span.
pub fn HomePass.clock(self, period: Span) -> HomeClock {
  @tower.clock(@home_id, period.within(@span))
}

pub fn HomePass.figures(self, month: YearMonth) -> Figures {
  period = @tower.calendar.month(month).within(@span)
  Figures(@clock(period).read(period))
}

// The first minute in which any of the home's equipment was down.
pub fn HomePass.first_failure(self) -> Minute? {
  @clock(@span).sources.flat_map(source => source.failures.map(failure => failure.start)).min()
}

pub fn HomePass.status_now(self, service: Service) -> Status? {
  if not @is_current { return none }
  supply.status(@tower.sources_now(@home_id), service, @tower.calendar.now)
}
