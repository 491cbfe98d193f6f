// The right to see one home's clock for a span of time. Only access.stet can make a pass, and a
// pass gives out nothing about any other home or any other time.
part of access

// `span` has only minutes that are over, and `is_current` says whether the pass covers this one
// too.
pub check HomePass {
  pub readonly label: Text,
  pub readonly span: Span,
  pub readonly is_current: Bool,
  pub readonly currency: Currency,
  pub readonly home_id: Text,
  tower: Frozen<Tower>,
}

pub spec fn HomePass.saved(self) -> State { @tower.saved }

// Whether it's for this home and these days, and reads these rows at this time.
pub spec fn HomePass.is_for(self, db: State, now: Moment, home_id: Str, days: Span) -> Bool {
  local = db.calendar(now)
  identical(@saved(), db)
    and identical(@calendar(), local)
    and @home_id == home_id
    and db.apartments.row(home_id)?.label == @label
    and @currency == db.building.currency
    and @span == days.within(local.past())
    and @is_current == days.has(local.now)
}

fn pass_for(db: State, tower: Frozen<Tower>, home_id: Str, span: Span) -> HomePass {
  apartment = db.apartments.get(home_id) else fail calls.not_found("There's no such apartment.")
  HomePass {
    label: apartment.label,
    span: span.within(tower.calendar.past()),
    is_current: span.has(tower.calendar.now),
    currency: db.building.currency,
    home_id,
    tower,
  }
}

pub fn HomePass.narrowed(self, span: Span) -> HomePass {
  claim identical(result, HomePass { ..self, span: result.span, is_current: result.is_current })
  claim every minute: Int {
    result.span.has(minute) == (@span.has(minute) and span.has(minute))
  }

  claim result.is_current == (@is_current and span.has(@calendar().now))

  HomePass {
    label: @label,
    span: @span.within(span),
    is_current: @is_current and span.has(@tower.calendar.now),
    currency: @currency,
    home_id: @home_id,
    tower: @tower,
  }
}

pub fn HomePass.calendar(self) -> read Calendar { @tower.calendar }

pub fn HomePass.standing(self, month: YearMonth) -> Standing { @tower.standing(month) }

pub fn HomePass.outages(self, period: Span) -> List<Outage> {
  claim owed.are_outages(result, @saved(), @home_id, period.within(@span))

  @tower.outages(@home_id, period.within(@span))
}

pub fn HomePass.figures(self, month: YearMonth) -> Figures {
  claim owed.is_reading(
    result.reading(),
    @saved(),
    @home_id,
    @calendar().month(month).within(@span),
  )

  Figures(@tower.reading(@home_id, @tower.calendar.month(month).within(@span)))
}

pub fn HomePass.first_loss(self) -> Minute? {
  claim if result is some(first) { @span.has(first) and owed.is_lost(@saved(), @home_id, first) }
  claim every minute in @span.start..(result else @span.end) {
    not owed.is_lost(@saved(), @home_id, minute)
  }

  @tower.first_loss(@home_id, @span)
}

pub fn HomePass.status_now(self, service: Service) -> Status? {
  claim (result is none) == not @is_current
  claim if result is some(status) {
    status == owed.status(@saved(), @home_id, service, @calendar().now)
  }

  if not @is_current { return none }
  @tower.status_now(@home_id, service)
}
