// The tower as it's saved, gathered up for the queries to work on.
import time { YearMonth }
import extra/text_order
import ./calendar { Calendar }
import ./clock { CentsPerHour, HomeClock, Outage, Reading }
import ./network { Network }
import ./owed
import ./pieces { Piece }
import ./span { Minute, Span, forever }
import ./state { State, Tenancy }
import ./supply { Service, Source, Status }
import ./timeline { Timeline }

pub data Home { key id: Text, label: Text, floor: Int }

// `homes` runs from the lowest floor up, and by label along each floor. `pieces` has the water's
// equipment, then the heat's and then the support, by name.
pub type Tower {
  pub readonly calendar: Calendar,
  pub readonly homes: List<Home>,
  pub readonly pieces: List<Piece>,
  pub readonly network: Network,
  closed_until: Minute,
  rates: Timeline<CentsPerHour>,
  pub readonly saved: ProofOnly<State>,  // What it was gathered from, for the claims.
}
  claim identical(@network.saved, @saved)
  claim @rates == @saved.rates and @closed_until == @saved.closed_until()
  claim every id: Text {
    (@saved.apartments.row(id) is not none) == any home in @homes { home.id == id }
  }
  claim every piece in @pieces { piece.is_as_saved(@saved) }
  claim every id: Text {
    if @saved.equipment.row(id) is not none {
      any piece in @pieces { piece.id == id }
    }
  }

pub fn Tower.new(db: State, now: Moment) -> Tower {
  claim identical(result.saved, db) and identical(result.calendar, db.calendar(now))
  claim every home in result.homes { db.apartments.row(home.id)?.label == home.label }
  claim result.homes.size == db.apartments.size()
  claim every id: Text {
    if db.apartments.row(id) is not none {
      any home in result.homes { home.id == id }
    }
  }

  var homes = db.apartments.all().map(row => {
    apartment = row.value()
    Home { id: row.key(), label: apartment.label, floor: apartment.floor }
  })

  links = Network(db)
  unmet = links.unmet_spans(db)
  var pieces = db.equipment.all().map(row => Piece {
    id: row.key(),
    equipment: row.value(),
    log: db.log_of(row.key()),
    unmet: unmet.get(row.key()) else [],
  })

  prove every id: Text {
    if db.equipment.row(id) is not none {
      any piece in pieces { piece.id == id }
    }
  }

  homes.sort_by(home => (home.floor, text_order.sort_key(home.label)))
  pieces.sort_by(it => {
    kind = it.equipment.service.map(service => Int(service)) else Service.all.size
    (kind, text_order.sort_key(it.equipment.name))
  })

  Tower {
    calendar: db.calendar(now),
    homes,
    pieces,
    network: links,
    closed_until: db.closed_until(),
    rates: db.rates,
    saved: proof_only(db),
  }
}

pub fn Tower.piece(self, id: Str) -> read Piece? { @pieces.first_where(it => it.id == id) }

pub fn Tower.names(self, is_wanted: fn(Piece) -> Bool) -> List<Text> {
  @pieces.filter_map(it => if is_wanted(it) { some(Text(it.equipment.name)) } else { none })
}

// The equipment that has ever supplied this home, with its idle time cut down to `period`.
fn Tower.sources(self, home_id: Str, period: Span) -> List<Source> {
  claim owed.are_sources(result, @saved, home_id, period)

  @pieces.filter_map(piece => piece.source_for(home_id, period))
}

pub fn Tower.sources_now(self, home_id: Str) -> List<Source> {
  claim owed.are_sources_at(result, @saved, home_id, @calendar.now)

  @sources(home_id, Span { start: @calendar.now, end: @calendar.now + 1 })
}

// This clock is only right within `period`.
fn Tower.clock(self, home_id: Str, period: Span) -> HomeClock {
  claim owed.are_sources(result.sources, @saved, home_id, period) and result.rates == @saved.rates

  HomeClock { sources: @sources(home_id, period), rates: @rates }
}

pub fn Tower.reading(self, home_id: Str, period: Span) -> Reading {
  claim owed.is_reading(result, @saved, home_id, period)

  clock = @clock(home_id, period)
  proof owed.totals_agree(clock, @saved, home_id, period)
  clock.read(period)
}

pub fn Tower.outages(self, home_id: Str, period: Span) -> List<Outage> {
  claim owed.are_outages(result, @saved, home_id, period)

  clock = @clock(home_id, period)
  proof owed.conditions_agree(clock, @saved, home_id, period)
  clock.outages(period)
}

pub fn Tower.first_loss(self, home_id: Str, period: Span) -> Minute? {
  claim if result is some(first) { period.has(first) and owed.is_lost(@saved, home_id, first) }
  claim every minute in period.start..(result else period.end) {
    not owed.is_lost(@saved, home_id, minute)
  }

  clock = @clock(home_id, period)
  proof owed.conditions_agree(clock, @saved, home_id, period)
  clock.first_loss(period)
}

pub fn Tower.first_loss_anywhere(self, period: Span) -> Minute? {
  claim if result is some(first) { period.has(first) and owed.is_any_lost(@saved, first) }
  claim every minute in period.start..(result else period.end) {
    not owed.is_any_lost(@saved, minute)
  }

  @homes.filter_map(home => @first_loss(home.id, period)).min()
}

// The first lost minute of a closed month that a tenancy would give up if it became `kept`, which
// is none if it's removed.
pub fn Tower.first_final_loss_taken(self, was: Tenancy, kept: Tenancy?) -> Minute? {
  claim if result is some(first) {
    owed.is_final_loss_taken(@saved, @calendar, was, kept, first)
  }

  claim every minute in 0..(result else forever) {
    not owed.is_final_loss_taken(@saved, @calendar, was, kept, minute)
  }

  home_id = was.apartment_id
  final = @calendar.days(was.first_day, was.last_day).within(Span { start: 0, end: @closed_until })
  if kept is some(tenancy) and tenancy.apartment_id == home_id {
    days = @calendar.days(tenancy.first_day, tenancy.last_day)
    @first_loss(home_id, final.within(Span { start: 0, end: days.start }))
      else @first_loss(home_id, final.within(Span { start: days.end, end: forever }))
  } else {
    @first_loss(home_id, final)
  }
}

pub fn Tower.status_now(self, home_id: Str, service: Service) -> Status {
  claim result == owed.status(@saved, home_id, service, @calendar.now)

  supply.status(@sources_now(home_id), service, @calendar.now)
}

pub fn Tower.has_lost_service(self, home_id: Str) -> Bool {
  claim result == any minute in 0..@calendar.past().end { owed.is_lost(@saved, home_id, minute) }

  @first_loss(home_id, @calendar.past()) is not none
}

// Whether a month's credits can still change.
pub type Standing = running | ended | closed

pub fn Tower.standing(self, month: YearMonth) -> Standing {
  claim (result is :closed) == (@calendar.month(month).end <= @saved.closed_until())
  claim (result is :running)
    == (@calendar.month(month).end > max(@saved.closed_until(), @calendar.now))

  end = @calendar.month(month).end
  if end <= @closed_until { :closed } else if end <= @calendar.now { :ended } else { :running }
}

// The homes that it supplies now.
pub fn Tower.homes_on(self, piece: Piece) -> List<Home> {
  claim result.is_empty() == every home in @homes { not piece.supplies(home.id, @calendar.now) }

  if piece.equipment.service is none { return [] }
  @homes.filter(home => piece.supplies(home.id, @calendar.now))
}

// The ids of the pieces that supply a home now, and of all that those need. The rest are retired.
pub fn Tower.in_use(self) -> Set<Text> {
  claim every piece in @pieces {
    result.has(piece.id) == owed.is_in_use(@saved, piece.id, @calendar.now)
  }

  suppliers = @ids_with_homes()
  var found = Set<Text>()
  for done, piece in @pieces {
    invariant every id: Text {
      if found.has(id) { owed.is_in_use(@saved, id, @calendar.now) }
    }

    invariant every earlier in @pieces[..done] {
      if owed.is_in_use(@saved, earlier.id, @calendar.now) { found.has(earlier.id) }
    }

    if @is_in_use(piece.id, suppliers) { found.add(piece.id) }
  }

  found
}

fn Tower.ids_with_homes(self) -> Set<Text> {
  claim every id: Text {
    result.has(id) == owed.supplies_any_home(@saved, id, @calendar.now)
  }

  prove every piece in @pieces {
    owed.supplies_any_home(@saved, piece.id, @calendar.now)
      == any home in @homes { piece.supplies(home.id, @calendar.now) }
  }

  Set.of(@pieces.filter_map(it => if @homes_on(it).is_empty() { none } else { some(copy it.id) }))
}

fn Tower.is_in_use(self, id: Text, suppliers: Set<Text>) -> Bool {
  proved require every each: Text {
    suppliers.has(each) == owed.supplies_any_home(@saved, each, @calendar.now)
  }

  claim result == owed.is_in_use(@saved, id, @calendar.now)

  suppliers.has(id) or @network.dependents(Set.of([id]), @calendar.now).any(it => suppliers.has(it))
}

// The time before it first supplied any home or was in any need, which may be all time.
pub fn Tower.before_listing(self, piece: Piece) -> Span {
  proved require piece.is_as_saved(@saved)
  claim every minute in 0..forever {
    result.has(minute) == owed.is_before_listing(@saved, piece.id, minute)
  }

  (supplied, first_needed) = (piece.equipment.homes, @network.first_needed(piece.id))
  var end: Minute = 0
  while end < first_needed {
    if piece.equipment.service is not none and @homes.any(home => supplied.lists(home.id, end)) {
      break
    }

    end = supplied.next_change(end, first_needed)
  }

  Span { start: 0, end }
}

// The names of the equipment that was down in `period` before it was first listed.
pub fn Tower.listed_late(self, period: Span) -> List<Text> {
  claim every name: Text {
    result.has(name) == any id: Text {
      @saved.equipment.row(id)?.name == name and owed.is_down_before_listing(@saved, id, period)
    }
  }

  @pieces.filter_map(it => {
    if not @is_down_before_listing(it, period) { return none }
    some(Text(it.equipment.name))
  })
}

fn Tower.is_down_before_listing(self, piece: Piece, period: Span) -> Bool {
  proved require piece.is_as_saved(@saved)
  claim result == owed.is_down_before_listing(@saved, piece.id, period)

  down = piece.log.spans_in(period.within(@before_listing(piece)))
  proof if down.first() is some(span) {
    prove span.has(span.start)
    prove period.has(span.start) and piece.log.is_down(span.start)
    prove owed.is_down(@saved, piece.id, span.start)
      and owed.is_before_listing(@saved, piece.id, span.start)
  }

  not down.is_empty()
}

// The names of the equipment that supplies this home now. A Piece is too large to copy for each
// home, since it has the history of all its homes.
pub fn Tower.suppliers(self, home_id: Str, service: Service) -> List<Text> {
  @pieces.filter_map(it => {
    if it.equipment.service != service or not it.supplies(home_id, @calendar.now) { return none }
    some(Text(it.equipment.name))
  })
}

// Says which floors these are on, as in "Floors 1–6, 9". They have to be in order.
pub fn floors_of(homes: [Home]) -> Text {
  var runs = List<(Int, Int)>()
  for home in homes {
    if runs.last() is some((_, top)) and home.floor <= top + 1 {
      runs[runs.size - 1].1 = home.floor
    } else {
      runs.push((home.floor, home.floor))
    }
  }

  if runs.is_empty() { return "" }
  texts = runs.map(((bottom, top)) => if bottom == top { "{top}" } else { "{bottom}–{top}" })
  noun = if homes[0].floor == homes[homes.size - 1].floor { "Floor" } else { "Floors" }
  "{noun} {texts.join(", ")}"
}

test "floors are described in runs" {
  homes = [1, 1, 2, 3, 5, 7, 8].map(floor => Home { id: "", label: "", floor })
  expect floors_of(homes) == "Floors 1–3, 5, 7–8"
  expect floors_of(homes[..2]) == "Floor 1" and floors_of([]) == ""
}
