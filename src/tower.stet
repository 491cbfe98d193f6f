// The tower as it's saved, gathered up for the queries to work on.
part home_clocks

import time { YearMonth }
import extra/text_order
import ./calendar { Calendar }
import ./clock { CentsPerHour, HomeClock, Outage, Reading }
import ./network { Network }
import ./owed
import ./pieces { Piece }
import ./span { Minute, Span }
import ./state { State }
import ./supply { Service, Source, Status }
import ./timeline { Timeline }

pub data Home { key id: Text, label: Text, floor: Int }

// `homes` runs from the lowest floor up, and by label along each floor. `pieces` has the water's
// equipment, then the heat's and then the support, by name.
pub type Tower {
  pub readonly calendar: Calendar,
  pub readonly homes: List<Home>,
  pub readonly pieces: List<Piece>,
  pub readonly network: Network,
  pub readonly closed_until: Minute,
  rates: Timeline<CentsPerHour>,
  pub readonly saved: ProofOnly<State>,  // What it was gathered from, for the claims.
}
  claim identical(@network.saved, @saved)
  claim @rates == @saved.rates and @closed_until == @saved.closed_until()
  claim every id: Text {
    (@saved.apartments.row(id) is not none) == any home in @homes { home.id == id }
  }
  claim every piece in @pieces { piece.is_as_saved(@saved) }
  claim every id: Text {
    if @saved.equipment.row(id) is not none {
      any piece in @pieces { piece.id == id }
    }
  }

pub fn Tower.new(db: State, now: Moment) -> Tower {
  claim identical(result.saved, db) and identical(result.calendar, db.calendar(now))
  claim every home in result.homes { db.apartments.row(home.id)?.label == home.label }
  claim result.homes.size == db.apartments.size()
  claim every id: Text {
    if db.apartments.row(id) is not none {
      any home in result.homes { home.id == id }
    }
  }

  var homes = db.apartments.all().map(row => {
    apartment = row.value()
    Home { id: row.key(), label: apartment.label, floor: apartment.floor }
  })

  links = Network(db)
  unmet = links.unmet_spans(db)
  var pieces = db.equipment.all().map(row => Piece {
    id: row.key(),
    equipment: row.value(),
    log: db.log_of(row.key()),
    unmet: unmet.get(row.key()) else [],
  })

  prove every id: Text {
    if db.equipment.row(id) is not none {
      any piece in pieces { piece.id == id }
    }
  }

  homes.sort_by(home => (home.floor, text_order.sort_key(home.label)))
  pieces.sort_by(it => {
    kind = it.equipment.service.map(service => Int(service)) else Service.all.size
    (kind, text_order.sort_key(it.equipment.name))
  })

  Tower {
    calendar: db.calendar(now),
    homes,
    pieces,
    network: links,
    closed_until: db.closed_until(),
    rates: db.rates,
    saved: proof_only(db),
  }
}

pub fn Tower.piece(self, id: Str) -> read Piece? { @pieces.first_where(it => it.id == id) }

// A Piece is too large to copy for each home, since it has the history of all its homes. So this
// copies only the names. It's inline so that a caller's proof can see which pieces it wants.
pub inline fn Tower.names(self, is_wanted: fn(Piece) -> Bool) -> List<Text> {
  @pieces.filter_map(it => if is_wanted(it) { some(Text(it.equipment.name)) } else { none })
}

// Whether a month's credits can still change.
pub type Standing = running | ended | closed

pub fn Tower.standing(self, month: YearMonth) -> Standing {
  claim (result is :closed) == (@calendar.month(month).end <= @saved.closed_until())
  claim (result is :running)
    == (@calendar.month(month).end > max(@saved.closed_until(), @calendar.now))

  end = @calendar.month(month).end
  if end <= @closed_until { :closed } else if end <= @calendar.now { :ended } else { :running }
}

// The homes that it supplies now.
pub fn Tower.homes_on(self, piece: Piece) -> List<Home> {
  claim result.is_empty() == every home in @homes { not piece.supplies(home.id, @calendar.now) }

  if piece.equipment.service is none { return [] }
  @homes.filter(home => piece.supplies(home.id, @calendar.now))
}

// The names of the equipment that supplies this home now.
pub fn Tower.suppliers(self, home_id: Str, service: Service) -> List<Text> {
  @names(it => it.equipment.service == service and it.supplies(home_id, @calendar.now))
}
