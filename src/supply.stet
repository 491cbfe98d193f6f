// Whether one home has its water and its heat in a given minute.
import ./span { Minute, Span }
import ./timeline { Timeline }

pub table Service | title: Str {
  water           | "Water"
  heat            | "Heat"
}

// A piece of equipment, as it bears on one home.
pub data Source {
  equipment_id: Text,
  service: Service,
  connected: Timeline<Bool>,
  failures: List<Span>,
}

pub fn Source.supplies(self, service: Service, minute: Int) -> Bool {
  @service == service and @connected.at(minute) == true
}

pub fn Source.is_down(self, minute: Int) -> Bool { @failures.any(span => span.has(minute)) }

// The brief's rule: a home is without a service while all the equipment that supplies it is down.
// A home that has nothing listed for a service doesn't get it from the tower, and so can't lose it.
pub spec fn is_without(sources: [Source], service: Service, minute: Int) -> Bool {
  (any source in sources { source.supplies(service, minute) }) and every source in sources {
    if source.supplies(service, minute) {
      any failure in source.failures { failure.start <= minute < failure.end }
    }
  }
}

pub type Status =
  | unsupplied  // No equipment is listed.
  | on          // All of its equipment is running.
  | reduced     // Some is down, and the rest is carrying it.
  | out

pub fn status(sources: [Source], service: Service, minute: Int) -> Status {
  claim (result is :out) == is_without(sources, service, minute)

  has_running = sources.any(it => it.supplies(service, minute) and not it.is_down(minute))
  has_failed = sources.any(it => it.supplies(service, minute) and it.is_down(minute))
  status_of(has_running, has_failed)
}

table status_of(has_running: Bool, has_failed: Bool) -> Status {
  false | false => :unsupplied
  true  | false => :on
  true  | true  => :reduced
  false | true  => :out
}

// The first minute after `now` at which it's connected, disconnected, fails or is repaired, or else
// `limit`.
pub fn Source.next_change(self, now: Minute, limit: Minute) -> Minute {
  require now < limit
  claim now < result <= limit
  claim every minute in now..result {
    @connected.at(minute) == @connected.at(now) and @is_down(minute) == @is_down(now)
  }

  var next = @connected.next_change(now, limit)
  for failure in @failures {
    if now < failure.start < next { next = failure.start }
    if now < failure.end < next { next = failure.end }
  }

  next
}
