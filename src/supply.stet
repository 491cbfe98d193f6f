// Whether one home has its water and its heat in a given minute.
import json { Json }
import ./span { Minute, Span }
import ./spans
import ./timeline { Timeline }

pub table Service | title: Str {
  water           | "Water"
  heat            | "Heat"
}

// A piece of equipment, as it bears on one home. It's idle while it's down or stopped.
pub data Source {
  equipment_id: Text,
  service: Service,
  connected: Timeline<Bool>,
  idle: List<Span>,
}

pub fn Source.supplies(self, service: Service, minute: Int) -> Bool {
  @service == service and @connected.at(minute) == true
}

pub fn Source.is_idle(self, minute: Int) -> Bool { spans.has(@idle, minute) }

// A home is without a service while none of the equipment that supplies it runs.
// A home that has nothing listed for a service doesn't get it from the tower, and so can't lose it.
pub spec fn is_without(sources: [Source], service: Service, minute: Int) -> Bool {
  (any source in sources { source.supplies(service, minute) }) and every source in sources {
    if source.supplies(service, minute) {
      any idle in source.idle { idle.start <= minute < idle.end }
    }
  }
}

// What a home's own suppliers are doing, which is what its tenants are told.
pub type Status =
  | unsupplied  // No equipment is listed.
  | on          // All of its equipment is running.
  | reduced     // Some is down or stopped, and the rest is carrying it.
  | out

// What the crew are shown. It looks through the needs too, so a home can be at risk while all its
// own suppliers run.
pub type BoardStatus =
  | unsupplied
  | on
  | at_risk  // It has the service, but something that it rests on for that is down.
  | out

// The board's call has always sent this word.
pub BoardStatus is Json { at_risk as "reduced" }

pub fn status(sources: [Source], service: Service, minute: Int) -> Status {
  claim (result is :out) == is_without(sources, service, minute)

  has_running = sources.any(it => it.supplies(service, minute) and not it.is_idle(minute))
  has_idle = sources.any(it => it.supplies(service, minute) and it.is_idle(minute))
  status_of(has_running, has_idle)
}

table status_of(has_running: Bool, has_idle: Bool) -> Status {
  false | false => :unsupplied
  true  | false => :on
  true  | true  => :reduced
  false | true  => :out
}

// The first minute after `now` at which it's connected, disconnected, stops or starts, or else
// `limit`.
pub fn Source.next_change(self, now: Minute, limit: Minute) -> Minute {
  require now < limit
  claim now < result <= limit
  claim every minute in now..result {
    @connected.at(minute) == @connected.at(now) and @is_idle(minute) == @is_idle(now)
  }

  spans.next_change(@idle, now, @connected.next_change(now, limit))
}
