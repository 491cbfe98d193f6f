// One piece of equipment, as tower.stet gathers it: its saved row, its failures, and when it's
// idle.
import ./failure_log { FailureLog }
import ./owed
import ./span { Minute, Span, all_time, forever }
import ./spans
import ./state { Equipment, State }
import ./supply { Source }

// `unmet` is the time in which it has a need that isn't met.
pub data Piece { id: Text, equipment: Equipment, log: FailureLog, unmet: List<Span> }

pub spec fn Piece.is_as_saved(self, db: State) -> Bool {
  identical(db.equipment.row(@id), some(@equipment))
    and identical(@log, db.logs.row(@id) else FailureLog {})
    and every minute in 0..forever {
      spans.has(@unmet, minute) == owed.has_unmet_need(db, @id, minute, none)
    }
}

pub fn Piece.source_for(self, home_id: Str, period: Span) -> Source? {
  claim if result is none {
    every minute: Int { not @supplies(home_id, minute) }
  }

  claim if result is some(source) {
    source.equipment_id == @id and source.service == @equipment.service and every minute: Int {
      (source.connected.at(minute) == true) == @supplies(home_id, minute)
        and source.is_idle(minute) == (period.has(minute) and @is_idle(minute))
    }
  }

  connected = try @equipment.homes.history_of(home_id)
  Source { equipment_id: @id, service: try @equipment.service, connected, idle: @idle_in(period) }
}

// Whether it's down or stopped.
pub fn Piece.is_idle(self, minute: Int) -> Bool {
  @log.is_down(minute) or spans.has(@unmet, minute)
}

// The minute after it last ran, or `forever` if it's running.
pub fn Piece.idle_since(self) -> Minute {
  claim every minute in result..forever { @is_idle(minute) }
  claim result == 0 or not @is_idle(result - 1)

  spans.start_of_run(@idle_in(all_time), forever)
}

pub fn Piece.is_stopped(self, minute: Minute) -> Bool {
  @is_idle(minute) and not @log.is_down(minute)
}

fn Piece.idle_in(self, period: Span) -> List<Span> {
  claim every minute: Int {
    spans.has(result, minute) == (period.has(minute) and @is_idle(minute))
  }

  var idle = @log.spans_in(period)
  idle.append(spans.within(@unmet, period))
  idle
}

pub fn Piece.supplies(self, home_id: Str, minute: Int) -> Bool {
  @equipment.service is not none and @equipment.homes.lists(home_id, minute)
}
