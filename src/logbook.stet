// Every failure that has been logged, and what the crew did about each.
import calls
import fields
import zone { LocalTime }
import server/backend { Now, User }
import ./access
import ./account
import ./calendar { Calendar }
import ./failure_log { Failure }
import ./failures { FailureId, Times }
import ./late_listing
import ./owed
import ./pieces { Piece }
import ./reports { ShownReport }
import ./state { Action, State }
import ./supply { Service }

pub type Stage = down | repaired | withdrawn

pub data Entry {
  id: FailureId,
  name: Text,
  service: Service?,
  stage: Stage,
  times: Times,
  minutes: Int,
}

pub Entry is fields.Fields

export query list(user: User, db: State, now: Now) -> List<Entry> {
  whole = access.whole_tower(db, user, now)
  whole.pieces.flat_map(piece => {
    List.filled_by(piece.log.failures.size, position => entry_of(whole.calendar, piece, position))
  })
}

// `times` are those that the author gave, or left the failure with.
pub data Step {
  author: Text,
  at: LocalTime,
  action: Action,
  times: Times,
  note: Text,
  kept: List<ShownReport>,
  dropped: List<ShownReport>,
}

pub data Story { entry: Entry, steps: List<Step>, is_before_listing: Bool }

export query story(user: User, db: State, now: Now, equipment_id: Text, position: Int) -> Story {
  // It warns just if some of the failure is from before its equipment first supplied any home or
  // was in any need.
  claim if succeeds {
    db.logs.row(equipment_id)?.failures.get(position) is some(failure)
      and result.is_before_listing == any minute in failure.span().start..failure.span().end {
        owed.is_before_listing(db, equipment_id, minute)
      }
  }

  whole = access.whole_tower(db, user, now)
  piece = whole.piece(equipment_id) else fail calls.not_found("There's no such equipment.")
  if not (0 <= position < piece.log.failures.size) {
    fail calls.not_found("There's no such failure.")
  }

  steps = db.history.all().under((equipment_id, position)).values().map(event => Step {
    author: account.name_of(db, event.author_id),
    at: whole.calendar.local(calendar.minute_of(event.at)),
    action: event.action,
    times: failures.times_of(whole.calendar, event.failure),
    note: event.note,
    kept: reports.shown(db, whole.calendar, event.kept),
    dropped: reports.shown(db, whole.calendar, event.dropped),
  })

  unlisted = piece.log.failures[position].span().within(late_listing.before_listing(whole, piece))
  proof if unlisted.minutes() > 0 {
    prove owed.is_before_listing(db, equipment_id, unlisted.start)
  }

  Story {
    entry: entry_of(whole.calendar, piece, position),
    steps,
    is_before_listing: unlisted.minutes() > 0,
  }
}

fn entry_of(local: Calendar, piece: Piece, position: Int) -> Entry {
  failure = piece.log.failures[position]
  Entry {
    id: FailureId { equipment_id: piece.id, position },
    name: piece.equipment.name,
    service: piece.equipment.service,
    stage: stage_of(failure),
    times: failures.times_of(local, failure),
    minutes: failure.span().within(local.past()).minutes(),
  }
}

fn stage_of(failure: Failure) -> Stage {
  if failure.is_withdrawn { :withdrawn } else if failure.is_open() { :down } else { :repaired }
}
