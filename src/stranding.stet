// A home with nothing listed for a service can't lose it, and a need with no pieces doesn't apply.
// So taking away a piece that's down or stopped, with nothing in its place, would stop a clock with
// the taps still dry. These refuse that, for any minute since the piece last ran.
import calls
import ./owed
import ./pieces { Piece }
import ./span { Minute, forever }
import ./state { Need, State }
import ./supply { Service }
import ./ticks { Ticks }
import ./tower { Home, Tower }

// Whether changing the piece's homes to `kept` leaves this home with nothing, in a minute since the
// piece last ran.
pub spec fn is_stranded(
  db: State,
  id: Text,
  kept: Ticks,
  home_id: Text,
  service: Service,
  minute: Int,
) -> Bool {
  owed.has_not_run_since(db, id, minute) and is_dropped(db, id, kept, home_id, service, minute)
}

spec fn is_dropped(
  db: State,
  id: Text,
  kept: Ticks,
  home_id: Text,
  service: Service,
  minute: Int,
) -> Bool {
  db.apartments.row(home_id) is not none
    and owed.supplies(db, id, home_id, service, minute)
    and not ticks.has(kept, home_id, minute)
    and every other: Text {
      other == id or not owed.supplies(db, other, home_id, service, minute)
    }
}

// Whether `kept` has a piece in each minute in which `was` had one that hasn't run since.
pub spec fn keeps_need(db: State, was: Need, kept: Need) -> Bool {
  every id: Text {
    every minute in 0..forever {
      if db.equipment.row(id) is not none and owed.has_not_run_since(db, id, minute) {
        not is_emptied(id, was, kept, minute)
      }
    }
  }
}

spec fn is_emptied(id: Text, was: Need, kept: Need, minute: Int) -> Bool {
  ticks.has(was, id, minute) and every each: Text { not ticks.has(kept, each, minute) }
}

proof fn idle_since_agrees(db: State, piece: Piece, since: Minute) {
  require piece.is_as_saved(db) and (since == 0 or not piece.is_idle(since - 1))
  require every minute in since..forever { piece.is_idle(minute) }
  claim every minute in 0..forever {
    owed.has_not_run_since(db, piece.id, minute) == (since <= minute)
  }
}

// `kept` is what the piece's homes would become.
pub fn check_homes(whole: Tower, id: Text, kept: Ticks) {
  claim fails == any home_id: Text {
    any service: Service {
      any minute in 0..forever { is_stranded(whole.saved, id, kept, home_id, service, minute) }
    }
  }

  piece = whole.piece(id) else return
  service = piece.equipment.service else return
  (home, end) = last_gap_in_homes(whole, piece, service, kept) else return
  fail refusal(
    whole,
    "It's {state_of(piece)}, and {home.label} has nothing else for its {service.name}",
    end,
  )
}

// The last home to be left with nothing, and the minute that this ends.
fn last_gap_in_homes(whole: Tower, piece: Piece, service: Service, kept: Ticks) -> (Home, Minute)? {
  spec db = whole.saved
  proved require piece.is_as_saved(db) and piece.equipment.service == service
  claim (result is not none) == any home_id: Text {
    any minute in 0..forever { is_stranded(db, piece.id, kept, home_id, service, minute) }
  }

  since = piece.idle_since()
  proof idle_since_agrees(db, piece, since)
  var gap: (Home, Minute)? = none, start = since
  while start < forever {
    invariant since <= start
    invariant (gap is not none) == any home_id: Text {
      any minute in since..start { is_dropped(db, piece.id, kept, home_id, service, minute) }
    }

    (dropped, end) = dropped_from(whole, piece, service, kept, start)
    if whole.homes.first_where(home => dropped.has(home.id)) is some(home) {
      prove is_dropped(db, piece.id, kept, home.id, service, start)
      gap = (home, end)
    }

    start = end
  }

  gap
}

// The ids of the homes that would be left with nothing at `start`, and how long that stays so.
fn dropped_from(
  whole: Tower,
  piece: Piece,
  service: Service,
  kept: Ticks,
  start: Minute,
) -> (Set<Text>, Minute) {
  spec db = whole.saved
  require start < forever
  proved require piece.is_as_saved(db) and piece.equipment.service == service
  claim start < result.1
  claim every home_id: Text {
    every minute in start..result.1 {
      is_dropped(db, piece.id, kept, home_id, service, minute)
        == (db.apartments.row(home_id) is not none and result.0.has(home_id))
    }
  }

  was = piece.equipment.homes
  var end = kept.next_change(start, was.next_change(start, forever))
  var dropped = was.at(start).difference(kept.at(start))
  for done, other in whole.pieces {
    invariant start < end
    invariant every home_id: Text {
      every minute in start..end {
        dropped.has(home_id)
          == (ticks.has(was, home_id, minute)
            and not ticks.has(kept, home_id, minute)
            and every it in whole.pieces[..done] {
              it.id == piece.id or not owed.supplies(db, it.id, home_id, service, minute)
            })
      }
    }

    if dropped.is_empty() or other.id == piece.id or other.equipment.service != service { continue }

    dropped.remove_all(other.equipment.homes.at(start))
    end = other.equipment.homes.next_change(start, end)
  }

  (dropped, end)
}

// `kept` is what the need `was` would become.
pub fn check_need(whole: Tower, was: Need, kept: Need) {
  claim succeeds == keeps_need(whole.saved, was, kept)

  for piece in whole.pieces {
    end = last_gap_in_need(whole, piece, was, kept) else continue
    fail refusal(
      whole,
      "{piece.equipment.name} is {state_of(piece)}, and this need has nothing else",
      end,
    )
  }
}

// The end of the last time in which the need had this piece, and would be left with none.
fn last_gap_in_need(whole: Tower, piece: Piece, was: Need, kept: Need) -> Minute? {
  proved require piece.is_as_saved(whole.saved)
  claim (result is not none) == any minute in 0..forever {
    owed.has_not_run_since(whole.saved, piece.id, minute)
      and is_emptied(piece.id, was, kept, minute)
  }

  since = piece.idle_since()
  proof idle_since_agrees(whole.saved, piece, since)
  var gap: Minute? = none, start = since
  while start < forever {
    invariant since <= start
    invariant (gap is not none)
      == any minute in since..start { is_emptied(piece.id, was, kept, minute) }

    end = kept.next_change(start, was.next_change(start, forever))
    if was.at(start).has(piece.id) and kept.at(start).is_empty() { gap = end }
    start = end
  }

  gap
}

fn state_of(piece: Piece) -> Str {
  if piece.log.open_position() is none { "stopped" } else { "down" }
}

fn refusal(whole: Tower, gap: Str, end: Minute) -> calls.CallError {
  until: Text = if end < forever { " until {whole.calendar.describe(end)}" } else { "" }
  calls.invalid("{gap}{until}. List what replaces it first.")
}
