// Finds the failures from before their equipment was listed. That time earns nothing, so the
// failure's page and the month's credits warn of it.
import ./owed
import ./pieces { Piece }
import ./span { Minute, Span, forever }
import ./tower { Tower }

// The time before it first supplied any home or was in any need, which may be all time.
pub fn before_listing(whole: Tower, piece: Piece) -> Span {
  proved require piece.is_as_saved(whole.saved)
  claim every minute in 0..forever {
    result.has(minute) == owed.is_before_listing(whole.saved, piece.id, minute)
  }

  (supplied, first_needed) = (piece.equipment.homes, whole.network.first_needed(piece.id))
  var end: Minute = 0
  while end < first_needed {
    if piece.equipment.service is not none
        and whole.homes.any(home => supplied.lists(home.id, end)) {
      break
    }

    end = supplied.next_change(end, first_needed)
  }

  Span { start: 0, end }
}

// The names of the equipment that was down in `period` before it was first listed.
pub fn listed_late(whole: Tower, period: Span) -> List<Text> {
  claim every name: Text {
    result.has(name) == any id: Text {
      whole.saved.equipment.row(id)?.name == name
        and owed.is_down_before_listing(whole.saved, id, period)
    }
  }

  whole.names(it => is_down_before_listing(whole, it, period))
}

fn is_down_before_listing(whole: Tower, piece: Piece, period: Span) -> Bool {
  proved require piece.is_as_saved(whole.saved)
  claim result == owed.is_down_before_listing(whole.saved, piece.id, period)

  down = piece.log.spans_in(period.within(before_listing(whole, piece)))
  proof if down.first() is some(span) {
    prove span.has(span.start)
    prove period.has(span.start) and piece.log.is_down(span.start)
    prove owed.is_down(whole.saved, piece.id, span.start)
      and owed.is_before_listing(whole.saved, piece.id, span.start)
  }

  not down.is_empty()
}
