// A tenancy has to keep each day, in a closed month, on which its home lost service.
// closing_rules.stet and tenancies.stet both refuse a change by what this finds.
import ./owed
import ./span { Minute, Span, forever }
import ./state { Tenancy }
import ./tower { Tower }

// The first lost minute of a closed month that a tenancy would give up if it became `kept`, which
// is none if it's removed.
pub fn first_loss_taken(whole: Tower, was: Tenancy, kept: Tenancy?) -> Minute? {
  claim if result is some(first) {
    owed.is_final_loss_taken(whole.saved, whole.calendar, was, kept, first)
  }

  claim every minute in 0..(result else forever) {
    not owed.is_final_loss_taken(whole.saved, whole.calendar, was, kept, minute)
  }

  home_id = was.apartment_id
  final = whole.calendar.days(was.first_day, was.last_day)
    .within(Span { start: 0, end: whole.closed_until })
  if kept is some(tenancy) and tenancy.apartment_id == home_id {
    days = whole.calendar.days(tenancy.first_day, tenancy.last_day)
    whole.first_loss(home_id, final.within(Span { start: 0, end: days.start }))
      else whole.first_loss(home_id, final.within(Span { start: days.end, end: forever }))
  } else {
    whole.first_loss(home_id, final)
  }
}
