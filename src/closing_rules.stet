// The rules about closing a month, and about what a closed month makes final. rules.stet runs them
// after every change.
part of state

fn guard_the_closed_months(before: State, after: State, edit tx: saved_state.Tx) {
  State { closings, tenancies, .. } = after
  is_in_order = closings == before.closings
    or is_next_closing(before, after, tx.now)
    or is_last_reopened(before, after)
  kept_closings = tx.keeps_rule("months close in order, and reopen latest first", is_in_order)
  proved require kept_closings

  // A refusal for this has to name a month, so it's left to the mutations. It's proved, and never
  // runs.
  if not tx.skips_proof {
    proved require closes_nothing_unseen(before, after, tx.now)
  }

  // The mutations leave this refusal to the rule, so that none of them can forget it.
  tx.guard_rule(
    "a closed month's credits don't change",
    keeps_closed_months(before, after),
    message: closed_month_refusal,
  )

  // The mutations refuse this one themselves too, so as to name the month.
  keeps_final_days = tenancies.all_changes(before.tenancies, ((tenant_id, _), old_row, new_row) => {
    reader = private_rows.read_as(tenant_id)
    was = old_row?.read(reader) else return true
    final_days.first_loss_taken(Tower(before, tx.now), was, copy new_row?.read(reader)) is none
  })

  tx.guard_rule("a tenant keeps the days that lost service in a closed month", keeps_final_days)
}

// ## Closing and reopening

// Any lost minute that becomes final is in the very month that's being closed.
spec fn closes_nothing_unseen(before: State, after: State, now: Moment) -> Bool {
  is_last_reopened(before, after) or every minute in before.closed_until()..after.closed_until() {
    if owed.is_any_lost(before, minute) {
      after.closings.last() is some(closing)
        and before.calendar(now).month(closing.month).has(minute)
    }
  }
}

fn is_last_reopened(before: State, after: State) -> Bool {
  before.closings.size > 0 and after.closings == before.closings[..before.closings.size - 1]
}

// Whether the only difference in the closings is a later month, which is over.
fn is_next_closing(before: State, after: State, now: Moment) -> Bool {
  added = after.closings.last() else return false
  local = before.calendar(now)
  after.closings[..after.closings.size - 1] == before.closings
    and added.until == local.month(added.month).end
    and before.closed_until() < added.until <= local.now
}

// ## What a closed month's credits rest on

// Compares everything that a credit is worked out from, for the time that's closed. It goes through
// every piece of equipment, since a proof can't tell that `all_changes` misses none.
pub fn keeps_closed_months(before: State, after: State) -> Bool {
  // What it compares is enough. If a credit comes to rest on more, this won't be proved.
  claim if result { owed.is_same_until(before, after, before.closed_until()) }

  closed = Span { start: 0, end: before.closed_until() }
  if closed.end == 0 { return true }

  ids = Set.of(piece_ids(before) + piece_ids(after))
  is_kept = after.building.time_zone == before.building.time_zone
    and after.building.currency == before.building.currency
    and after.rates.before(closed.end) == before.rates.before(closed.end)
    and ids.all(id => is_piece_unchanged(before, after, id, closed))
  proof if is_kept { owed.follows_from_pieces(before, after, closed.end) }
  is_kept
}

fn piece_ids(db: State) -> List<Text> {
  db.equipment.all().keys() + db.needs.all().keys() + db.logs.all().keys()
}

fn is_piece_unchanged(before: State, after: State, id: Text, closed: Span) -> Bool {
  claim if result {
    every minute in closed.start..closed.end { owed.is_same_piece(before, after, id, minute) }
  }

  is_supply_unchanged(before.equipment.get(id), after.equipment.get(id), closed)
    and are_needs_unchanged(before.needs.get(id) else [], after.needs.get(id) else [], closed)
    and are_failures_unchanged(before.logs.get(id), after.logs.get(id), closed)
}

fn are_needs_unchanged(a: [Need], b: [Need], closed: Span) -> Bool {
  claim if result {
    every minute in 0..closed.end { owed.are_same_needs(a, b, minute) }
  }

  every i in 0..max(a.size, b.size) { is_need_unchanged(copy a.get(i), copy b.get(i), closed) }
}

fn is_need_unchanged(a: Need?, b: Need?, closed: Span) -> Bool {
  claim if result {
    every minute in 0..closed.end {
      every piece: Text {
        (a is some(was) and ticks.has(was, piece, minute))
          == (b is some(need) and ticks.has(need, piece, minute))
      }
    }
  }

  (a else Need()).is_same_before(b else Need(), closed.end)
}

fn are_failures_unchanged(a: FailureLog?, b: FailureLog?, closed: Span) -> Bool {
  claim if result {
    every minute in closed.start..closed.end {
      owed.is_down_in(a, minute) == owed.is_down_in(b, minute)
    }
  }

  // Their order makes no difference, and changes when a withdrawn failure's reports are kept.
  (a?.spans_in(closed) else []).sorted_by(it => it.start)
    == (b?.spans_in(closed) else []).sorted_by(it => it.start)
}

fn is_supply_unchanged(a: Equipment?, b: Equipment?, closed: Span) -> Bool {
  claim if result {
    every minute in 0..closed.end {
      every home_id: Text {
        every service: Service {
          owed.is_supplied_by(a, home_id, service, minute)
            == owed.is_supplied_by(b, home_id, service, minute)
        }
      }
    }
  }

  (a is none or b is none or a?.service == b?.service)
    and (a?.homes else Ticks()).is_same_before(b?.homes else Ticks(), closed.end)
}
