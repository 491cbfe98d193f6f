// The rules about saved data. They run after every change, whichever mutation made it, and nothing
// is saved if one is broken. Those with a `proved require` are proved for every mutation too.
part of state

pub State is saved_state.Stored {
  keeps_members = true
  keeps_jobs = true
  staff_role = Role.manager.rank

  fn rules(before: State, after: State, edit tx: saved_state.Tx) {
    // A new table won't compile until it's listed here.
    State {
      building,
      rates,
      closings,
      names,
      apartments,
      equipment,
      needs,
      logs,
      history,
      tenancies,
    } = after

    is_manager = tx.role >= Role.manager.rank

    only_own_name = names.all_changes(before.names, (id, _, _) => id == tx.user_id)
    tx.guard_rule("only a manager can set someone else's name", is_manager or only_own_name)

    is_same_tower = building == before.building
      and closings == before.closings
      and rates == before.rates
      and apartments.all_changes(before.apartments, (_, _, _) => false)
      and equipment.all_changes(before.equipment, (_, _, _) => false)
      and needs.all_changes(before.needs, (_, _, _) => false)
    kept_tower = tx.keeps_rule("only a manager can change the tower", is_manager or is_same_tower)
    proved require kept_tower

    is_same_tenants = tenancies.all_changes(before.tenancies, (_, _, _) => false)
    kept_tenants =
      tx.keeps_rule("only a manager can move someone in or out", is_manager or is_same_tenants)
    proved require kept_tenants

    is_same_log = logs.all_changes(before.logs, (_, _, _) => false)
      and history.all_changes(before.history, (_, _, _) => false)
    is_crew = tx.role >= Role.superintendent.rank
    kept_crew = tx.keeps_rule("only the crew can log a failure", is_crew or is_same_log)
    proved require kept_crew

    is_signed = history.all_new_values(before.history, it => it.author_id, id => id == tx.user_id)
    is_fixed = history.all_old_rows(before.history, _ => false)
    kept_history = tx.keeps_rule("the history is signed, and never changed", is_signed and is_fixed)
    proved require kept_history

    is_label_free = apartments.all_new_values(
      before.apartments,
      it => it.label,
      label => { apartments.count_by(it => it.label, name_key(label)) == 1 },
    )

    is_name_free = equipment.all_new_values(
      before.equipment,
      it => it.name,
      name => { equipment.count_by(it => it.name, name_key(name)) == 1 },
    )

    tx.guard_rule("nothing is given a name that's taken", is_label_free and is_name_free)

    keep_the_log(before, after, edit tx)
    keep_the_needs(before, after, edit tx)
    keep_the_books(before, after, edit tx)
    guard_the_books(before, after, edit tx)
    guard_the_size(before, after, edit tx)
  }
}

fn keep_the_needs(before: State, after: State, edit tx: saved_state.Tx) {
  State { equipment, needs, .. } = after
  is_added_to = needs.all_changes(before.needs, (_, old_row, new_row) => {
    was = old_row else return true
    new_row is some(row) and row.size >= was.size and every i, need in was { row[i].extends(need) }
  })

  kept_needs = tx.keeps_rule("a need keeps its place and its past", is_added_to)
  proved require kept_needs

  is_listed = needs.all_changes(before.needs, (id, _, new_row) => {
    row = new_row else return true
    equipment.has(id) and row.all(need => need.ids().all(piece => equipment.has(piece)))
  })

  tx.guard_rule("a need is only of listed equipment", is_listed)

  // A new loop has to go through a piece whose needs have changed.
  has_no_loop = needs.all_changes(before.needs, (id, _, _) => Network(after).first_loop(id) is none)
  tx.guard_rule("no piece ever needs itself", has_no_loop)
}

fn keep_the_books(before: State, after: State, edit tx: saved_state.Tx) {
  State { rates, closings, apartments, equipment, tenancies, .. } = after
  is_rate_added = rates.extends(before.rates)
  kept_rates = tx.keeps_rule("the hourly credit's history is only added to", is_rate_added)
  proved require kept_rates

  is_piece_kept = equipment.all_changes(before.equipment, (_, old_piece, new_piece) => {
    was = old_piece else return true
    new_piece is some(piece) and piece.service == was.service and piece.homes.extends(was.homes)
  })

  kept_pieces = tx.keeps_rule("equipment keeps its service and its past homes", is_piece_kept)
  proved require kept_pieces

  has_no_homes = equipment.all_changes(before.equipment, (_, _, new_piece) => {
    piece = new_piece else return true
    piece.service is not none or piece.homes.ids().is_empty()
  })

  tx.guard_rule("support equipment never has homes", has_no_homes)

  is_in_order = closings == before.closings
    or is_next_closing(before, after, tx.now)
    or is_last_reopened(before, after)
  kept_closings = tx.keeps_rule("months close in order, and reopen latest first", is_in_order)
  proved require kept_closings

  is_own_row = tenancies.all_changes(before.tenancies, ((tenant_id, _), _, new_row) => {
    stored = new_row else return true
    stored.read(private_rows.read_as(tenant_id)) is some(tenancy)
      and apartments.has(tenancy.apartment_id)
  })

  kept_own_rows = tx.keeps_rule("a tenancy is its tenant's, in a listed apartment", is_own_row)
  proved require kept_own_rows

  // A refusal for this has to name a month, so it's left to the mutations. It's proved, and never
  // runs.
  if not tx.skips_proof {
    proved require closes_nothing_unseen(before, after, tx.now)
  }
}

// Any lost minute that becomes final is in the very month that's being closed.
spec fn closes_nothing_unseen(before: State, after: State, now: Moment) -> Bool {
  is_last_reopened(before, after) or every minute in before.closed_until()..after.closed_until() {
    if owed.is_any_lost(before, minute) {
      after.closings.last() is some(closing)
        and before.calendar(now).month(closing.month).has(minute)
    }
  }
}

fn is_last_reopened(before: State, after: State) -> Bool {
  before.closings.size > 0 and after.closings == before.closings[..before.closings.size - 1]
}

// Whether the only difference in the closings is a later month, which is over.
fn is_next_closing(before: State, after: State, now: Moment) -> Bool {
  added = after.closings.last() else return false
  local = before.calendar(now)
  after.closings[..after.closings.size - 1] == before.closings
    and added.until == local.month(added.month).end
    and before.closed_until() < added.until <= local.now
}

// The mutations leave these refusals to the rules, so that none of them can forget one.
fn guard_the_books(before: State, after: State, edit tx: saved_state.Tx) {
  State { apartments, tenancies, .. } = after
  has_no_tenants = apartments.all_changes(before.apartments, (id, _, _) => {
    apartments.has(id) or not tenancies.all().values().any(stored => {
      stored.read(private_rows.read_as(stored.owner))?.apartment_id == id
    })
  })

  tx.guard_rule(
    "an apartment with tenants isn't removed",
    has_no_tenants,
    message: "Someone lives here or has lived here, so it can't be removed.",
  )

  has_no_credit = apartments.all_changes(before.apartments, (id, _, _) => {
    apartments.has(id) or not Tower(before, tx.now).has_lost_service(id)
  })

  tx.guard_rule(
    "an apartment that has lost service isn't removed",
    has_no_credit,
    message: "It has gone without service, so it stays on the books.",
  )

  tx.guard_rule(
    "a closed month's credits don't change",
    keeps_closed_months(before, after),
    message: closed_month_refusal,
  )

  // The mutations refuse this one themselves too, so as to name the month.
  keeps_final_days = tenancies.all_changes(before.tenancies, ((tenant_id, _), old_row, new_row) => {
    reader = private_rows.read_as(tenant_id)
    was = old_row?.read(reader) else return true
    final_days.first_loss_taken(Tower(before, tx.now), was, copy new_row?.read(reader)) is none
  })

  tx.guard_rule("a tenant keeps the days that lost service in a closed month", keeps_final_days)
}

// The board goes through all the equipment, and so does each change once a month is closed. These
// keep that well inside a request's memory and time. test/full_towers.py tries each of them.
const max_pieces = 5_000
const max_home_ticks = 300_000
const max_need_ticks = 10_000

// A tower that an earlier release let past a limit is only refused what would take it further.
fn guard_the_size(before: State, after: State, edit tx: saved_state.Tx) {
  State { equipment, needs, .. } = after
  tx.guard_rule(
    "there's room for the equipment",
    equipment.size() <= max(max_pieces, before.equipment.size()),
    message: "The tower is full. It can list 5,000 pieces of equipment.",
  )

  tx.guard_rule(
    "there's room for the equipment's homes",
    equipment.total_change(before.equipment, it => it.homes.size()) <= 0
      or equipment.all().map(row => row.value().homes.size()).sum() <= max_home_ticks,
    message: "The tower is full. Its equipment's homes can be ticked or unticked 300,000 times in all.",
  )

  tx.guard_rule(
    "there's room for the equipment's needs",
    needs.total_change(before.needs, row => row.sum(need => need.size())) <= 0
      or needs.all().map(row => row.value().sum(need => need.size())).sum() <= max_need_ticks,
    message: "The tower is full. Its needs' pieces can be ticked or unticked 10,000 times in all.",
  )
}

// Compares everything that a credit is worked out from, for the time that's closed. It goes through
// every piece of equipment, since a proof can't tell that `all_changes` misses none.
pub fn keeps_closed_months(before: State, after: State) -> Bool {
  // What it compares is enough. If a credit comes to rest on more, this won't be proved.
  claim if result { owed.is_same_until(before, after, before.closed_until()) }

  closed = Span { start: 0, end: before.closed_until() }
  if closed.end == 0 { return true }

  ids = Set.of(piece_ids(before) + piece_ids(after))
  is_kept = after.building.time_zone == before.building.time_zone
    and after.building.currency == before.building.currency
    and after.rates.before(closed.end) == before.rates.before(closed.end)
    and ids.all(id => keeps_piece(before, after, id, closed))
  proof if is_kept { owed.follows_from_pieces(before, after, closed.end) }
  is_kept
}

fn piece_ids(db: State) -> List<Text> {
  db.equipment.all().keys() + db.needs.all().keys() + db.logs.all().keys()
}

fn keeps_piece(before: State, after: State, id: Text, closed: Span) -> Bool {
  claim if result {
    every minute in closed.start..closed.end { owed.is_same_piece(before, after, id, minute) }
  }

  keeps_supply(before.equipment.get(id), after.equipment.get(id), closed)
    and keeps_needs(before.needs.get(id) else [], after.needs.get(id) else [], closed)
    and keeps_failures(before.logs.get(id), after.logs.get(id), closed)
}

fn keeps_needs(a: [Need], b: [Need], closed: Span) -> Bool {
  claim if result {
    every minute in 0..closed.end { owed.are_same_needs(a, b, minute) }
  }

  every i in 0..max(a.size, b.size) { keeps_need(copy a.get(i), copy b.get(i), closed) }
}

fn keeps_need(a: Need?, b: Need?, closed: Span) -> Bool {
  claim if result {
    every minute in 0..closed.end {
      every piece: Text {
        (a is some(was) and ticks.has(was, piece, minute))
          == (b is some(need) and ticks.has(need, piece, minute))
      }
    }
  }

  (a else Need()).is_same_before(b else Need(), closed.end)
}

fn keeps_failures(a: FailureLog?, b: FailureLog?, closed: Span) -> Bool {
  claim if result {
    every minute in closed.start..closed.end {
      owed.is_down_in(a, minute) == owed.is_down_in(b, minute)
    }
  }

  // Their order makes no difference, and changes when a withdrawn failure's reports are kept.
  (a?.spans_in(closed) else []).sorted_by(it => it.start)
    == (b?.spans_in(closed) else []).sorted_by(it => it.start)
}

fn keeps_supply(a: Equipment?, b: Equipment?, closed: Span) -> Bool {
  claim if result {
    every minute in 0..closed.end {
      every home_id: Text {
        every service: Service {
          owed.is_supplied_by(a, home_id, service, minute)
            == owed.is_supplied_by(b, home_id, service, minute)
        }
      }
    }
  }

  (a is none or b is none or a?.service == b?.service)
    and (a?.homes else Ticks()).is_same_before(b?.homes else Ticks(), closed.end)
}
