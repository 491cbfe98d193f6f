// The rules about saved data. They run after every change, whichever mutation made it, and nothing
// is saved if one is broken. Those with a `proved require` are proved for every mutation too.
// If a change breaks several, its caller is told of the first.
part of state

pub State is saved_state.Stored {
  keeps_members = true
  keeps_jobs = true
  staff_role = Role.manager.rank

  fn rules(before: State, after: State, edit tx: saved_state.Tx) {
    // A new table won't compile until it's listed here.
    State {
      building,
      rates,
      closings,
      names,
      apartments,
      equipment,
      needs,
      logs,
      history,
      tenancies,
    } = after

    // Who may change what. These are written out here, since the other `proved require` lines only
    // reach the mutations through a function that has one of its own.
    is_manager = tx.role >= Role.manager.rank

    only_own_name = names.all_changes(before.names, (id, _, _) => id == tx.user_id)
    tx.guard_rule("only a manager can set someone else's name", is_manager or only_own_name)

    is_same_tower = building == before.building
      and closings == before.closings
      and rates == before.rates
      and apartments.all_changes(before.apartments, (_, _, _) => false)
      and equipment.all_changes(before.equipment, (_, _, _) => false)
      and needs.all_changes(before.needs, (_, _, _) => false)
    kept_tower = tx.keeps_rule("only a manager can change the tower", is_manager or is_same_tower)
    proved require kept_tower

    is_same_tenants = tenancies.all_changes(before.tenancies, (_, _, _) => false)
    kept_tenants =
      tx.keeps_rule("only a manager can move someone in or out", is_manager or is_same_tenants)
    proved require kept_tenants

    is_same_log = logs.all_changes(before.logs, (_, _, _) => false)
      and history.all_changes(before.history, (_, _, _) => false)
    is_crew = tx.role >= Role.superintendent.rank
    kept_crew = tx.keeps_rule("only the crew can log a failure", is_crew or is_same_log)
    proved require kept_crew

    guard_the_names(before, after, edit tx)
    guard_the_log(before, after, edit tx)  // in log_rules.stet
    guard_the_needs(before, after, edit tx)
    guard_the_rates(before, after, edit tx)
    guard_the_equipment(before, after, edit tx)
    guard_the_tenancies(before, after, edit tx)
    guard_the_apartments(before, after, edit tx)
    guard_the_closed_months(before, after, edit tx)  // in closing_rules.stet
    guard_the_size(before, after, edit tx)           // in size_rules.stet
  }
}

fn guard_the_names(before: State, after: State, edit tx: saved_state.Tx) {
  State { apartments, equipment, .. } = after
  is_label_free = apartments.all_new_values(
    before.apartments,
    it => it.label,
    label => { apartments.count_by(it => it.label, name_key(label)) == 1 },
  )

  is_name_free = equipment.all_new_values(
    before.equipment,
    it => it.name,
    name => { equipment.count_by(it => it.name, name_key(name)) == 1 },
  )

  tx.guard_rule("nothing is given a name that's taken", is_label_free and is_name_free)
}

fn guard_the_needs(before: State, after: State, edit tx: saved_state.Tx) {
  State { equipment, needs, .. } = after
  is_added_to = needs.all_changes(before.needs, (_, old_row, new_row) => {
    was = old_row else return true
    new_row is some(row) and row.size >= was.size and every i, need in was { row[i].extends(need) }
  })

  kept_needs = tx.keeps_rule("a need keeps its place and its past", is_added_to)
  proved require kept_needs

  is_listed = needs.all_changes(before.needs, (id, _, new_row) => {
    row = new_row else return true
    equipment.has(id) and row.all(need => need.ids().all(piece => equipment.has(piece)))
  })

  tx.guard_rule("a need is only of listed equipment", is_listed)

  // A new loop has to go through a piece whose needs have changed.
  has_no_loop = needs.all_changes(before.needs, (id, _, _) => Network(after).first_loop(id) is none)
  tx.guard_rule("no piece ever needs itself", has_no_loop)
}

fn guard_the_rates(before: State, after: State, edit tx: saved_state.Tx) {
  is_rate_added = after.rates.extends(before.rates)
  kept_rates = tx.keeps_rule("the hourly credit's history is only added to", is_rate_added)
  proved require kept_rates
}

fn guard_the_equipment(before: State, after: State, edit tx: saved_state.Tx) {
  State { equipment, .. } = after
  is_piece_kept = equipment.all_changes(before.equipment, (_, old_piece, new_piece) => {
    was = old_piece else return true
    new_piece is some(piece) and piece.service == was.service and piece.homes.extends(was.homes)
  })

  kept_pieces = tx.keeps_rule("equipment keeps its service and its past homes", is_piece_kept)
  proved require kept_pieces

  has_no_homes = equipment.all_changes(before.equipment, (_, _, new_piece) => {
    piece = new_piece else return true
    piece.service is not none or piece.homes.ids().is_empty()
  })

  tx.guard_rule("support equipment never has homes", has_no_homes)
}

fn guard_the_tenancies(before: State, after: State, edit tx: saved_state.Tx) {
  State { apartments, tenancies, .. } = after
  is_own_row = tenancies.all_changes(before.tenancies, ((tenant_id, _), _, new_row) => {
    stored = new_row else return true
    stored.read(private_rows.read_as(tenant_id)) is some(tenancy)
      and apartments.has(tenancy.apartment_id)
  })

  kept_own_rows = tx.keeps_rule("a tenancy is its tenant's, in a listed apartment", is_own_row)
  proved require kept_own_rows
}

// The mutations leave these refusals to the rules, so that none of them can forget one.
fn guard_the_apartments(before: State, after: State, edit tx: saved_state.Tx) {
  State { apartments, tenancies, .. } = after
  has_no_tenants = apartments.all_changes(before.apartments, (id, _, _) => {
    apartments.has(id) or not tenancies.all().values().any(stored => {
      stored.read(private_rows.read_as(stored.owner))?.apartment_id == id
    })
  })

  tx.guard_rule(
    "an apartment with tenants isn't removed",
    has_no_tenants,
    message: "Someone lives here or has lived here, so it can't be removed.",
  )

  has_no_credit = apartments.all_changes(before.apartments, (id, _, _) => {
    apartments.has(id) or not Tower(before, tx.now).has_lost_service(id)
  })

  tx.guard_rule(
    "an apartment that has lost service isn't removed",
    has_no_credit,
    message: "It has gone without service, so it stays on the books.",
  )
}
