// The rules about saved data. They run after every change, whichever mutation made it, and nothing
// is saved if one is broken. Those with a `proved require` are proved for every mutation too.
part of state

pub State is saved_state.Stored {
  keeps_members = true
  keeps_jobs = true
  staff_role = Role.manager.rank

  fn rules(before: State, after: State, edit tx: saved_state.Tx) {
    // A new table won't compile until it's listed here.
    State { building, rates, names, apartments, equipment } = after
    is_manager = tx.role >= Role.manager.rank

    only_own_name = names.all_changes(before.names, (id, _, _) => id == tx.user_id)
    tx.guard_rule("only a manager can set someone else's name", is_manager or only_own_name)

    is_same_tower = building == before.building
      and rates == before.rates
      and apartments.all_changes(before.apartments, (_, _, _) => false)
      and equipment.all_changes(before.equipment, (_, _, _) => false)
    kept_tower = tx.keeps_rule("only a manager can change the tower", is_manager or is_same_tower)
    proved require kept_tower
  }
}
