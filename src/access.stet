// Who may see and do what. An export that's only for managers takes `Staff`. Every other query and
// mutation gets its rows from these functions, and doesn't test the user itself.
import calls
import server/backend { Tx, User }
import ./failure_log { FailureLog }
import ./roles { Role }
import ./state { State }
import ./tower { Tower }

// The crew are the superintendents and the managers.
pub fn check_is_crew(rank: Int) {
  claim succeeds == (rank >= Role.superintendent.rank)

  if rank < Role.superintendent.rank {
    fail calls.forbidden("That's only for superintendents and managers.")
  }
}

pub fn whole_tower(db: State, user: User, now: Moment) -> Tower {
  claim if succeeds { user.role >= Role.superintendent.rank }

  check_is_crew(user.role)
  Tower(db, now)
}

pub fn log_to_change(db: State, tx: Tx, equipment_id: Str) -> FailureLog {
  claim if succeeds { tx.role >= Role.superintendent.rank }

  check_is_crew(tx.role)
  if not db.equipment.has(equipment_id) { fail calls.not_found("There's no such equipment.") }
  db.log_of(equipment_id)
}
