// One home's statement, as a manager sees it.
import time { YearMonth }
import server/backend { Now, Staff }
import ./access
import ./state { State }
import ./statement { Statement }

pub data HomeAccount { label: Text, statement: Statement }

export query account(
  manager: Staff,
  db: State,
  now: Now,
  id: Text,
  month: YearMonth?,
) -> HomeAccount {
  pass = access.managers_pass(db, manager, now, id)
  HomeAccount { label: pass.label, statement: Statement(pass, month) }
}
