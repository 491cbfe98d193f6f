// Each account has one role, which is saved as its rank (`user.role`). Each role may do all that a
// lower one may. An export that takes `Staff` in place of `User` is only for managers.

// The gaps are for roles that are added later, since a saved rank can't change its meaning.
pub table Role   | rank: Int | title: Str {
  tenant         | 0         | "Tenant"
  superintendent | 2         | "Superintendent"
  manager        | 5         | "Manager"
}

pub fn with_rank(rank: Int) -> Role {
  Role.all.filter(role => role.rank <= rank).max_by(role => role.rank) else :tenant
}
