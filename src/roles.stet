// Each account has one role, which is saved as its rank (`user.role`). An export that takes `Staff`
// in place of `User` refuses anyone whose rank is below a mentor's. Every other test of a role is
// in access.stet, apart from those in the store's rules and the claims, which check it.

pub type Role = trainee | mentor | admin

// The gap leaves room for another role, since a saved rank can't change its meaning.
pub table Role.rank(self) -> Int {
  :trainee => 0
  :mentor  => 1
  :admin   => 5
}

pub fn with_rank(rank: Int) -> Role {
  Role.all.filter(role => role.rank() <= rank).max_by(role => role.rank()) else :trainee
}
