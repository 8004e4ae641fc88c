// Each account has one role, which is saved as its rank (`user.role`). An export that takes `Staff`
// in place of `User` refuses anyone whose rank is below a researcher's.
import calls

pub type Role = landowner | researcher | admin

// Accounts are saved with these numbers, so none can change its meaning. 2 to 4 are unused.
pub table Role.rank(self) -> Int {
  :landowner  => 0
  :researcher => 1
  :admin      => 5
}

// The access rules and their claims all go by these ranks, and whoever joins is given 0.
claim 0 == Role.landowner.rank() and 0 < Role.researcher.rank() < Role.admin.rank()

pub fn with_rank(rank: Int) -> Role {
  Role.all.filter(role => role.rank() <= rank).max_by(role => role.rank()) else :landowner
}

pub fn check_at_least(rank: Int, least: Role) {
  if rank < least.rank() { fail calls.forbidden("You aren't allowed to do that.") }
}
