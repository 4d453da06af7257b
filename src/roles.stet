// Each account has one role, which is saved as its rank (`user.role`). An export that takes `Staff`
// in place of `User` refuses anyone whose rank is below a keeper's.
import calls

// Whoever joins without an invitation waits for a keeper to let them in.
pub type Role = waiting | member | keeper | admin

// The gap is for roles that are added later, since a saved rank can't change its meaning.
pub table Role.rank(self) -> Int {
  :waiting => 0
  :member  => 1
  :keeper  => 2
  :admin   => 5
}

// The rules and the code both go by these ranks, and whoever joins by themselves starts at 0.
claim 0 == Role.waiting.rank()
claim Role.waiting.rank() < Role.member.rank() < Role.keeper.rank() < Role.admin.rank()

pub fn with_rank(rank: Int) -> Role {
  Role.all.filter(role => role.rank() <= rank).max_by(role => role.rank()) else :member
}

pub fn check_at_least(rank: Int, least: Role) {
  if rank < least.rank() { fail calls.forbidden("You aren't allowed to do that.") }
}
