// Each account has one role, which is saved as its rank (`user.role`). An export that takes `Staff`
// in place of `User` is for the studio's staff, who are its producers and admins.
import calls

pub type Role = tester | producer | admin

// The gap is for roles that you add later, since a saved rank can't change its meaning.
pub table Role.rank(self) -> Int {
  :tester   => 0
  :producer => 1
  :admin    => 5
}

// The claims about who may do what go by these ranks, so they wouldn't notice a mistake in them.
// Whoever signs up gets rank 0.
claim Role.tester.rank() == 0 and 0 < Role.producer.rank() < Role.admin.rank()

pub fn with_rank(rank: Int) -> Role {
  Role.all.filter(role => role.rank() <= rank).max_by(role => role.rank()) else :tester
}

pub fn check_at_least(rank: Int, least: Role) {
  if rank < least.rank() { fail calls.forbidden("You aren't allowed to do that.") }
}
