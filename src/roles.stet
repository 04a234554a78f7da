// Each account has one role, which is saved as its rank (`user.role`).
import calls

pub type Role = tester | producer | admin

// The gap is for any role that's added later, since a saved rank can't change its meaning.
pub table Role.rank(self) -> Int {
  :tester   => 0
  :producer => 1
  :admin    => 5
}

// The claims about who may do what go by these ranks, so they wouldn't notice a mistake in them.
// Whoever signs up gets rank 0.
claim Role.tester.rank() == 0 and 0 < Role.producer.rank() < Role.admin.rank()

// "The studio" is the producers and admins. Stet's word for them is staff, so an export that takes
// `Staff` in place of `User` is only for them. The claims and the rules for saved data don't call
// this, so that they'd notice a mistake in it.
pub fn is_in_studio(rank: Int) -> Bool { rank >= Role.producer.rank() }

pub fn with_rank(rank: Int) -> Role {
  Role.all.filter(role => role.rank() <= rank).max_by(role => role.rank()) else :tester
}

pub fn check_at_least(rank: Int, least: Role) {
  if rank < least.rank() { fail calls.forbidden("You aren't allowed to do that.") }
}
