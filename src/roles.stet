// Each account has one role, which is saved as its rank (`user.role`). An export that takes `Staff`
// in place of `User` refuses anyone whose rank is below a chief's.
import calls

pub type Role = editor | chief | admin

// Ranks are saved, so none can be renumbered. The gap leaves room for a role above a chief's.
pub table Role.rank(self) -> Int {
  :editor => 0
  :chief  => 1
  :admin  => 5
}

pub fn with_rank(rank: Int) -> Role {
  Role.all.filter(role => role.rank() <= rank).max_by(role => role.rank()) else :editor
}

// An admin counts as a chief too.
pub fn is_chief(rank: Int) -> Bool { rank >= Role.chief.rank() }

pub fn check_at_least(rank: Int, least: Role) {
  if rank < least.rank() { fail calls.forbidden("You aren't allowed to do that.") }
}
