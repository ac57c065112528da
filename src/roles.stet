// Each account has one role, which is saved as its rank (`user.role`). An export that takes `Staff`
// in place of `User` refuses anyone whose rank is below a supervisor's.
import calls

pub type Role = sewer | supervisor | admin

// The gap is for roles that you add later, since a saved rank can't change its meaning.
pub table Role.rank(self) -> Int {
  :sewer      => 0
  :supervisor => 1
  :admin      => 5
}

pub fn with_rank(rank: Int) -> Role {
  Role.all.filter(role => role.rank() <= rank).max_by(role => role.rank()) else :sewer
}

// Whether someone of this rank has that role or a higher one.
pub fn is_at_least(rank: Int, least: Role) -> Bool { rank >= least.rank() }

pub fn check_at_least(rank: Int, least: Role) {
  if not is_at_least(rank, least) { fail calls.forbidden("You aren't allowed to do that.") }
}

// The lowest role that may invite someone to have this one.
pub table Role.lowest_inviter(self) -> Role {
  :sewer                => :supervisor
  :supervisor or :admin => :admin
}
