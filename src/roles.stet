// Each account has one role, which is saved as its rank (`user.role`). Each role can do all that
// the ones below it can. An export that takes `Staff` in place of `User` is only for admins.

pub type Role = respondent | researcher | admin

// The gap is for roles that are added later, since a saved rank can't change its meaning.
pub table Role.rank(self) -> Int {
  :respondent => 0
  :researcher => 1
  :admin      => 5
}

pub fn with_rank(rank: Int) -> Role {
  Role.all.filter(role => role.rank() <= rank).max_by(role => role.rank()) else :respondent
}
