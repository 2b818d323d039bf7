// Each account has one role, which is saved as its rank (`user.role`). A higher role may do all
// that a lower one may.

pub type Role = skipper | crew | harbor_master

// The gap is for roles that are added later, since a saved rank can't change its meaning.
pub table Role.rank(self) -> Int {
  :skipper       => 0
  :crew          => 1
  :harbor_master => 5
}

pub fn with_rank(rank: Int) -> Role {
  Role.all.filter(role => role.rank() <= rank).max_by(role => role.rank()) else :skipper
}
