// Each account has one role, which is saved as its rank (`user.role`). An export that takes `Staff`
// in place of `User` refuses anyone who isn't an officer.

pub type Role = researcher | officer

// The gap is for roles that are added later, since a saved rank can't change its meaning.
pub const officer_rank = 5

pub table Role.rank(self) -> Int {
  :researcher => 0
  :officer    => officer_rank
}

pub fn with_rank(rank: Int) -> Role {
  if rank >= officer_rank { :officer } else { :researcher }
}
