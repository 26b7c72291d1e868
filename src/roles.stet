// Each account has one role, which is saved as its rank (`user.role`). An export that takes `Staff`
// in place of `User` refuses everyone but a secretary.
pub type Role = member | secretary

// The gap is for roles that are added later, since a saved rank can't change its meaning.
pub table Role.rank(self) -> Int {
  :member    => 0
  :secretary => 5
}

pub fn is_secretary(rank: Int) -> Bool { rank >= Role.secretary.rank() }

pub fn with_rank(rank: Int) -> Role {
  if is_secretary(rank) { :secretary } else { :member }
}
