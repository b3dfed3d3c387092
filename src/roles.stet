// Each account has one role, which is saved as its rank (`user.role`). A higher rank doesn't
// include a lower one, so access.stet lists what each role may do.

pub type Role = intake | adviser | coordinator

// The gap is for roles that are added later, since a saved rank can't change its meaning.
pub table Role.rank(self) -> Int {
  :intake      => 0
  :adviser     => 1
  :coordinator => 5
}

pub table with_rank(rank: Int) -> Role {
  5    => :coordinator
  1    => :adviser
  else => :intake
}

claim every role: Role { with_rank(role.rank()) == role }
