// Each account has one role for good, which is saved as its rank (`user.role`). An export that
// takes `Staff` in place of `User` refuses anyone but a coordinator.

pub type Role = owner | coordinator

// The gap is for roles that are added later, since a saved rank can't change its meaning.
pub table Role.rank(self) -> Int {
  :owner       => 0
  :coordinator => 5
}

pub fn is_coordinator(rank: Int) -> Bool { rank >= Role.coordinator.rank() }
