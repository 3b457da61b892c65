// Each account has one role, which is saved as its rank (`user.role`). An export that takes `Staff`
// in place of `User` refuses anyone but a duty officer.

// Whoever joins is a newcomer until an officer lets them in.
pub type Role = newcomer | volunteer | officer

// The gap is for roles that are added later, since a saved rank can't change its meaning.
pub table Role.rank(self) -> Int {
  :newcomer  => 0
  :volunteer => 1
  :officer   => 5
}

pub fn with_rank(rank: Int) -> Role {
  if is_officer(rank) { :officer } else if is_crew(rank) { :volunteer } else { :newcomer }
}

// The crew is everyone who has been let in, including the officers.
pub fn is_crew(rank: Int) -> Bool { rank >= Role.volunteer.rank() }
pub fn is_officer(rank: Int) -> Bool { rank >= Role.officer.rank() }

claim every role: Role { with_rank(role.rank()) == role }
