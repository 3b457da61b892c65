// Each account has one role, which is saved as its rank (`user.role`). An export that takes `Staff`
// in place of `User` refuses anyone but a duty officer.
import server/saved_state { Tx }

// Whoever joins is a newcomer until an officer lets them in.
pub type Role = newcomer | volunteer | officer

// The gap is for roles that are added later, since a saved rank can't change its meaning.
pub table Role.rank(self) -> Int {
  :newcomer  => 0
  :volunteer => 1
  :officer   => 5
}

pub fn with_rank(rank: Int) -> Role {
  if is_officer(rank) { :officer } else if is_crew(rank) { :volunteer } else { :newcomer }
}

// The crew is everyone who has been let in, including the officers.
pub fn is_crew(rank: Int) -> Bool { rank >= Role.volunteer.rank() }
pub fn is_officer(rank: Int) -> Bool { rank >= Role.officer.rank() }

// This goes by the saved role, and counts those who are only invited, or are disabled. A caller's
// `user.role` is from when their request began, and they may have been let in since.
pub fn is_in_crew(tx: Tx, id: Str) -> Bool {
  tx.members.get(id) is some(member) and is_crew(member.role)
}

// An officer can act for these, even if they're only invited.
pub fn is_active_in_crew(tx: Tx, id: Str) -> Bool {
  tx.members.get(id) is some(member) and is_crew(member.role) and not member.disabled
}

claim every role: Role { with_rank(role.rank()) == role }
