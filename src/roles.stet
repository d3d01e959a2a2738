// Each account has one role, which is saved as its rank (`user.role`). Being a maintainer isn't a
// role, but a place in one module. An export that takes `Staff` is only for leads.
import server/members { Member }

pub type Role = contributor | lead

// The gap is for roles that are added later, since a saved rank can't change its meaning.
pub table Role.rank(self) -> Int {
  :contributor => 0
  :lead        => 5
}

pub fn with_rank(rank: Int) -> Role {
  if rank >= Role.lead.rank() { :lead } else { :contributor }
}

// This goes by the role alone, so the account may be disabled, or not yet accepted.
pub fn is_lead(account: Member?) -> Bool { account is some(it) and with_rank(it.role) is :lead }

pub fn is_invited_lead(account: Member?) -> Bool { account?.invited == true and is_lead(account) }
