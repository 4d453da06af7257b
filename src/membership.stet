// Where an account stands with the fund. This isn't saved, but follows from its rank and flags.
import server/members
import ./roles { Role }

// Someone who is disabled is still in the fund, since they may still owe. Someone who is only
// invited isn't, since an invitation can be withdrawn, and their balance would then be nobody's.
pub table Membership | is_in_fund: Bool {
  waiting            | false
  turned_away        | false
  invited            | false
  active             | true
  disabled           | true
}

pub fn Membership.new(account: members.Member) -> Membership {
  by_flags(account.role >= Role.member.rank(), account.invited, account.disabled)
}

table by_flags(has_role: Bool, is_invited: Bool, is_disabled: Bool) -> Membership {
  false | _     | false => :waiting
  false | _     | true  => :turned_away
  true  | true  | _     => :invited
  true  | false | false => :active
  true  | false | true  => :disabled
}
