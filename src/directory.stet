// How people are named to each other. They may share a name, but never an email address.
import server/members
import ./roles { Role }

// Those who have left are included, since they may still owe. Those who are only invited aren't,
// since an invitation can be withdrawn, and their balance would then be nobody's.
pub fn is_in_fund(person: members.Member) -> Bool {
  person.role >= Role.member.rank() and not person.invited
}

pub fn with_address(name: Str, address: Str) -> Text { "{name} ({address})" }

// No choice of names makes two addresses read the same. Sign-up refuses one that has a "(".
pub proof fn addresses_tell_people_apart(name: Str, address: Str, other_name: Str, other: Str) {
  require address != other and not address.has('(') and not other.has('(')
  claim with_address(name, address) != with_address(other_name, other)
}
