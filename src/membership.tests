fn account_with(role: Role, invited: Bool, disabled: Bool) -> members.Member {
  members.Member { id: "1", name: "ann@example.com", role: role.rank(), invited, disabled }
}

test "someone without a role is waiting, or turned away if they're disabled" {
  is_invited = each(true, false)
  expect Membership(account_with(:waiting, is_invited, false)) == :waiting
  expect Membership(account_with(:waiting, is_invited, true)) == :turned_away
}

test "someone with a role is in the fund once they've accepted, even if they're disabled" {
  (role, is_disabled) = (each(Role.member, :keeper, :admin), each(true, false))
  expect Membership(account_with(role, true, is_disabled)) == :invited
  accepted = Membership(account_with(role, false, is_disabled))
  expect accepted.is_in_fund and accepted == if is_disabled { :disabled } else { :active }
}
