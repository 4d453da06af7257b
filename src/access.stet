// Who may see and do what. Queries get their rows from these functions, and don't test the caller
// themselves.
part of state

pub fn State.own_cups(self, user: User) -> List<Cup> {
  @cups.all_with_key(it => it.drinker, user.id).values()
}
