// Who may see and do what. Queries get their rows from these functions, and don't test the caller
// themselves.
part of state

// A caller who has been let in. Only this module can make one, so no export can skip that check, or
// ask as someone else.
pub check Member { pub readonly id: Text, pub readonly is_keeper: Bool }

// The member who is making a query.
pub fn viewer(user: User) -> Member { admit(user.id, user.role) }

// The member who is making a change.
fn actor(tx: saved_state.Tx) -> Member { admit(tx.user_id, tx.role) }

fn admit(id: Str, rank: Int) -> Member {
  if rank < Role.member.rank() {
    fail calls.forbidden("The fund's keeper hasn't let you in yet.").with_code("waiting")
  }

  Member { id, is_keeper: rank >= Role.keeper.rank() }
}

// ## Cups

// Only its drinker learns when a cup was recorded.
pub fn State.own_cups(self, member: Member) -> List<Cup> {
  @cups.all_with_key(it => it.drinker, member.id).values()
}
