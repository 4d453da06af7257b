// The rules that every change has to follow, whichever mutation makes it. If one is broken, nothing
// is saved. Each `proved require` shows that no mutation can break the rule above it.
part of state

pub State is saved_state.Stored {
  keeps_members = true
  keeps_jobs = true
  staff_role = Role.keeper.rank()  // The lowest rank for an export that takes `Staff`.

  fn rules(before: State, after: State, edit tx: saved_state.Tx) {
    // A new table won't compile until it's listed here. Give it a rule below.
    State { names: _, cups: _, purchases: _ } = after

    tx.guard_rule("only a keeper sets someone else's name", names_are_own(before, after, tx))

    kept_members = tx.keeps_rule("only members use the fund", is_by_member(before, after, tx))
    proved require kept_members

    kept_own_cups =
      tx.keeps_rule("nobody records or takes back a cup for you", cups_are_own(before, after, tx))
    proved require kept_own_cups

    kept_own_purchases =
      tx.keeps_rule("a purchase is its buyer's", purchases_are_own(before, after, tx))
    proved require kept_own_purchases
  }
}

// ## Who may make a change

fn is_by_keeper(tx: saved_state.Tx) -> Bool { tx.role >= Role.keeper.rank() }

fn names_are_own(before: State, after: State, tx: saved_state.Tx) -> Bool {
  is_by_keeper(tx) or after.names.all_changes(before.names, (id, _, _) => id == tx.user_id)
}

fn is_by_member(before: State, after: State, tx: saved_state.Tx) -> Bool {
  is_member = tx.role >= Role.member.rank()
  after.cups.all_changes(before.cups, (_, _, _) => is_member)
    and after.purchases.all_changes(before.purchases, (_, _, _) => is_member)
}

fn cups_are_own(before: State, after: State, tx: saved_state.Tx) -> Bool {
  after.cups.all_old_rows(before.cups, cup => cup.drinker_id == tx.user_id)
    and after.cups.all_new_values(before.cups, cup => cup.drinker_id, id => id == tx.user_id)
}

// A keeper may correct or remove anyone's purchase, but can't change whose it is.
fn purchases_are_own(before: State, after: State, tx: saved_state.Tx) -> Bool {
  after.purchases.all_changes(before.purchases, (_, old_row, new_row) => {
    buyer_id = old_row?.buyer_id else tx.user_id
    (buyer_id == tx.user_id or is_by_keeper(tx))
      and (new_row is none or new_row?.buyer_id == buyer_id)
  })
}
