// The rules that every change has to follow, whichever mutation makes it. If one is broken, nothing
// is saved. Each `proved require` shows that no mutation can break the rule above it.
part of state

pub State is saved_state.Stored {
  keeps_members = true
  keeps_jobs = true
  staff_role = Role.keeper.rank()  // The lowest rank for an export that takes `Staff`.

  fn rules(before: State, after: State, edit tx: saved_state.Tx) {
    // A new table won't compile until it's listed here. Give it a rule below.
    State { names: _, cups: _, purchases: _, repayments: _, needs: _, periods: _ } = after

    tx.guard_rule("only a keeper sets someone else's name", names_are_own(before, after, tx))

    kept_members = tx.keeps_rule("only members use the fund", is_by_member(before, after, tx))
    proved require kept_members

    kept_own_cups =
      tx.keeps_rule("nobody records or takes back a cup for you", cups_are_own(before, after, tx))
    proved require kept_own_cups

    kept_own_purchases =
      tx.keeps_rule("a purchase is its buyer's", purchases_are_own(before, after, tx))
    proved require kept_own_purchases

    kept_repayments = tx.keeps_rule(
      "a repayment is its payee's to record",
      may_record_repayments(before, after, tx),
    )
    proved require kept_repayments

    kept_removals = tx.keeps_rule(
      "only a keeper removes a repayment that someone else recorded",
      may_remove_repayments(before, after, tx),
    )
    proved require kept_removals

    kept_counts = tx.keeps_rule("only a keeper counts", counts_are_by_keeper(before, after, tx))
    proved require kept_counts

    kept_signed = tx.keeps_rule(
      "a period says who counted and corrected it",
      counts_are_signed(before, after, tx),
    )
    proved require kept_signed

    kept_cups =
      tx.keeps_rule("a cup lands in the open period, and stays there", cups_are_open(before, after))
    proved require kept_cups

    kept_places = tx.keeps_rule(
      "a purchase lands in the open period, and only moves to the one before",
      purchases_stay_unless_moved(before, after, tx),
    )
    proved require kept_places

    is_final = periods_are_final(before, after)
      and purchases_are_final(before, after, tx)
      and repayments_are_final(before, after)
    kept_history = tx.keeps_rule("what's final doesn't change", is_final)
    proved require kept_history

    kept_limits = tx.keeps_rule("nobody floods a period", is_within_limits(before, after))
    proved require kept_limits

    // Several kinds of change can add an item, so they're all refused here, with a message.
    tx.guard_rule(
      "no purchase gives its period too many items",
      purchases_fit_items(before, after),
      message: "A period can't have more than 100 items. Use the name of one that it has, or leave out the packs.",
    )
    tx.guard_rule(
      "no count gives the next period too many items",
      counts_fit_items(before, after),
      message: "A period can't have more than 100 items, and the open one would, with what this count leaves over.",
    )
  }

  // A new release also tests these on all the rows that it starts with. That a period's charges add
  // up is a rule of its type, in period.stet.
  fn invariants(before: State, after: State, edit checks: saved_state.Checks) {
    kept_books = checks.keeps_rule(
      "a period follows from the last, and from its purchases",
      books_are_right(before, after) and purchases_are_counted(before, after),
    )
    proved require kept_books

    kept_packs = checks.keeps_rule(
      "a period counts just the packs that it had",
      packs_are_right(before, after),
    )
    proved require kept_packs

    kept_shares =
      checks.keeps_rule("a period charges for exactly its cups", shares_match_cups(before, after))
    proved require kept_shares

    kept_fair = checks.keeps_rule("a period's cost is split fairly", splits_are_fair(before, after))
    proved require kept_fair

    // The rules above only read the rows that changed. This one reads them all, when there were
    // none before, as at a start. The proof then shows that they stay valid through every change.
    had_rows = before.periods.size() > 0 or before.purchases.size() > 0
    starts_valid = had_rows or has_valid_books(after)
    checks.guard_rule("the books are valid to begin with", starts_valid)
    prove if checks.have_passed() { starts_valid }  // The proof for a start needs this.
    proved require if before.is_valid() and checks.have_passed() { after.is_valid() }
  }
}

// ## Who may make a change

fn is_by_keeper(tx: saved_state.Tx) -> Bool { tx.role >= Role.keeper.rank() }

fn names_are_own(before: State, after: State, tx: saved_state.Tx) -> Bool {
  is_by_keeper(tx) or after.names.all_changes(before.names, (id, _, _) => id == tx.user_id)
}

fn is_by_member(before: State, after: State, tx: saved_state.Tx) -> Bool {
  is_member = tx.role >= Role.member.rank()
  after.cups.all_changes(before.cups, (_, _, _) => is_member)
    and after.purchases.all_changes(before.purchases, (_, _, _) => is_member)
    and after.repayments.all_changes(before.repayments, (_, _, _) => is_member)
    and after.needs.all_changes(before.needs, (_, _, _) => is_member)
}

fn cups_are_own(before: State, after: State, tx: saved_state.Tx) -> Bool {
  after.cups.all_old_rows(before.cups, cup => cup.drinker_id == tx.user_id)
    and after.cups.all_new_values(before.cups, cup => cup.drinker_id, id => id == tx.user_id)
}

// A keeper may correct or remove anyone's purchase, but can't change whose it is.
fn purchases_are_own(before: State, after: State, tx: saved_state.Tx) -> Bool {
  after.purchases.all_changes(before.purchases, (_, old_row, new_row) => {
    buyer_id = old_row?.buyer_id else tx.user_id
    (buyer_id == tx.user_id or is_by_keeper(tx))
      and (new_row is none or new_row?.buyer_id == buyer_id)
  })
}

// Whoever was paid records a repayment, or a keeper does. It says who that was, and is never
// edited, so nobody can make it their own.
fn may_record_repayments(before: State, after: State, tx: saved_state.Tx) -> Bool {
  after.repayments.all_changes(before.repayments, (_, old_row, new_row) => {
    repayment = new_row else return true
    old_row is none
      and repayment.recorder_id == tx.user_id
      and (repayment.payee_id == tx.user_id or is_by_keeper(tx))
  })
}

// A keeper may remove any repayment. Anyone else may only remove one that was paid to them, and
// only if they recorded it, or an earlier release saved it without a recorder.
fn may_remove_repayments(before: State, after: State, tx: saved_state.Tx) -> Bool {
  is_by_keeper(tx) or after.repayments.all_old_rows(before.repayments, it => {
    it.payee_id == tx.user_id and (it.recorder_id is none or it.recorder_id == tx.user_id)
  })
}

fn counts_are_by_keeper(before: State, after: State, tx: saved_state.Tx) -> Bool {
  after.periods.all_changes(before.periods, (_, _, _) => is_by_keeper(tx))
}

// A count has its keeper's name and the time. A correction keeps those, and adds its own.
fn counts_are_signed(before: State, after: State, tx: saved_state.Tx) -> Bool {
  signature = Signature { keeper_id: tx.user_id, at: tx.now }
  after.periods.all_changes(before.periods, (_, old_row, new_row) => {
    saved = new_row else return true
    match old_row {
      none => saved.counted == signature and saved.corrected is none
      some(first) => saved.counted == first.counted and saved.corrected == signature
    }
  })
}

// ## When something may change

// A cup can only be added to the open period, or taken out of it.
fn cups_are_open(before: State, after: State) -> Bool {
  open = after.open_period()
  after.cups.all_old_rows(before.cups, cup => cup.period == open)
    and after.cups.all_new_values(before.cups, cup => cup.period, number => number == open)
}

// A purchase is recorded in the open period. It can only leave for the one before, moved by a
// keeper and otherwise as it was.
fn purchases_stay_unless_moved(before: State, after: State, tx: saved_state.Tx) -> Bool {
  open = after.open_period()
  after.purchases.all_changes(before.purchases, (_, old_row, new_row) => {
    purchase = new_row else return true
    was = old_row else return purchase.period == open
    purchase.period == was.period
      or (is_by_keeper(tx)
        and was.period == open
        and purchase == Purchase { ..was, period: open - 1 })
  })
}

// The latest period may be corrected, but it can't be reopened.
fn periods_are_final(before: State, after: State) -> Bool {
  latest = after.open_period() - 1
  after.periods.all_changes(
    before.periods,
    (number, _, new_row) => number == latest and new_row is not none,
  )
}

// A purchase can change while its period is open, and then by a keeper until the next count.
fn purchases_are_final(before: State, after: State, tx: saved_state.Tx) -> Bool {
  open = after.open_period()
  after.purchases.all_old_rows(before.purchases, purchase => {
    purchase.period == open or (purchase.period == open - 1 and is_by_keeper(tx))
  })
}

fn repayments_are_final(before: State, after: State) -> Bool {
  open = after.open_period()
  after.repayments.all_old_rows(before.repayments, it => it.period == open)
    and after.repayments.all_new_values(
      before.repayments,
      it => it.period,
      number => number == open,
    )
}

// ## How much one person may record

fn is_within_limits(before: State, after: State) -> Bool {
  cups_fit = after.cups.all_new_values(
    before.cups,
    cup => (cup.period, cup.drinker_id),
    key => after.cups.count_by(it => it.drinker, key) <= max_cups,
  )
  purchases_fit = after.purchases.all_new_values(
    before.purchases,
    purchase => (purchase.period, purchase.buyer_id),
    key => after.purchases.count_by(it => it.buyer, key) <= max_purchases,
  )
  repayments_fit = after.repayments.all_new_values(
    before.repayments,
    repayment => (repayment.period, repayment.payee_id),
    key => after.repayments.count_by(it => it.payee, key) <= max_repayments,
  )

  cups_fit and purchases_fit and repayments_fit
}

// ## How many items a period may have

fn purchases_fit_items(before: State, after: State) -> Bool {
  after.purchases.all_changes(before.purchases, (_, _, new_row) => {
    purchase = new_row else return true
    purchase.packs is none or after.cupboard_of(purchase.period).items.size <= max_items
  })
}

fn counts_fit_items(before: State, after: State) -> Bool {
  after.periods.all_changes(
    before.periods,
    (number, _, _) => after.cupboard_of(number + 1).items.size <= max_items,
  )
}

// ## How a period agrees with the other rows

fn books_are_right(before: State, after: State) -> Bool {
  after.periods.all_changes(before.periods, (number, _, new_row) => {
    new_row is some(closed) and costs_are_right(after, number, closed.costs)
  })
}

fn costs_are_right(db: State, number: Int, figures: Costs) -> Bool {
  Costs { opening, bought, carried_in, .. } = figures
  follows_last = match db.periods.get(number - 1) {
    some(last) => opening == last.costs.closing and carried_in == last.carried_out()
    none => opening == 0 and carried_in == 0
  }

  follows_last and bought == db.bought_in(number)
}

fn has_valid_books(db: State) -> Bool {
  claim if result { db.is_valid() }

  (open, rows) = (db.open_period(), db.periods.all().to_list())
  for done, (number, closed) in rows {
    invariant every row in rows[..done] { db.is_valid_period(row.0) }

    if not (1 <= number < open and costs_are_right(db, number, closed.costs)) { return false }
  }

  db.purchases.all().values().all(purchase => 1 <= purchase.period <= open)
}

// A counted period can't gain, lose or change a purchase unless its total follows.
fn purchases_are_counted(before: State, after: State) -> Bool {
  all_touched_periods(
    before,
    after,
    number => after.periods.get(number)?.costs.bought == after.bought_in(number),
  )
}

// Tests each counted period that a purchase has left, entered or changed in.
fn all_touched_periods(before: State, after: State, is_right: fn(Int) -> Bool) -> Bool {
  open = after.open_period()
  after.purchases.all_old_rows(before.purchases, it => it.period == open or is_right(it.period))
    and after.purchases.all_new_values(
      before.purchases,
      it => it.period,
      number => number == open or is_right(number),
    )
}

// A period's packs are those left at the last count and those bought since, also once one of its
// purchases has changed. How they're used up and valued is a rule of their types.
fn packs_are_right(before: State, after: State) -> Bool {
  after.periods.all_changes(before.periods, (number, _, _) => has_right_packs(after, number))
    and all_touched_periods(before, after, number => has_right_packs(after, number))
}

fn has_right_packs(db: State, number: Int) -> Bool {
  db.periods.get(number) is some(closed) and closed.cupboard().is_count_of(db.cupboard_of(number))
}

fn shares_match_cups(before: State, after: State) -> Bool {
  after.periods.all_changes(before.periods, (number, _, new_row) => {
    counted = new_row else return false
    drinkers = after.drinkers_in(number)
    counted.cups() == drinkers.size
      and counted.shares.all(share => share.cups == drinkers.count(id => id == share.member_id))
  })
}

fn splits_are_fair(before: State, after: State) -> Bool {
  after.periods.all_changes(before.periods, (_, _, new_row) => new_row?.is_fair() else false)
}
