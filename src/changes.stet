// The ways in which the private tables can change.
part of state

fn check_has_room(recorded: Int, limit: Int, noun: Literal) {
  if recorded >= limit {
    fail calls.invalid(
      "One person can't have more than {limit} {noun} between two counts. It's time for a keeper to count the cupboard."
    )
  }
}

// ## Cups

pub fn State.add_cup(edit self, edit tx: saved_state.Tx) {
  spec recorded = old @cups.rows_with(it => it.drinker, (@open_period(), tx.user_id)).size()
  claim succeeds == (tx.role >= Role.member.rank() and recorded < max_cups)

  cup = Cup { drinker_id: actor(tx).id, period: @open_period(), at: tx.now }
  check_has_room(@cups.count_by(it => it.drinker, (cup.period, cup.drinker_id)), max_cups, "cups")
  @cups.insert(tx.new_id(), cup)
}

pub fn State.take_back_cup(edit self, tx: saved_state.Tx, id: Str) {
  if @own_cup(actor(tx), id).period != @open_period() {
    fail calls.invalid("That cup has been charged in a count, so it can't be taken back.")
  }

  @cups.remove(id)
}

// ## Purchases

pub fn State.add_purchase(
  edit self,
  edit tx: saved_state.Tx,
  description: Description,
  amount: Payment,
  packs: Packs?,
) {
  claim if succeeds and old @is_valid() { @is_valid() }
  spec recorded = old @purchases.rows_with(it => it.buyer, (@open_period(), tx.user_id)).size()
  claim succeeds == (tx.role >= Role.member.rank() and recorded < max_purchases)

  buyer = actor(tx)
  so_far = @purchases.count_by(it => it.buyer, (@open_period(), buyer.id))
  check_has_room(so_far, max_purchases, "purchases")
  purchase = Purchase {
    buyer_id: buyer.id,
    description,
    amount,
    packs,
    period: @open_period(),
    at: tx.now,
  }

  @purchases.insert(tx.new_id(), purchase)
  proof if (old self).is_valid() { stays_valid(old self, self) }
}

pub fn State.correct_purchase(
  edit self,
  tx: saved_state.Tx,
  id: Str,
  description: Description,
  amount: Payment,
  packs: Packs?,
) {
  claim if succeeds and old @is_valid() { @is_valid() }
  claim every number: Int { @has_same_count(old self, number) }
  claim if succeeds {
    old @purchases.row(id) is some(was)
      and @purchases.row(id) == Purchase { ..was, description, amount, packs }
  }

  purchase = @purchase_to_change(actor(tx), id)
  @purchases.put(id, Purchase { ..purchase, description, amount, packs })
  @revalue(tx, purchase)
  proof if (old self).is_valid() { stays_valid(old self, self) }
}

pub fn State.remove_purchase(edit self, tx: saved_state.Tx, id: Str) {
  claim if succeeds and old @is_valid() { @is_valid() }
  claim every number: Int { @has_same_count(old self, number) }
  claim if succeeds { @purchases.row(id) is none }

  purchase = @purchase_to_change(actor(tx), id)
  @purchases.remove(id)
  @revalue(tx, purchase)
  proof if (old self).is_valid() { stays_valid(old self, self) }
}

// Moves a purchase from the open period to the latest counted one.
pub fn State.move_purchase(edit self, tx: saved_state.Tx, id: Str) {
  claim if succeeds and old @is_valid() { @is_valid() }
  claim every number: Int { @has_same_count(old self, number) }

  purchase = @purchase_to_move(actor(tx), id)
  moved = Purchase { ..purchase, period: purchase.period - 1 }
  if @purchases.count_by(it => it.buyer, (moved.period, moved.buyer_id)) >= max_purchases {
    fail calls.invalid(
      "One person can't have more than {max_purchases} purchases between two counts, and its buyer has that many in period {moved.period}."
    )
  }

  @purchases.put(id, moved)
  @revalue(tx, moved)
  proof if (old self).is_valid() { stays_valid(old self, self) }
}

// ## Repayments

pub fn State.add_repayment(
  edit self,
  edit tx: saved_state.Tx,
  payee_id: Str,
  payer_id: Str,
  amount: Payment,
) {
  actor(tx).check_may_record_payment_to(payee_id)
  if payee_id == payer_id {
    fail calls.invalid("A repayment is between two different people.")
  }

  so_far = @repayments.count_by(it => it.payee, (@open_period(), payee_id))
  check_has_room(so_far, max_repayments, "repayments")
  repayment = Repayment {
    payee_id,
    payer_id,
    amount,
    period: @open_period(),
    at: tx.now,
    recorder_id: tx.user_id,
  }

  @repayments.insert(tx.new_id(), repayment)
}

pub fn State.remove_repayment(edit self, tx: saved_state.Tx, id: Str) {
  if @repayment_refusal(actor(tx), id) is some(refusal) { fail refusal.error() }
  @repayments.remove(id)
}

// ## The shopping list

pub fn State.add_need(edit self, edit tx: saved_state.Tx, description: Description) {
  _ = actor(tx)
  @needs.insert(tx.new_id(), description)
}

pub fn State.remove_need(edit self, tx: saved_state.Tx, id: Str) {
  _ = actor(tx)
  @needs.remove(id)
}

// ## Counts

// Closes the open period, and so opens the next. The store makes one change at a time, so a cup
// that's recorded meanwhile is either among these, or is saved afterward with the next number.
pub fn State.save_count(edit self, tx: saved_state.Tx, count: Count) {
  claim if succeeds and old @is_valid() { @is_valid() }

  // A keeper's count is only refused if a row is blank, or finds too much.
  claim succeeds == (is_by_keeper(tx) and old @cupboard_of(@open_period()).fits(count))

  actor(tx).check_may_count()
  number = @open_period()
  counted = Signature { keeper_id: tx.user_id, at: tx.now }
  @periods.insert(number, @settled(number, @cupboard_after(number, count), counted))
  proof if (old self).is_valid() { stays_valid(old self, self) }
}

pub fn State.correct_count(edit self, tx: saved_state.Tx, number: Int, count: Count) {
  claim if succeeds and old @is_valid() { @is_valid() }

  // A keeper can correct the latest count to anything that could have been there.
  spec is_latest = number == old @periods.size() and old @closing_stock(number) is not none
  claim succeeds == (is_by_keeper(tx) and is_latest and old @cupboard_of(number).fits(count))

  keeper = actor(tx)
  keeper.check_may_count()
  if not @may_correct(keeper, number) {
    fail calls.invalid("The cupboard has been counted again since, so that count is final.")
  }

  @recalculate(tx, number, @cupboard_after(number, count))
  proof if (old self).is_valid() { stays_valid(old self, self) }
}

// If a purchase has just changed in a counted period, or arrived there, this values that period's
// count afresh. Only the row that a purchase was in can have shrunk, so pass one that's corrected
// or removed as it was before, and one that's moved as it is now.
fn State.revalue(edit self, tx: saved_state.Tx, purchase: Purchase) {
  if purchase.period == @open_period() { return }
  row = if purchase.packs is none { count_wording.everything_else } else { purchase.description }
  cupboard = @cupboard_of(purchase.period).counted_as(@counted_period(purchase.period).cupboard())
    else fail calls.invalid(count_wording.too_much_in(row))

  @recalculate(tx, purchase.period, cupboard)
}

// Works out a counted period's charges again, for the same cups.
fn State.recalculate(edit self, tx: saved_state.Tx, number: Int, cupboard: Cupboard) {
  saved = @counted_period(number)
  var mended = @settled(number, cupboard, saved.counted)
  if mended.costs == saved.costs and cupboard == saved.cupboard() { return }

  mended.corrected = Signature { keeper_id: tx.user_id, at: tx.now }
  @periods.put(number, mended)
}

fn State.settled(self, number: Int, cupboard: Cupboard, counted: Signature) -> Period {
  claim if result.is_fair() returns is_fair { is_fair }

  figures = @books_of(number).close(cupboard.value_left())
    else panic("no row finds too much, so nor does their sum")
  Period { ..period.settle(figures, @drinkers_in(number), counted), stock: Frozen.of(cupboard) }
}

fn State.cupboard_after(self, number: Int, count: Count) -> Cupboard {
  cupboard = @cupboard_of(number)
  cupboard.counted(count) catch misfit {
    fail calls.invalid(count_wording.explain(misfit, @with_names(cupboard)))
  }
}
