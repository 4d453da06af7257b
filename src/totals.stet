// What the saved rows add up to, in cents, for claims to compare the code with. These read whole
// tables, with no index and none of the code's helpers, so a slip in the code can't change them.
part of state

pub spec fn State.saved_cup(self, id: Str) -> Cup? { @cups.row(id) }
pub spec fn State.saved_purchase(self, id: Str) -> Purchase? { @purchases.row(id) }
pub spec fn State.saved_repayment(self, id: Str) -> Repayment? { @repayments.row(id) }
pub spec fn State.saved_period(self, number: Int) -> Period? { @periods.row(number) }

pub spec fn State.differs_only_in_names(self, other: State) -> Bool {
  identical(self, State { ..other, names: @names })
}

pub spec fn State.cents_bought_in(self, number: Int) -> Int {
  @purchases.entries().sum(((_, purchase)) => purchase.cents_in(number))
}

spec fn Purchase.cents_in(self, number: Int) -> Int {
  if @period == number { @amount.units } else { 0 }
}

pub spec fn State.cups_drunk(self, member_id: Str, number: Int) -> Int {
  @cups.entries().sum(((_, cup)) => cup.counts_for(member_id, number))
}

spec fn Cup.counts_for(self, member_id: Str, number: Int) -> Int {
  if @drinker_id == member_id and @period == number { 1 } else { 0 }
}

// The value that was left in the cupboard, or none if that period hasn't been counted.
pub spec fn State.closing_stock(self, number: Int) -> Value? { @periods.row(number)?.costs.closing }

spec fn State.cents_left(self, number: Int) -> Int { @closing_stock(number)?.units else 0 }

// A period's whole cost if it had no cups, and otherwise nothing.
spec fn State.cents_passed_forward(self, number: Int) -> Int {
  closed = @periods.row(number) else return 0
  if not closed.shares.is_empty() { return 0 }
  Costs { opening, bought, closing, carried_in } = closed.costs
  opening.units + bought.units - closing.units + carried_in.units
}

// What was entered for a period's count, or none if that period hasn't been counted.
pub spec fn State.saved_cupboard(self, number: Int) -> Cupboard? {
  @periods.row(number)?.cupboard()
}

spec fn State.has_same_count(self, other: State, number: Int) -> Bool {
  @saved_cupboard(number)?.other_left == other.saved_cupboard(number)?.other_left
    and every id: Text {
      @saved_cupboard(number)?.hundredths_left(id)
        == other.saved_cupboard(number)?.hundredths_left(id)
    }
}

// What someone has bought, less what they've been charged, plus what they've paid to coworkers,
// less what coworkers have paid them.
pub spec fn State.balance_in_cents(self, member_id: Str) -> Int {
  @cents_bought_by(member_id) - @cents_charged_to(member_id) + @cents_repaid_by(member_id)
}

pub spec fn State.is_drinker(self, member_id: Str) -> Bool {
  @was_charged(member_id) or @drank_in(member_id, @periods.size() + 1)
}

spec fn State.was_charged(self, member_id: Str) -> Bool {
  @periods.entries().any(((_, it)) => it.shares.any(share => share.member_id == member_id))
}

spec fn State.drank_in(self, member_id: Str, number: Int) -> Bool {
  any id: Text { @cups.row(id)?.counts_for(member_id, number) == 1 }
}

spec fn State.cents_bought_by(self, member_id: Str) -> Int {
  @purchases.entries().sum(((_, it)) => cents_if(it.buyer_id == member_id, it.amount))
}

pub spec fn State.cents_charged_to(self, member_id: Str) -> Int {
  @periods.entries().sum(((_, closed)) => charged_to(closed, member_id))
}

spec fn charged_to(closed: Period, member_id: Str) -> Int {
  closed.shares.sum(share => cents_if(share.member_id == member_id, share.charge))
}

spec fn State.cents_repaid_by(self, member_id: Str) -> Int {
  @repayments.entries().sum(((_, repayment)) => repayment.cents_for(member_id))
}

spec fn Repayment.cents_for(self, member_id: Str) -> Int {
  cents_if(@payer_id == member_id, @amount) - cents_if(@payee_id == member_id, @amount)
}

pub spec fn State.cents_bought(self) -> Int {
  @purchases.entries().sum(((_, it)) => it.amount.units)
}

pub spec fn State.cents_charged(self) -> Int { @periods.entries().sum(((_, it)) => charged_in(it)) }

spec fn charged_in(closed: Period) -> Int { closed.shares.sum(share => share.charge.units) }

spec fn cents_if(counts: Bool, amount: Money) -> Int {
  if counts { amount.units } else { 0 }
}
