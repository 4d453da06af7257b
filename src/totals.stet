// What the saved rows add up to, in cents, for claims to compare the code with. These read whole
// tables, with no index and none of the code's helpers, so a slip in the code can't change them.
part of state

pub spec fn State.cents_bought_in(self, number: Int) -> Int {
  @purchases.entries().sum(((_, purchase)) => purchase.cents_in(number))
}

spec fn Purchase.cents_in(self, number: Int) -> Int {
  if @period == number { @amount.units } else { 0 }
}

pub spec fn State.cups_drunk(self, member_id: Str, number: Int) -> Int {
  @cups.entries().sum(((_, cup)) => cup.counts_for(member_id, number))
}

spec fn Cup.counts_for(self, member_id: Str, number: Int) -> Int {
  if @drinker_id == member_id and @period == number { 1 } else { 0 }
}

// The value that was left in the cupboard, or none if that period hasn't been counted.
pub spec fn State.closing_stock(self, number: Int) -> Value? { @periods.row(number)?.costs.closing }

// The most that a period's count may find.
pub spec fn State.cents_available(self, number: Int) -> Int {
  (@closing_stock(number - 1)?.units else 0) + @cents_bought_in(number)
}
