// What the saved rows add up to, in cents, for claims to compare the code with. These read whole
// tables, with no index and none of the code's helpers, so a slip in the code can't change them.
part of state

pub spec fn State.cents_bought_in(self, number: Int) -> Int {
  @purchases.entries().sum(((_, purchase)) => purchase.cents_in(number))
}

spec fn Purchase.cents_in(self, number: Int) -> Int {
  if @period == number { @amount.units } else { 0 }
}
