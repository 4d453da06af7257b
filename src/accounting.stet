// No money is made or lost. rules.stet proves that the saved rows are always valid, and this proves
// that the balances then add up.
part of state

// The counted periods are numbered from 1, each follows from the last and from its purchases, and
// every purchase is in one of them or in the open period.
pub spec fn State.is_valid(self) -> Bool {
  @has_valid_purchases() and every number: Int { @is_valid_period(number) }
}

spec fn State.has_valid_purchases(self) -> Bool {
  every id: Text {
    if @purchases.row(id) is some(purchase) { 1 <= purchase.period <= @periods.size() + 1 }
  }
}

spec fn State.is_valid_period(self, number: Int) -> Bool {
  @periods.row(number) is none or (1 <= number <= @periods.size() and @has_right_books(number))
}

spec fn State.has_right_books(self, number: Int) -> Bool {
  closed = @periods.row(number) else return false
  closed.costs.opening.units == @cents_left(number - 1)
    and closed.costs.carried_in.units == @cents_passed_forward(number - 1)
    and closed.costs.bought.units == @cents_bought_in(number)
}

pub proof fn new_state_is_valid() { claim State {}.is_valid() }

// The last count, plus what's been bought since, plus any cost that was passed forward.
pub spec fn State.cents_uncharged(self) -> Int {
  latest = @periods.size()
  @cents_left(latest) + @cents_bought_in(latest + 1) + @cents_passed_forward(latest)
}

// Every cent that was ever spent has been charged to someone, or is still waiting to be.
pub proof fn every_cent_is_accounted_for(db: State) {
  require db.is_valid()
  claim db.cents_bought() == db.cents_charged() + db.cents_uncharged()

  spec latest = db.periods.size()
  has_every_period(db)
  accounted_for_through(db, latest)
  adds_one_period(db, latest + 1)
  sum_same(
    db.periods.entries(),
    ((number, it)) => if number <= latest { charged_in(it) } else { 0 },
    ((_, it)) => charged_in(it),
  )
}
