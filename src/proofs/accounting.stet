// The steps behind accounting.stet.
part of state

// ## Valid rows account for every cent

spec fn State.bought_through(self, last: Int) -> Int {
  @purchases.entries().sum(((_, it)) => cents_if(it.period <= last, it.amount))
}

spec fn State.charged_through(self, last: Int) -> Int {
  @periods.entries().sum(((number, it)) => if number <= last { charged_in(it) } else { 0 })
}

// There are as many periods as numbers for them, so no number is skipped.
proof fn has_every_period(db: State) {
  require db.is_valid()
  claim every number in 1..=db.periods.size() { db.periods.row(number) is not none }

  pigeonhole_in_range(db.periods.entries(), row => row.0, 1, db.periods.size() + 1)
}

proof fn adds_one_period(db: State, last: Int) {
  claim db.bought_through(last) == db.bought_through(last - 1) + db.cents_bought_in(last)
  claim if db.periods.row(last) is some(closed) {
    db.charged_through(last) == db.charged_through(last - 1) + charged_in(closed)
  }
}

// Each period takes over just what the one before it left, so nothing goes missing between them.
proof fn accounted_for_through(db: State, last: Int) {
  require db.is_valid() and 0 <= last <= db.periods.size()
  require every number in 1..=db.periods.size() { db.periods.row(number) is not none }
  claim db.bought_through(last)
    == db.charged_through(last) + db.cents_left(last) + db.cents_passed_forward(last)

  prove db.is_valid_period(last)

  if last > 0 {
    accounted_for_through(db, last - 1)
    adds_one_period(db, last)
  } else {
    prove db.bought_through(0) == 0
    prove db.charged_through(0) == 0
  }
}

// ## Each change keeps the rows valid

// A change that leaves the earlier periods alone, along with their purchases, only has to get the
// latest one right.
proof fn stays_valid(before: State, after: State) {
  spec latest = after.periods.size()

  require before.periods.size() <= latest
  require every number: Int {
    number == latest or identical(before.periods.row(number), after.periods.row(number))
  }

  require every id: Text {
    identical(before.purchases.row(id), after.purchases.row(id))
      or ((before.purchases.row(id)?.period else latest) >= latest
        and (after.purchases.row(id)?.period else latest) >= latest)
  }

  require before.is_valid() and after.has_valid_purchases()
  require after.is_valid_period(latest)
    or (identical(before.periods.row(latest), after.periods.row(latest))
      and have_same_purchases(before, after, latest))

  claim after.is_valid()

  prove every number: Int { after.is_valid_period(number) } by {
    if have_same_purchases(before, after, number) { same_purchases(before, after, number) }
  }
}

spec fn have_same_purchases(before: State, after: State, number: Int) -> Bool {
  every id: Text {
    if before.purchases.row(id)?.period == number or after.purchases.row(id)?.period == number {
      identical(before.purchases.row(id), after.purchases.row(id))
    }
  }
}

proof fn same_purchases(before: State, after: State, number: Int) {
  require have_same_purchases(before, after, number)
  claim before.cents_bought_in(number) == after.cents_bought_in(number)

  sums.same_items(
    before.purchases.entries(),
    after.purchases.entries(),
    ((_, it)) => it.cents_in(number),
  )
}
