// These tests break each rule in rules.stet on purpose. The mutations never do, so nothing else
// would notice if a rule were weakened or removed.

// In each of three periods, Ann has had a cup, bought beans and been paid by Bo. The third is open.
fn sample_state() -> State {
  var sample = State {}
  for number in 1..=3 {
    sample.cups.insert("{number}", cup_of("ann", number))
    sample.purchases.insert("{number}", beans_for("ann", number))
    sample.repayments.insert("{number}", repayment_to("ann", number))
  }

  sample.periods.insert(1, period_with(Costs { ..usual_costs, opening: 0 }))
  sample.periods.insert(2, period_with(usual_costs))
  sample
}

const usual_costs = Costs { opening: 5, bought: 20, closing: 5, carried_in: 0 }

fn cup_of(drinker_id: Str, number: Int) -> Cup {
  Cup { drinker_id, period: number, at: Moment.epoch() }
}

fn beans_for(buyer_id: Str, number: Int) -> Purchase {
  Purchase { buyer_id, description: "Beans", amount: 20, period: number, at: Moment.epoch() }
}

fn repayment_to(payee_id: Str, number: Int) -> Repayment {
  Repayment {
    payee_id,
    payer_id: "bo",
    amount: 1,
    period: number,
    at: Moment.epoch(),
    recorder_id: payee_id,
  }
}

fn repayment_recorded_by(recorder_id: Text?, number: Int = 3) -> Repayment {
  Repayment { ..repayment_to("ann", number), recorder_id }
}

fn period_with(figures: Costs, drinkers: List<Text> = ["ann"]) -> Period {
  period.settle(figures, drinkers, signed_by("kim"))
}

fn corrected_to(figures: Costs, keeper_id: Str = "kim") -> Period {
  Period { ..period_with(figures), corrected: signed_by(keeper_id) }
}

fn signed_by(keeper_id: Str, at: Moment = Moment.epoch()) -> Signature {
  Signature { keeper_id, at }
}

table role_of(user_id: Str) -> Role {
  "kim" or "lee" => :keeper
  "new"          => :waiting
  else           => :member
}

fn is_allowed(user_id: Str, make_edit: fn(edit State)) -> Bool {
  is_allowed_from(sample_state(), user_id, make_edit)
}

fn is_allowed_from(before: State, user_id: Str, make_edit: fn(edit State)) -> Bool {
  var after = copy before
  var tx = saved_state.fake_tx(user_id, Moment.epoch(), role_of(user_id).rank())
  make_edit(edit after)
  saved_state.run_rules(before, after, edit tx)
  tx.broken_rule is none
}

test "only a keeper sets someone else's name" {
  expect is_allowed(each("ann", "kim"), db => db.names.put("ann", "Ann"))
  expect not is_allowed("bo", db => db.names.put("ann", "Ann"))
}

test "only members use the fund" {
  expect not is_allowed("new", db => db.cups.put("4", cup_of("new", 3)))
  expect not is_allowed("new", db => db.purchases.put("4", beans_for("new", 3)))
  expect not is_allowed("new", db => db.repayments.put("4", repayment_to("new", 3)))
  expect not is_allowed("new", db => db.needs.put("1", "Milk"))
}

test "nobody records or takes back a cup for you" {
  user_id = each("ann", "bo", "kim")
  is_hers = user_id == "ann"
  expect is_allowed(user_id, db => db.cups.put("4", cup_of("ann", 3))) == is_hers
  expect is_allowed(user_id, db => db.cups.remove("3")) == is_hers
}

test "nobody records a purchase in your name" {
  expect is_allowed("ann", db => db.purchases.put("4", beans_for("ann", 3)))
  expect not is_allowed("kim", db => db.purchases.put("4", beans_for("ann", 3)))
  expect not is_allowed("kim", db => db.purchases.put("3", beans_for("kim", 3)))
}

test "only its buyer or a keeper changes a purchase" {
  expect is_allowed(each("ann", "kim"), db => db.purchases.remove("3"))
  expect not is_allowed("bo", db => db.purchases.remove("3"))
}

test "a repayment is its payee's to record" {
  user_id = each("ann", "bo", "kim")
  may = user_id != "bo"
  expect is_allowed(user_id, db => db.repayments.put("4", repayment_recorded_by(user_id))) == may
  expect is_allowed(user_id, db => db.repayments.remove("3")) == may
}

test "only a keeper removes a repayment that someone else recorded" {
  (recorder_id, may): (Text?, Bool) =
    each(("ann", true), ("kim", false), ("bo", false), (none, true))
  var before = sample_state()
  before.repayments.put("3", repayment_recorded_by(recorder_id))
  expect is_allowed_from(before, "ann", db => db.repayments.remove("3")) == may
  expect is_allowed_from(before, "lee", db => db.repayments.remove("3"))
  expect not is_allowed_from(before, "bo", db => db.repayments.remove("3"))
}

test "someone who is no longer a keeper can't remove what they recorded for others" {
  var before = sample_state()
  before.repayments.put("3", repayment_recorded_by("cy"))
  expect not is_allowed_from(before, "cy", db => db.repayments.remove("3"))
}

test "a repayment says who recorded it, and that never changes" {
  expect not is_allowed("kim", db => db.repayments.put("4", repayment_recorded_by("ann")))
  expect not is_allowed("kim", db => db.repayments.put(each("3", "4"), repayment_recorded_by(none)))
  expect not is_allowed("kim", db => db.repayments.put("3", repayment_recorded_by("kim")))
}

test "only a keeper counts" {
  expect is_allowed("kim", db => db.periods.put(3, period_with(usual_costs)))
  her_count = Period { ..period_with(usual_costs), counted: signed_by("ann") }
  expect not is_allowed("ann", db => db.periods.put(3, her_count))
}

test "a count says who made it, and when" {
  honest = period_with(usual_costs)
  forged = each(
    Period { ..honest, counted: signed_by("lee") },
    Period { ..honest, counted: signed_by("kim", Moment.epoch() + 1s) },
    Period { ..honest, corrected: signed_by("kim") },
  )
  expect not is_allowed("kim", db => db.periods.put(3, forged))
}

test "a correction keeps who counted and when, and says who made it" {
  honest = Period {
    ..period_with(Costs { ..usual_costs, closing: 6 }),
    corrected: signed_by("lee"),
  }

  expect is_allowed("lee", db => db.periods.put(2, honest))

  forged = each(
    Period { ..honest, counted: signed_by("lee") },
    Period { ..honest, counted: signed_by("kim", Moment.epoch() + 1s) },
    Period { ..honest, corrected: none },
    Period { ..honest, corrected: signed_by("kim") },
    Period { ..honest, corrected: signed_by("lee", Moment.epoch() + 1s) },
  )
  expect not is_allowed("lee", db => db.periods.put(2, forged))
}

test "a cup lands in the open period, and stays there" {
  expect not is_allowed("ann", db => db.cups.put("4", cup_of("ann", each(2, 4))))
  expect not is_allowed("ann", db => db.cups.put("2", cup_of("ann", 3)))
  expect not is_allowed("ann", db => db.cups.remove("2"))
}

test "what's final doesn't change" {
  expect not is_allowed("kim", db => db.purchases.remove("1"))
  expect not is_allowed("kim", db => db.purchases.put("4", beans_for("kim", each(1, 2))))
  expect not is_allowed("kim", db => db.periods.remove(2))
  expect not is_allowed("kim", db => db.repayments.remove("2"))
  expect not is_allowed("kim", db => db.repayments.put("4", repayment_recorded_by("kim", 2)))

  // This leaves the period's total right, so no other rule would refuse it.
  renamed = Purchase { ..beans_for("ann", 1), description: "Tea" }
  expect not is_allowed("kim", db => db.purchases.put("1", renamed))

  recounted = corrected_to(Costs { ..usual_costs, opening: 0, closing: 6 })
  expect not is_allowed("kim", db => db.periods.put(1, recounted))
}

// Whether Ann may add a row that gives her `total` of them in the open period, where she had one.
fn may_reach(total: Int, add_row: fn(edit State, Text)) -> Bool {
  var before = sample_state()
  for i in 2..total { add_row(edit before, "extra {i}") }
  is_allowed_from(before, "ann", db => add_row(edit db, "last"))
}

test "nobody floods a period" {
  (extra, may) = each((0, true), (1, false))
  expect may_reach(5_000 + extra, (db, id) => db.cups.put(id, cup_of("ann", 3))) == may
  expect may_reach(500 + extra, (db, id) => db.purchases.put(id, beans_for("ann", 3))) == may
  expect may_reach(2_500 + extra, (db, id) => db.repayments.put(id, repayment_to("ann", 3))) == may
}

test "a period follows from the last, and from its purchases" {
  wrong = each(
    Costs { ..usual_costs, opening: 6 },
    Costs { ..usual_costs, bought: 21 },
    Costs { ..usual_costs, carried_in: 1 },
  )
  expect not is_allowed("kim", db => db.periods.put(3, period_with(wrong)))
}

test "a counted purchase only changes along with its period, and by a keeper" {
  user_id = each("ann", "kim")
  expect not is_allowed(user_id, db => db.purchases.remove("2"))

  mended = corrected_to(Costs { ..usual_costs, bought: 0 }, user_id)
  is_mended = is_allowed(user_id, db => {
    db.purchases.remove("2")
    db.periods.put(2, mended)
  })

  expect is_mended == (user_id == "kim")
}

// Saves `purchase` as `id`, and corrects the latest counted period to match.
fn put_and_recount(edit db: State, id: Str, purchase: Purchase, keeper_id: Str = "kim") {
  db.purchases.put(id, purchase)
  db.periods.put(2, corrected_to(Costs { ..usual_costs, bought: db.bought_in(2) }, keeper_id))
}

test "a purchase only moves from the open period to the one before, whole, and by a keeper" {
  moved = beans_for("ann", 2)
  expect is_allowed("kim", db => put_and_recount(edit db, "3", moved))
  expect not is_allowed("ann", db => put_and_recount(edit db, "3", moved, keeper_id: "ann"))

  // The period has to follow.
  expect not is_allowed("kim", db => db.purchases.put("3", moved))

  // These all leave the latest period's total right.
  (id, wrong) = each(
    ("3", Purchase { ..moved, amount: 21 }),
    ("3", Purchase { ..moved, description: "Tea" }),
    ("3", Purchase { ..moved, at: Moment.epoch() + 1s }),
    ("3", beans_for("ann", 1)),
    ("2", beans_for("ann", 1)),
    ("2", beans_for("ann", 3)),
    ("4", beans_for("kim", 2)),
  )
  expect not is_allowed("kim", db => put_and_recount(edit db, id, wrong))
}

fn packs_of(description: Description, number: Int) -> Purchase {
  Purchase { ..beans_for("ann", number), description, packs: 2 }
}

test "a period counts just the packs that it had" {
  var before = sample_state()
  before.purchases.put("3", packs_of("Beans", 3))
  honest = before.settled(3, before.cupboard_of(3), signed_by("kim"))
  expect is_allowed_from(before, "kim", db => db.periods.put(3, honest))

  // These all leave the period's totals right, so no other rule would refuse them.
  expect not is_allowed_from(before, "kim", db => db.periods.put(3, Period {
    ..honest,
    stock: none,
  }))

  before.periods.put(3, honest)
  changed =
    each(packs_of("Tea", 3), beans_for("ann", 3), Purchase { ..beans_for("ann", 3), packs: 3 })
  expect not is_allowed_from(before, "kim", db => db.purchases.put("3", changed))
  expect is_allowed_from(before, "kim", db => db.purchases.put("3", packs_of("BEANS", 3)))
}

test "a period charges for exactly its cups" {
  drinkers: List<Text> = each([], ["bo"], ["ann", "ann"])
  expect not is_allowed("kim", db => db.periods.put(3, period_with(usual_costs, drinkers)))
}

// Whether a keeper may close a period that cost `cost` with these charges, if its cups were
// `drinkers`.
fn may_charge(cost: Payment, drinkers: List<Text>, charges: List<(Text, Int, Money)>) -> Bool {
  var before = State {}
  before.purchases.insert("1", Purchase { ..beans_for("ann", 1), amount: cost })
  for i, drinker_id in drinkers { before.cups.insert("{i}", cup_of(drinker_id, 1)) }
  closed = Period {
    ..period_with(Costs { opening: 0, bought: cost, closing: 0, carried_in: 0 }),
    shares: charges.map(((member_id, cups, charge)) => Share { member_id, cups, charge }),
  }

  is_allowed_from(before, "kim", db => db.periods.put(1, closed))
}

test "a spare cent may go to anyone, but no charge may be a whole cent out" {
  expect may_charge(1, ["ann", "bo", "bo"], [("ann", 1, 0.33), ("bo", 2, 0.67)])
  expect may_charge(1, ["ann", "bo", "bo"], [("ann", 1, 0.34), ("bo", 2, 0.66)])
  expect not may_charge(1, ["ann", "bo"], [("ann", 1, 0.49), ("bo", 1, 0.51)])

  // In each of these, only Ann's charge is out.
  three: List<Text> = ["ann", "bo", "cy"]
  expect not may_charge(1, three, [("ann", 1, 0.32), ("bo", 1, 0.34), ("cy", 1, 0.34)])
  expect not may_charge(2, three, [("ann", 1, 0.68), ("bo", 1, 0.66), ("cy", 1, 0.66)])
}

test "nobody is paid for drinking, charged without drinking, or charged twice" {
  expect not may_charge(1, ["ann", "bo"], [("ann", 1, -1), ("bo", 1, 2)])
  expect not may_charge(1, ["ann"], [("ann", 1, 1), ("bo", 0, 0)])
  expect not may_charge(1, ["ann", "bo"], [("ann", 1, 0.50), ("ann", 1, 0.50)])
}

fn can_start_with(make_edit: fn(edit State)) -> Bool {
  var saved = sample_state()
  make_edit(edit saved)
  has_valid_books(saved)
}

test "a release only starts on valid books" {
  expect can_start_with(_ => {})
  expect not can_start_with(db => db.purchases.put("4", beans_for("ann", each(0, 1, 2, 4))))
  expect not can_start_with(db => db.periods.put(2, period_with(Costs {
    ..usual_costs,
    opening: 6,
  })))

  idle = period_with(Costs { opening: 0, bought: 0, closing: 0, carried_in: 0 }, [])
  expect not can_start_with(db => db.periods.put(each(0, 4), idle))
}
