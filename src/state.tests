// These tests break each rule in `State.rules` on purpose. The mutations never do, so nothing else
// would notice if a rule were weakened or removed.

// Returns whether the rules let `user_id` make this edit, starting from a State in which Ann has
// one cup and one purchase.
fn is_allowed(user_id: Str, role: Role = :member, make_edit: fn(edit State)) -> Bool {
  var before = State {}
  before.cups.insert("1", cup_of("ann"))
  before.purchases.insert("1", beans_for("ann"))
  var after = copy before, tx = saved_state.fake_tx(user_id, Moment.epoch(), role.rank())
  make_edit(edit after)
  saved_state.run_rules(before, after, edit tx)
  tx.broken_rule is none  // It's an Error, whose text() is the rule's message, or else its name.
}

test "only a keeper can set someone else's name" {
  expect is_allowed("ann", current => current.names.put("ann", "Ann"))
  expect not is_allowed("bo", current => current.names.put("ann", "Ann"))
  expect is_allowed("bo", :keeper, current => current.names.put("ann", "Ann"))
}

test "only members use the fund" {
  expect not is_allowed("ann", :waiting, current => current.cups.put("2", cup_of("ann")))
  expect not is_allowed("ann", :waiting, current => current.purchases.put("2", beans_for("ann")))
}

test "nobody records or takes back a cup for you" {
  user_id = each("ann", "bo")
  is_hers = user_id == "ann"
  expect is_allowed(user_id, current => current.cups.put("2", cup_of("ann"))) == is_hers
  expect is_allowed(user_id, current => current.cups.remove("1")) == is_hers
}

fn cup_of(drinker_id: Str) -> Cup { Cup { drinker_id, at: Moment.epoch() } }

fn beans_for(buyer_id: Str) -> Purchase {
  Purchase { buyer_id, description: "Beans", amount: 20, at: Moment.epoch() }
}

test "nobody records a purchase in your name" {
  expect is_allowed("ann", current => current.purchases.put("2", beans_for("ann")))
  expect not is_allowed("kim", :keeper, current => current.purchases.put("2", beans_for("ann")))
  expect not is_allowed("kim", :keeper, current => current.purchases.put("1", beans_for("kim")))
}

test "only its buyer or a keeper changes a purchase" {
  expect is_allowed("ann", current => current.purchases.remove("1"))
  expect is_allowed("kim", :keeper, current => current.purchases.remove("1"))
  expect not is_allowed("bo", current => current.purchases.remove("1"))
}
