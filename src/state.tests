// These tests break each rule in `State.rules` on purpose. The mutations never do, so nothing else
// would notice if a rule were weakened or removed.

// Returns whether the rules let `user_id` make this edit, starting from a State in which Ann has
// one cup.
fn is_allowed(user_id: Str, role: Role = :member, make_edit: fn(edit State)) -> Bool {
  var before = State {}
  before.cups.insert("1", cup_of("ann"))
  var after = copy before, tx = saved_state.fake_tx(user_id, Moment.epoch(), role.rank())
  make_edit(edit after)
  saved_state.run_rules(before, after, edit tx)
  tx.broken_rule is none  // It's an Error, whose text() is the rule's message, or else its name.
}

test "only a keeper can set someone else's name" {
  expect is_allowed("ann", current => current.names.put("ann", "Ann"))
  expect not is_allowed("bo", current => current.names.put("ann", "Ann"))
  expect is_allowed("bo", :keeper, current => current.names.put("ann", "Ann"))
}

test "only members use the fund" {
  expect not is_allowed("ann", :waiting, current => current.cups.put("2", cup_of("ann")))
}

test "nobody records or takes back a cup for you" {
  user_id = each("ann", "bo")
  is_hers = user_id == "ann"
  expect is_allowed(user_id, current => current.cups.put("2", cup_of("ann"))) == is_hers
  expect is_allowed(user_id, current => current.cups.remove("1")) == is_hers
}

fn cup_of(drinker_id: Str) -> Cup { Cup { drinker_id, at: Moment.epoch() } }
