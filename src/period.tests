fn settled(drinkers: List<Text>) -> Period {
  sample = Costs { opening: 20, bought: 15.50, closing: 26, carried_in: 3 }
  settle(sample, drinkers, Signature { keeper_id: "kim", at: Moment.epoch() })
}

test "the cups pay for what was used, and for what was passed forward" {
  period = settled(["ann", "bo", "ann"])
  expect period.shares.map(share => share.charge) == [8.33, 4.17]
  expect period.carried_out() == 0 and period.costs.cup_price(period.cups()) == 4.17
}

test "a period without cups has no price, and passes its whole cost forward" {
  period = settled([])
  expect period.shares.is_empty() and period.carried_out() == 12.50
  expect period.costs.cup_price(period.cups()) is none
}
