fn charges(cost: Value, drinkers: List<Text>) -> List<Text> {
  divide(cost, drinkers).map(share => "{share.member_id} {share.cups} {share.charge}")
}

test "people pay by the cup" {
  expect charges(10, ["ann", "bo", "ann", "ann"]) == ["ann 3 7.50", "bo 1 2.50"]
}

test "a spare cent goes to whoever lost most by rounding, or else drank first" {
  expect charges(1, ["ann", "bo", "bo"]) == ["ann 1 0.33", "bo 2 0.67"]
  expect charges(1, ["cy", "bo", "ann"]) == ["cy 1 0.34", "bo 1 0.33", "ann 1 0.33"]
}

test "there may be fewer cents than people, or no cups at all" {
  expect charges(0.01, ["ann", "bo"]) == ["ann 1 0.01", "bo 1 0.00"]
  expect charges(0, ["ann"]) == ["ann 1 0.00"]
  expect charges(5, []).is_empty()
}

test "drinking more never costs less" (cents: u32, cups: List<u8>) {
  shares = divide(Money.units(cents), cups.map(cup => "{cup % 5}"))
  for one in shares {
    for other in shares { expect one.cups <= other.cups or one.charge >= other.charge }
  }
}
