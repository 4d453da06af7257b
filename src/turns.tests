fn drinker(id: Str, balance: Money, open_cups: Size = 0) -> Candidate {
  Candidate { id, balance, open_cups, has_drunk: true }
}

test "the lowest balance shops, even if everyone is ahead" {
  expect furthest_behind([drinker("ann", 5, open_cups: 9), drinker("bo", 4.99)])?.id == "bo"
  expect furthest_behind([]) is none
}

test "a tie goes to whoever has more cups to pay for, and then to whoever joined first" {
  expect furthest_behind([drinker("ann", -1), drinker("bo", -1, open_cups: 1)])?.id == "bo"
  expect furthest_behind([drinker("bo", -1), drinker("ann", -1)])?.id == "bo"
}
