fn drinker(id: Str, balance: Money) -> Candidate { Candidate { id, balance, has_drunk: true } }

test "the lowest balance shops, even if everyone is ahead" {
  expect furthest_behind([drinker("ann", 5), drinker("bo", 4.99)])?.id == "bo"
  expect furthest_behind([]) is none
}

test "a tie goes to whoever joined first" {
  expect furthest_behind([drinker("ann", -1), drinker("bo", -1)])?.id == "ann"
  expect furthest_behind([drinker("bo", -1), drinker("ann", -1)])?.id == "bo"
}
