fn bought(purchases: [(Packs, Payment)]) -> Item {
  lots = purchases.map(((packs, amount)) => Lot {
    purchase_id: "",
    amount,
    packs,
    is_new: true,
    had: Quantity(packs),
  })

  Item { id: "beans", lots }
}

test "the oldest packs are used first" {
  (left, value): (Quantity, Money) =
    each((5, 56), (3.5, 41), (3, 36), (2, 24), (0.01, 0.12), (0, 0))
  expect bought([(2, 20), (3, 36)]).counted(left)?.value_left().units == value.units
}

test "a count can't be below zero, or above what could be there" {
  expect bought([(2, 20), (3, 36)]).counted(each(-0.01, 5.01)) is none
}

test "what's left is worth the nearest cent, and a half goes up" {
  expect bought([(1, 1.01)]).counted(0.5)?.value_left() == 0.51
  expect bought([(3, 10)]).counted(2)?.value_left() == 6.67
  expect bought([(3, 10)]).counted(1)?.value_left() == 3.33
  expect bought([(999, 0.01)]).counted(499.49)?.value_left() == 0
  expect bought([(999, 10_000)]).counted(998.99)?.value_left() == 9_999.90
}

test "a count in between doesn't change what the packs are worth later" (
  purchases: List<(Packs, Payment)>,
  first: u32,
  second: u32,
) {
  item = bought(purchases)
  midway = item.counted(Quantity.units(first % (item.had().units + 1))) else never
  next = Item { id: item.id, lots: midway.leftovers() }
  expect next.had() == midway.left() and next.value_had() == midway.value_left()

  left = Quantity.units(second % (next.had().units + 1))
  expect next.counted(left)?.value_left() == item.counted(left)?.value_left()
}
