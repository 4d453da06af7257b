fn bought(purchases: [(Packs, Payment)]) -> Item {
  lots = purchases.map(((packs, amount)) => Lot {
    purchase_id: "",
    amount,
    packs,
    is_new: true,
    had: Quantity(packs),
  })

  Item { id: "beans", lots }
}

test "the oldest packs are used first" {
  (left, value): (Quantity, Money) =
    each((5, 56), (3.5, 41), (3, 36), (2, 24), (0.01, 0.12), (0, 0))
  expect bought([(2, 20), (3, 36)]).counted(left)?.value_left().units == value.units
}

test "a count can't be below zero, or above what could be there" {
  expect bought([(2, 20), (3, 36)]).counted(each(-0.01, 5.01)) is none
}

test "what's left is worth the nearest cent, and a half goes up" {
  expect bought([(1, 1.01)]).counted(0.5)?.value_left() == 0.51
  expect bought([(3, 10)]).counted(2)?.value_left() == 6.67
  expect bought([(3, 10)]).counted(1)?.value_left() == 3.33
  expect bought([(999, 0.01)]).counted(499.49)?.value_left() == 0
  expect bought([(999, 10_000)]).counted(998.99)?.value_left() == 9_999.90
}

test "a count in between doesn't change what the packs are worth later" (
  purchases: List<(Packs, Payment)>,
  first: u32,
  second: u32,
) {
  item = bought(purchases)
  midway = item.counted(Quantity.units(first % (item.had().units + 1))) else never
  next = Item { id: item.id, lots: midway.leftovers() }
  expect next.had() == midway.left() and next.value_had() == midway.value_left()

  left = Quantity.units(second % (next.had().units + 1))
  expect next.counted(left)?.value_left() == item.counted(left)?.value_left()
}

// ## The whole cupboard

fn beans_and(other_had: Value) -> Cupboard {
  Cupboard { items: [bought([(2, 20), (3, 36)])], other_had }
}

fn beans_left(left: Quantity?, other: Value? = none) -> Count {
  Count { rows: [Row { item_id: "beans", left }], other }
}

test "the closing stock is the sum of the rows" {
  counted = beans_and(4).counted(beans_left(3.5, other: 3))
  expect counted.value_left() == 44 and counted.count() == beans_left(3.5, other: 3)
  expect beans_and(0).counted(beans_left(3.5)).value_left() == 41
}

test "a count has one row for each item, and none is blank or too much" {
  expect beans_and(0).counted(each(Count {}, beans_left(none), beans_left(5.01))) fails :item(0)
  expect beans_and(4).counted(beans_left(1)) fails :other_is_blank
  expect beans_and(4).counted(beans_left(1, other: 4.01)) fails :too_much_other
  expect Cupboard { items: [], other_had: 0 }.counted(Count {}) fails :other_is_blank

  extra = Row { item_id: each("beans", "tea"), left: 1 }
  expect beans_and(0).counted(Count { rows: beans_left(1).rows + [extra] }) fails :extra_rows
}

test "when the purchases change, what was entered stays, if it still fits" {
  earlier = beans_and(4).counted(beans_left(3.5, other: 3))
  tea = Item { ..bought([(1, 5)]), id: "tea" }
  cheaper = Cupboard { items: [bought([(2, 20), (3, 30)]), tea], other_had: 3 }
  expect cheaper.counted_as(earlier) is some(now)
    and now.items.map(it => it.left()) == [3.5, 0]
    and now.value_left() == 38

  too_little = each(
    Cupboard { ..cheaper, other_had: 2.99 },
    Cupboard { ..cheaper, items: [bought([(3, 30)])] },
    Cupboard { ..cheaper, items: [tea] },
  )
  expect too_little.counted_as(earlier) is none
}
