// Moving a late purchase to the period before. The figures were worked out by hand.
import calls { CallError, Seen }
import server/scenarios { TestClient, wait }
import ./balances
import ./counts { books_seen_by, count }
import ./cups { drink }
import ./history
import ./main { play }
import ./pack_corrections { charges_in }
import ./packs { count_packs }
import ./people { keeper, member }
import ./purchases { Details, buy, buy_packs, correct_purchase, move_purchase, newest_purchase }
import ./races { balance_of }

with scenarios

// Expects a move to be refused with these words, and to leave every period as it was.
pub fn check_refused(kim: TestClient, words: Str, move: fn() fails CallError) {
  (sheet, periods) = (kim.send(Server.counts.sheet()), kim.send(Server.history.list()))
  expect move() fails e and e.message.contains(words)
  expect kim.send(Server.counts.sheet()) == sheet and kim.send(Server.history.list()) == periods
}

test "a moved purchase keeps its buyer, description, amount, packs and date" {
  play(() => {
    (kim, bo) = (keeper("kim"), member("bo"))
    count(kim, 0)
    wait(24h)
    buy_packs(bo, 3, "Beans", 36)
    beans = newest_purchase(kim)
    wait(24h)
    move_purchase(kim, beans)
    expect kim.send(Server.history.report(1)).purchases
        .map(it => (it.id, it.buyer, it.details, it.at))
      == [(beans.id, beans.buyer, beans.details, beans.at)]
    expect kim.send(Server.counts.sheet()).purchases.is_empty() and balance_of(bo) == 36
  })
}

test "an item that's new to the period has none left, and a cost is passed forward" {
  play(() => {
    (kim, ann, bo) = (keeper("kim"), member("ann"), member("bo"))
    buy(ann, 4, "Sugar")
    count(kim, 3)
    buy_packs(bo, 2, "Tea", 6)
    move_purchase(kim, newest_purchase(kim))
    items = copy kim.send(Server.history.report(1)).stock.cupboard.items
    expect items.map(it => (it.id, it.had(), it.left())) == [("tea", 2, 0)]
    expect books_seen_by(kim).carried_in == 7

    drink(bo)
    expect kim.send(Server.counts.sheet()).stock.cupboard.items.is_empty()
    count(kim, 3)
    expect charges_in(2, bo) == [7] and balance_of(bo) == -1
  })
}

test "within their new period, packs are used in the order of recording, and not of moving" {
  play(() => {
    (kim, ann) = (keeper("kim"), member("ann"))
    buy_packs(ann, 1, "Beans", 10)
    count_packs(kim, [("beans", 1)])
    buy_packs(ann, 1, "beans", 12)
    earlier = newest_purchase(kim)
    buy_packs(ann, 1, "BEANS", 15)

    // The item is spelled as in the purchase that will be used last.
    move_purchase(kim, newest_purchase(kim))
    expect books_seen_by(kim).opening == 15 and ann.send(Server.purchases.item_names()) == ["beans"]
    move_purchase(kim, earlier)
    expect books_seen_by(kim).opening == 15 and ann.send(Server.purchases.item_names()) == ["BEANS"]
  })
}

test "a statement has a moved purchase in its new period, before that period's charge" {
  play(() => {
    (kim, bo) = (keeper("kim"), member("bo"))
    buy(bo, 5, "Milk")
    drink(bo)
    count(kim, 0)
    wait(24h)
    buy(bo, 4, "Sugar")
    buy(bo, 30, "Beans")
    beans = newest_purchase(kim)
    move_purchase(kim, beans)
    lines = copy bo.send(Server.balances.statement(none)).lines
    expect lines.map(line => (line.text, line.balance)) == [
      ("Bought: Milk", 5),
      ("Bought: Beans", 35),
      ("1 cup in period 1", 0),
      ("Bought: Sugar", 4),
    ]
    expect lines[1].at == beans.at
  })
}

test "a moved purchase is corrected or removed as any counted one is" {
  play(() => {
    (kim, bo) = (keeper("kim"), member("bo"))
    drink(kim)
    count(kim, 0)
    buy(bo, 30)
    move_purchase(kim, newest_purchase(kim))
    expect correct_purchase(bo, newest_purchase(bo), it => Details { ..it, amount: 32 }) fails e
      and e.message.contains("has been counted")
    correct_purchase(kim, newest_purchase(kim), it => Details { ..it, amount: 32 })
    expect balance_of(kim) == -32 and balance_of(bo) == 32

    beans = newest_purchase(kim)
    kim.send(Server.purchases.remove(beans.id, Seen.of(beans.details)))
    expect balance_of(kim) == 0 and balance_of(bo) == 0
    check_refused(kim, "has been removed", () => move_purchase(kim, beans))
  })
}

test "only a keeper moves a purchase, and there's no period before the first" {
  play(() => {
    (kim, ann) = (keeper("kim"), member("ann"))
    buy(ann, 5, "Milk")
    milk = newest_purchase(kim)
    check_refused(kim, "no period before", () => move_purchase(kim, milk))
    count(kim, 0)
    check_refused(kim, "no period before", () => move_purchase(kim, milk))

    buy(ann, 4, "Sugar")
    check_refused(kim, "Only a keeper", () => move_purchase(ann, newest_purchase(ann)))
  })
}

test "a purchase can't be moved into a period that's final" {
  play(() => {
    kim = keeper("kim")
    for _ in 0..2 { count(kim, 0) }
    buy(kim, 30)
    beans = newest_purchase(kim)
    if each(true, false) { move_purchase(kim, beans) } else { count(kim, 0) }
    check_refused(kim, "the period before it is final", () => move_purchase(kim, beans))
  })
}

test "a purchase that has changed since the keeper saw it isn't moved" {
  play(() => {
    (kim, bo) = (keeper("kim"), member("bo"))
    count(kim, 0)
    buy(bo, 30)
    beans = newest_purchase(kim)
    changed = each(
      Details { ..beans.details, amount: 32 },
      Details { ..beans.details, packs: 2 },
      Details { ..beans.details, description: "Tea" },
    )
    correct_purchase(bo, beans, _ => changed)
    check_refused(kim, "changed", () => move_purchase(kim, beans))
  })
}

test "a move can give a buyer 500 purchases in a period, but no more" {
  set_time_limit(5m)
  play(() => {
    (kim, ann) = (keeper("kim"), member("ann"))
    for _ in 0..499 { buy(ann, 1) }
    count(kim, 0)
    buy(ann, 1)
    move_purchase(kim, newest_purchase(kim))
    buy(ann, 1)
    check_refused(kim, "more than 500 purchases", () => move_purchase(kim, newest_purchase(kim)))

    // The limit is the buyer's own.
    buy(kim, 1)
    move_purchase(kim, newest_purchase(kim))
    expect kim.send(Server.history.report(1)).costs.bought == 501
  })
}
