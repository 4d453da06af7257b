// Moving a late purchase to the period before. The figures were worked out by hand.
import test_tabs { becomes_true, css, role }
import server/scenarios { TestClient, wait }
import ./balances { balance_of }
import ./counts { books_seen_by, count, count_packs }
import ./cups { drink }
import ./history { charges_in }
import ./listed_purchases { Details }
import ./main { play }
import ./people { keeper, member }
import ./purchases {
  buy, buy_packs, check_move_refused, correct_purchase, move_purchase, newest_purchase,
  remove_purchase,
}
import ./screens { ask_to_move, confirm_move, refusals_of, rows_of, values_of }

with scenarios

test "a moved purchase keeps its buyer, description, amount, packs and date" {
  play(() => {
    (kim, bo) = (keeper("kim"), member("bo"))
    count(kim, 0)
    wait(24h)
    buy_packs(bo, 3, "Beans", 36)
    beans = newest_purchase(kim)
    wait(24h)
    move_purchase(kim, beans)
    expect kim.send(Server.history.report(1)).purchases
        .map(it => (it.id, it.buyer, it.details, it.at))
      == [(beans.id, beans.buyer, beans.details, beans.at)]
    expect kim.send(Server.counts.sheet()).purchases.is_empty() and balance_of(bo) == 36
  })
}

test "an item that's new to the period has none left, and a cost is passed forward" {
  play(() => {
    (kim, ann, bo) = (keeper("kim"), member("ann"), member("bo"))
    buy(ann, 4, "Sugar")
    count(kim, 3)
    buy_packs(bo, 2, "Tea", 6)
    move_purchase(kim, newest_purchase(kim))
    items = copy kim.send(Server.history.report(1)).stock.cupboard.items
    expect items.map(it => (it.id, it.had(), it.left())) == [("tea", 2, 0)]
    expect books_seen_by(kim).carried_in == 7

    drink(bo)
    expect kim.send(Server.counts.sheet()).stock.cupboard.items.is_empty()
    count(kim, 3)
    expect charges_in(2, bo) == [7] and balance_of(bo) == -1
  })
}

test "within their new period, packs are used in the order of recording, and not of moving" {
  play(() => {
    (kim, ann) = (keeper("kim"), member("ann"))
    buy_packs(ann, 1, "Beans", 10)
    count_packs(kim, [("beans", 1)])
    buy_packs(ann, 1, "beans", 12)
    earlier = newest_purchase(kim)
    buy_packs(ann, 1, "BEANS", 15)

    // The item is spelled as in the purchase that will be used last.
    move_purchase(kim, newest_purchase(kim))
    expect books_seen_by(kim).opening == 15 and ann.send(Server.purchases.item_names()) == ["beans"]
    move_purchase(kim, earlier)
    expect books_seen_by(kim).opening == 15 and ann.send(Server.purchases.item_names()) == ["BEANS"]
  })
}

test "a statement has a moved purchase in its new period, before that period's charge" {
  play(() => {
    (kim, bo) = (keeper("kim"), member("bo"))
    buy(bo, 5, "Milk")
    drink(bo)
    count(kim, 0)
    wait(24h)
    buy(bo, 4, "Sugar")
    buy(bo, 30, "Beans")
    beans = newest_purchase(kim)
    move_purchase(kim, beans)
    lines = copy bo.send(Server.balances.statement(none)).lines
    expect lines.map(line => (line.text, line.balance)) == [
      ("Bought: Milk", 5),
      ("Bought: Beans", 35),
      ("1 cup in period 1", 0),
      ("Bought: Sugar", 4),
    ]
    expect lines[1].at == beans.at
  })
}

test "a moved purchase is corrected or removed as any counted one is" {
  play(() => {
    (kim, bo) = (keeper("kim"), member("bo"))
    drink(kim)
    count(kim, 0)
    buy(bo, 30)
    move_purchase(kim, newest_purchase(kim))
    expect correct_purchase(bo, newest_purchase(bo), it => Details { ..it, amount: 32 }) fails e
      and e.message.contains("has been counted")
    correct_purchase(kim, newest_purchase(kim), it => Details { ..it, amount: 32 })
    expect balance_of(kim) == -32 and balance_of(bo) == 32

    beans = newest_purchase(kim)
    remove_purchase(kim, beans)
    expect balance_of(kim) == 0 and balance_of(bo) == 0
    check_move_refused(kim, "has been removed", () => move_purchase(kim, beans))
  })
}

test "only a keeper moves a purchase, and there's no period before the first" {
  play(() => {
    (kim, ann) = (keeper("kim"), member("ann"))
    buy(ann, 5, "Milk")
    milk = newest_purchase(kim)
    check_move_refused(kim, "no period before", () => move_purchase(kim, milk))
    count(kim, 0)
    check_move_refused(kim, "no period before", () => move_purchase(kim, milk))

    buy(ann, 4, "Sugar")
    check_move_refused(kim, "Only a keeper", () => move_purchase(ann, newest_purchase(ann)))
  })
}

test "a purchase can't be moved into a period that's final" {
  play(() => {
    kim = keeper("kim")
    for _ in 0..2 { count(kim, 0) }
    buy(kim, 30)
    beans = newest_purchase(kim)
    if each(true, false) { move_purchase(kim, beans) } else { count(kim, 0) }
    check_move_refused(kim, "the period before it is final", () => move_purchase(kim, beans))
  })
}

test "a purchase that has changed since the keeper saw it isn't moved" {
  play(() => {
    (kim, bo) = (keeper("kim"), member("bo"))
    count(kim, 0)
    buy(bo, 30)
    beans = newest_purchase(kim)
    changed = each(
      Details { ..beans.details, amount: 32 },
      Details { ..beans.details, packs: 2 },
      Details { ..beans.details, description: "Tea" },
    )
    correct_purchase(bo, beans, _ => changed)
    check_move_refused(kim, "changed", () => move_purchase(kim, beans))
  })
}

test "a move can give a buyer 500 purchases in a period, but no more" {
  set_time_limit(5m)
  play(() => {
    (kim, ann) = (keeper("kim"), member("ann"))
    for _ in 0..499 { buy(ann, 1) }
    count(kim, 0)
    buy(ann, 1)
    move_purchase(kim, newest_purchase(kim))
    buy(ann, 1)
    check_move_refused(
      kim,
      "more than 500 purchases",
      () => move_purchase(kim, newest_purchase(kim)),
    )

    // The limit is the buyer's own.
    buy(kim, 1)
    move_purchase(kim, newest_purchase(kim))
    expect kim.send(Server.history.report(1)).costs.bought == 501
  })
}

// ## Through the page

test "a keeper is asked first, and the late receipt is then charged to the right drinkers"
    with test_tabs {
  set_time_limit(2m)
  play(() => {
    (kim, ann, bo) = (keeper("kim"), member("ann"), member("bo"))
    buy(ann, 5, "Milk")
    drink(ann, 100)
    count(kim, 0)
    expect kim.send(Server.history.report(1)).summary.price == 0.05
    wait(24h)
    buy(bo, 30)

    tab = kim.open_tab(each("/count", "/supplies"))
    ask_to_move(tab, "Beans")
    expect tab.has_text(css("dialog"), "Move “Beans” to period 1?")
      and tab.has_text(css("dialog"), "The $30.00 that bo paid")
    tab.click("Cancel")
    expect books_seen_by(kim).bought == 30

    ask_to_move(tab, "Beans")
    confirm_move(tab)
    expect tab.is_visible("Moved to period 1.")
      and not tab.is_visible("Move Beans to the period before")
    tab.visit("/prices/1")
    expect tab.texts(css(".purchases li")) == ["Beans bo, Mar 2 $30.00", "Milk ann, Mar 1 $5.00"]
    expect tab.texts(css(".receipt dd")) == ["$0.00", "$35.00", "$0.00", "$35.00", "100", "$0.35"]
    expect tab.has_text(css("main"), "Corrected by kim on Mar 2")
    expect balance_of(ann) == -30 and balance_of(bo) == 30
    tab.visit("/count")
    expect tab.is_visible("No purchases in this period.")
  })
}

test "the packs that were counted are valued afresh, and the count can then be corrected"
    with test_tabs {
  play(() => {
    (kim, ann, bo) = (keeper("kim"), member("ann"), member("bo"))
    buy_packs(ann, 2, "Beans", 20)
    drink(ann, 10)
    drink(bo, 30)
    count_packs(kim, [("beans", 1.5)])
    expect books_seen_by(kim).opening == 15
    buy_packs(bo, 3, "Beans", 36)

    tab = kim.open_tab("/count")
    ask_to_move(tab, "Beans")
    confirm_move(tab)
    expect rows_of(tab) == ["Beans At most 1.5"] and books_seen_by(kim).opening == 18
    tab.visit("/prices/1")
    expect tab.texts(css(".items tbody tr > *"))
      == ["Beans", "0", "5", "3.5", "1.5", "$38.00", "$18.00"]
    expect tab.texts(css(".charges li")) == ["bo 30 of 40 cups $28.50", "ann 10 of 40 cups $9.50"]

    tab.click("Correct the count")
    tab.type("Beans", "3.5")
    tab.click("Save correction")
    expect books_seen_by(kim).opening == 41
    expect tab.texts(css(".charges li")) == ["bo 30 of 40 cups $11.25", "ann 10 of 40 cups $3.75"]
  })
}

test "moved packs are used before any that were bought in the period they left" with test_tabs {
  play(() => {
    (kim, ann, bo) = (keeper("kim"), member("ann"), member("bo"))
    buy_packs(ann, 1, "Beans", 10)
    drink(ann)
    count_packs(kim, [("beans", 1)])
    buy_packs(ann, 1, "Beans", 12)
    buy_packs(bo, 1, "Beans", 15)
    move_purchase(kim, newest_purchase(kim))
    expect kim.send(Server.history.report(1)).costs.closing == 15 and charges_in(1, ann) == [10]

    tab = kim.open_tab("/count")
    expect rows_of(tab) == ["Beans At most 2"]
    tab.type("Beans", "2")
    expect values_of(tab) == ["$27.00", "$27.00"]
    tab.type("Beans", "1")
    expect values_of(tab) == ["$12.00", "$12.00"]
  })
}

fn offers_a_move(person: TestClient, address: Str) -> Bool {
  person.open_tab(address).count(css("button[aria-label^=Move]")) > 0
}

test "the move is only offered to a keeper, for the open period's purchases, after a count"
    with test_tabs {
  play(() => {
    (kim, ann) = (keeper("kim"), member("ann"))
    buy(ann, 5, "Milk")
    expect not offers_a_move(kim, "/supplies") and not offers_a_move(kim, "/count")
    count(kim, 0)
    expect not offers_a_move(kim, "/supplies") and not offers_a_move(kim, "/prices/1")
    buy(ann, 4, "Sugar")
    expect offers_a_move(kim, "/supplies") and not offers_a_move(ann, "/supplies")
    count(kim, 0)
    expect not offers_a_move(kim, "/supplies") and not offers_a_move(kim, "/prices/2")
  })
}

test "a correction stops a move that's being asked about, and a move stops a count" with test_tabs {
  play(() => {
    (kim, lee, bo) = (keeper("kim"), keeper("lee"), member("bo"))
    count(kim, 0)
    buy(bo, 30)
    (tab, delay) = (kim.open_tab(each("/count", "/supplies")), each(0s, 5s))
    ask_to_move(tab, "Beans")
    correct_purchase(bo, newest_purchase(bo), it => Details { ..it, amount: 32 })
    wait(delay)  // The page may have heard of it, or not.
    confirm_move(tab)
    expect tab.has_text(css("body"), "changed") and books_seen_by(kim).bought == 32

    lees_tab = lee.open_tab("/count")
    lees_tab.type("Value of what's left", "0.00")
    ask_to_move(tab, "Beans")
    expect tab.has_text(css("dialog"), "$32.00")
    confirm_move(tab)
    expect kim.send(Server.history.report(1)).costs.bought == 32

    wait(delay)
    lees_tab.click("Save the count")
    expect refusals_of(lees_tab).size == 1 and refusals_of(lees_tab)[0].contains("changed")
    expect lees_tab.value("Value of what's left") == "0.00" and books_seen_by(lee).number == 2
  })
}

test "a keeper is told that a move was saved, even if its reply is lost" with test_tabs {
  play(() => {
    kim = keeper("kim")
    count(kim, 0)
    buy(kim, 30)
    tab = kim.open_tab(each("/count", "/supplies"))
    ask_to_move(tab, "Beans")
    tab.set_network(:lost_reply(2), only: "/_calls/purchases/move")
    confirm_move(tab)
    expect becomes_true(45s, () => tab.is_visible("Moved to period 1."))
    expect books_seen_by(kim).carried_in == 30
  })
}

test "a count's correction can still be saved after a move has brought a row" with test_tabs {
  play(() => {
    (kim, lee) = (keeper("kim"), keeper("lee"))
    buy_packs(kim, 2, "Beans", 20)
    count_packs(kim, [("beans", 1)])
    buy_packs(lee, 2, "Apples", 6)
    tab = kim.open_tab("/prices/1")
    tab.click("Correct the count")
    tab.type("Beans", "1.5")
    move_purchase(lee, newest_purchase(lee))
    wait(5s)
    tab.click("Save correction")
    expect books_seen_by(kim).opening == 10
    expect tab.value("Apples") == "0.00" and tab.value("Beans") == "1.5"
    tab.click("Save correction")
    expect books_seen_by(kim).opening == 15
  })
}

// This measures the page, so it runs in Chromium.
test "the three buttons and the question fit on a phone" with test_tabs {
  set_time_limit(5m)
  play(() => {
    (kim, ann) = (keeper("kim"), member("ann"))
    count(kim, 0)
    description = each(Text("Sugar"), "W".repeat(80))
    buy_packs(ann, 999, description, 10_000)
    tab = kim.open_tab("/")
    tab.resize(390, 800)
    for link in ["Supplies", "Count"] {
      tab.click(role(:link, link))
      buttons = tab.bounding_boxes(css(".row-buttons button"))
      expect buttons.size == 3
        and buttons.all(it => it.y == buttons[0].y and 0.0 <= it.x <= 390.0 - it.width)
      expect not tab.overflows_horizontally(css("html, .purchases, .row-buttons"))
      ask_to_move(tab, description)
      expect not tab.overflows_horizontally(css("html, dialog, dialog *"))
      tab.click("Cancel")
    }
  })
}
