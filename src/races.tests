// What happens when people act at once, or when the network or the server fails under them. Every
// race goes here, so that `stet test --for 1m src/races.tests` tries them all in more orders.
import tasks
import test_tabs { css }
import server/scenarios { Call, Reply, TestClient, kill, start, wait }
import ../share/money { Value }
import ./account { joined }
import ./balances { balance_of }
import ./counts { books_seen_by, count, count_packs, counting, in_packs, recounting, worth }
import ./cups { drink, newest_cup_id }
import ./history
import ./listed_purchases { Details, ListedPurchase }
import ./main { play }
import ./office { after_three_counts }
import ./people { id_of, keeper, listed_person, member }
import ./purchases { buy, buy_items, buy_packs, correcting, moving, newest_purchase, removing }
import ./repayments { is_under_who_paid }

with scenarios

// Sends two calls at once, and tries them in many orders.
fn race(first: Call, second: Call) -> (Reply, Reply) {
  racing = [first, second]
  replies = simulate(only: [], () => tasks.map_index(2, i => racing[i].send()))
  (replies[0], replies[1])
}

// How many of a member's cups the first period charged for, and how many are still open.
fn cups_of(drinker: TestClient) -> (Int, Int) {
  charged = drinker.send(Server.history.report(1)).shares.sum(share => share.cups)
  (charged, drinker.send(Server.cups.mine()).count)
}

test "cups that race a count each land in exactly one period" {
  play(() => {
    kim = keeper("kim")
    drinkers = ["ann", "bo", "cy"].map(name => member(name))
    buy(kim, 10)
    drink(kim)
    saving = counting(kim, worth(3))
    simulate(only: [], () => {
      _ = tasks.map_index(4, i => if i == 3 { kim.send(saving) } else { drink(drinkers[i], 3) })
    })

    for drinker in drinkers {
      (charged, open) = cups_of(drinker)
      expect charged + open == 3
    }

    expect kim.send(Server.history.report(1)).shares.sum(share => share.charge) == 7
  })
}

test "a cup that's taken back during a count is either charged or gone" {
  play(() => {
    (kim, ann) = (keeper("kim"), member("ann"))
    drink(ann)
    (taken_back, _) = race(
      ann.new_call(Server.cups.take_back(newest_cup_id(ann))),
      kim.new_call(counting(kim, worth(0))),
    )
    expect cups_of(ann) == if taken_back.status() == 200 { (0, 0) } else { (1, 0) }
  })
}

test "two keepers who save at once close one period" {
  play(() => {
    keepers = [keeper("kim"), keeper("lee")]
    saving = counting(keepers[0], worth(0))
    replies = simulate(only: [], () => tasks.map_index(2, i => keepers[i].post_call(saving)))
    expect replies.count(reply => reply.status() == 200) == 1
    expect books_seen_by(keepers[0]).number == 2
  })
}

test "a tap that's still on its way during a count is recorded once" with test_tabs {
  play(() => {
    (kim, ann) = (keeper("kim"), member("ann"))
    tab = ann.open_tab("/")
    arrives_first = each(true, false)
    tab.set_network(
      if arrives_first { each(:lost_reply(1), :repeat(5s)) } else { :late_request(5s) },
      only: "/_calls/cups/add",
    )
    tab.click("I had a cup")
    count(kim, 0)
    wait(45s)
    expect cups_of(ann) == if arrives_first { (1, 0) } else { (0, 1) }
  })
}

test "a tap that's sent again after a count and a restart isn't a second cup" {
  play(() => {
    (kim, ann) = (keeper("kim"), member("ann"))
    same_tap = ann.with_header("idempotency-key", "first-cup")
    drink(same_tap)
    count(kim, 0)
    kill()
    start([])
    drink(same_tap)
    expect cups_of(ann) == (1, 0)
  })
}

test "a count is saved once and whole, even if the server crashes or its disk fails" {
  set_time_limit(2m)
  play(() => {
    (kim, ann) = (keeper("kim"), member("ann"))
    buy(kim, 10)
    drink(ann)
    saving = counting(kim, worth(3))
    same_press = kim.with_header("idempotency-key", "first-count")
    _ = simulate(() => same_press.post_call(saving))
    same_press.send(saving)
    expect books_seen_by(kim).number == 2 and ann.send(Server.balances.mine()).balance == -7
  })
}

test "a purchase is credited once, whatever the network does" with test_tabs {
  play(() => {
    tab = after_three_counts().bo.open_tab("/")
    tab.click("Record a purchase")
    tab.type("What it is", "Filters")
    tab.type("Amount paid", "3")
    tab.set_network(
      each(:lost_request(1), :lost_reply(1), :repeat(5s)),
      only: "/_calls/purchases/add",
    )
    tab.click("Save purchase")
    wait(45s)
    expect tab.texts(css(".balance")) == ["−$5.32"]
  })
}

test "a tap that can't be saved says so, and adds no mark" with test_tabs {
  play(() => {
    tab = member("ann").open_tab("/")
    tab.set_network(:offline)
    tab.click("I had a cup")
    wait(1m)
    expect tab.is_visible("0 cups") and tab.has_text(css("body"), "The server can't be reached")
  })
}

// ## Corrections

// Kim has bought 30 of beans and 6 of milk, and counted 20, so the first period cost 16. She had
// all of its cups. Lee has had the second period's only cup.
fn after_one_count(cups: Int) -> (TestClient, TestClient) {
  (kim, lee) = (keeper("kim"), keeper("lee"))
  buy(kim, 30)
  buy(kim, 6, "Milk")
  drink(kim, cups)
  count(kim, 20)
  drink(lee)
  (kim, lee)
}

// A change to the newest purchase, and what its buyer is then credited with.
table Change | credit: Value {
  reprice    | 9
  remove     | 0
}

fn Change.call(self, person: TestClient) -> Call {
  purchase = newest_purchase(person)
  match self {
    :reprice =>
      person.new_call(correcting(purchase, Details { ..purchase.details, amount: @credit }))
    :remove => person.new_call(removing(purchase))
  }
}

test "of a count's correction and the next count, only the first to arrive is saved" {
  play(() => {
    (kim, lee) = after_one_count(1)
    recount = recounting(1, worth(20), worth(15))
    (corrected, counted) = race(kim.new_call(recount), lee.new_call(counting(lee, worth(18))))
    if corrected.status() == 200 {
      expect counted.contains("changed while you were counting")
      expect balance_of(kim) == 15 and balance_of(lee) == 0 and books_seen_by(kim).opening == 15
    } else {
      expect counted.status() == 200 and corrected.contains("that count is final")
      expect balance_of(kim) == 20 and balance_of(lee) == -2 and books_seen_by(kim).opening == 18
    }
  })
}

test "a counted purchase that's changed during the next count is charged afresh, or left alone" {
  play(() => {
    ((kim, lee), change) = (after_one_count(1), each(Change.reprice, :remove))
    (corrected, counted) = race(change.call(kim), lee.new_call(counting(lee, worth(18))))
    expect counted.status() == 200 and balance_of(kim) == 20 and balance_of(lee) == -2

    first = kim.send(Server.history.report(1))
    listed = first.purchases.sum(it => it.details.amount)
    if corrected.status() == 200 {
      expect listed == 30 + change.credit and first.shares[0].charge == 10 + change.credit
    } else {
      expect corrected.contains("only until the next count")
      expect listed == 36 and first.shares[0].charge == 16
    }
  })
}

test "a cost that's passed forward can't change under the next count" {
  play(() => {
    ((kim, lee), change) = (after_one_count(0), each(Change.reprice, :remove))
    (corrected, counted) = race(change.call(kim), lee.new_call(counting(lee, worth(18))))
    if corrected.status() == 200 {
      expect counted.contains("changed while you were counting")
      expect balance_of(kim) == 30 + change.credit
        and books_seen_by(kim).carried_in == 10 + change.credit
    } else {
      expect counted.status() == 200 and corrected.contains("only until the next count")
      expect balance_of(kim) == 36 and balance_of(lee) == -18
    }
  })
}

test "a member's correction either stops a count, or comes too late" {
  play(() => {
    (kim, ann) = (keeper("kim"), member("ann"))
    buy(ann, 30)
    drink(kim)
    beans = newest_purchase(ann)
    correction = correcting(beans, Details { ..beans.details, amount: 25 })
    (corrected, counted) = race(ann.new_call(correction), kim.new_call(counting(kim, worth(20))))
    if corrected.status() == 200 {
      expect counted.contains("changed while you were counting")
      expect balance_of(ann) == 25 and balance_of(kim) == 0
    } else {
      expect counted.status() == 200 and corrected.contains("has been counted")
      expect balance_of(ann) == 30 and balance_of(kim) == -10
    }
  })
}

test "two corrections that would together leave stock unexplained aren't both saved" {
  play(() => {
    (kim, lee) = after_one_count(1)
    (recounted, removed) =
      race(kim.new_call(recounting(1, worth(20), worth(33))), Change.remove.call(lee))
    charge = kim.send(Server.history.report(1)).shares[0].charge
    if recounted.status() == 200 {
      expect removed.contains("can't find more") and charge == 3
    } else {
      expect removed.status() == 200 and recounted.contains("can't find more") and charge == 10
    }
  })
}

test "a counted purchase and its charges change together, even if the server crashes" {
  set_time_limit(2m)
  play(() => {
    (kim, _) = after_one_count(1)
    repricing = Change.reprice.call(kim)
    reply = simulate(() => repricing.send())
    amount = newest_purchase(kim).details.amount
    expect amount == 9 or (amount == 6 and reply.end is not :status(200))
    expect kim.send(Server.history.report(1)).shares[0].charge == 10 + amount
  })
}

// ## Packs

// Kim has bought four packs for 20, had a cup, and counted two.
fn after_counting_packs() -> (TestClient, TestClient) {
  (kim, lee) = (keeper("kim"), keeper("lee"))
  buy_packs(kim, 4, "Beans", 20)
  drink(kim)
  count_packs(kim, [("beans", 2)])
  (kim, lee)
}

fn halving_the_packs(person: TestClient) -> Call {
  beans = newest_purchase(person)
  person.new_call(correcting(beans, Details { ..beans.details, packs: 2 }))
}

test "packs that are left over can't change their value under the next count" {
  play(() => {
    (kim, lee) = after_counting_packs()
    saving = lee.new_call(counting(lee, in_packs([("beans", 1)])))
    (corrected, counted) = race(halving_the_packs(kim), saving)
    if corrected.status() == 200 {
      expect counted.contains("changed while you were counting")
      expect balance_of(kim) == 20 and books_seen_by(kim).opening == 20
    } else {
      expect counted.status() == 200 and corrected.contains("only until the next count")
      expect balance_of(kim) == 10 and books_seen_by(kim).opening == 5
    }
  })
}

test "two corrections that would together leave packs unexplained aren't both saved" {
  play(() => {
    (kim, lee) = after_counting_packs()
    recount = recounting(1, in_packs([("beans", 2)]), in_packs([("beans", 3)]))
    (recounted, corrected) = race(kim.new_call(recount), halving_the_packs(lee))
    if recounted.status() == 200 {
      expect corrected.contains("can't find more") and balance_of(kim) == 15
    } else {
      expect corrected.status() == 200
        and recounted.contains("from 0 to 2")
        and balance_of(kim) == 20
    }
  })
}

test "of two people who add the last item at once, one is refused" {
  set_time_limit(2m)
  play(() => {
    (ann, bo) = (member("ann"), member("bo"))
    buy_items(ann, 99)
    too_many = "A period can't have more than 100 items"
    (first, second) = race(
      ann.new_call(Server.purchases.add(Details { description: "Cocoa", amount: 1, packs: 1 })),
      bo.new_call(Server.purchases.add(Details { description: "Milk", amount: 1, packs: 1 })),
    )
    expect (first.status() == 200 and second.contains(too_many))
      or (second.status() == 200 and first.contains(too_many))
  })
}

// ## Moves and removals

// Lee has then recorded 8 of tea, which was in the cupboard before the count.
fn with_a_late_receipt() -> (TestClient, TestClient, ListedPurchase) {
  (kim, lee) = after_one_count(1)
  buy(lee, 8, "Tea")
  (kim, lee, newest_purchase(kim))
}

test "two keepers who move a purchase at once move it once" {
  play(() => {
    (kim, lee) = (keeper("kim"), keeper("lee"))
    for _ in 0..2 { count(kim, 0) }
    buy(lee, 8)
    move = moving(newest_purchase(kim))
    (first, second) = race(kim.new_call(move), lee.new_call(move))
    expect (first.status() == 200 and second.contains("is final"))
      or (second.status() == 200 and first.contains("is final"))
    expect kim.send(Server.history.list()).map(it => it.cost) == [0, 8] and balance_of(lee) == 8
  })
}

test "of a move and the next count, only the first to arrive is saved" {
  play(() => {
    (kim, lee, tea) = with_a_late_receipt()
    (moved, counted) = race(kim.new_call(moving(tea)), lee.new_call(counting(lee, worth(18))))
    if moved.status() == 200 {
      expect counted.contains("changed while you were counting")
      expect balance_of(kim) == 12 and balance_of(lee) == 8
    } else {
      expect counted.status() == 200 and moved.contains("is final")
      expect balance_of(kim) == 20 and balance_of(lee) == -2
    }
  })
}

test "a member's correction or removal either stops a move, or comes too late" {
  play(() => {
    ((kim, _), ann, change) = (after_one_count(1), member("ann"), each(Change.reprice, :remove))
    buy(ann, 8, "Tea")
    (moved, corrected) = race(kim.new_call(moving(newest_purchase(kim))), change.call(ann))
    if moved.status() == 200 {
      expect corrected.contains(
        if change is :remove { "moved to period 1" } else { "has been counted" }
      )
      expect balance_of(kim) == 12 and balance_of(ann) == 8
    } else {
      expect corrected.status() == 200
        and moved.contains(if change is :remove { "has been removed" } else { "changed" })
      expect balance_of(kim) == 20 and balance_of(ann) == change.credit
    }
  })
}

test "a move and a correction of the count are both saved, in either order" {
  play(() => {
    (kim, lee, tea) = with_a_late_receipt()
    (moved, recounted) =
      race(kim.new_call(moving(tea)), lee.new_call(recounting(1, worth(20), worth(15))))
    expect moved.status() == 200 and recounted.status() == 200
    expect balance_of(kim) == 7 and balance_of(lee) == 8 and books_seen_by(kim).opening == 15
  })
}

test "a purchase and its charges move together, even if the server crashes" {
  set_time_limit(2m)
  play(() => {
    (kim, lee, tea) = with_a_late_receipt()
    call = kim.new_call(moving(tea))
    reply = simulate(() => call.send())
    still_open = books_seen_by(kim).bought
    expect still_open == 0 or (still_open == 8 and reply.end is not :status(200))
    expect balance_of(kim) == 12 + still_open and balance_of(lee) == 8
  })
}

test "of a removal and a count or a move, only the first to arrive is saved" {
  play(() => {
    (kim, lee) = (keeper("kim"), keeper("lee"))
    drink(lee)
    count(lee, 0)
    drink(lee)
    buy(kim, 9)
    beans = newest_purchase(kim)
    rival = each(counting(lee, worth(0)), moving(beans))
    (removed, other) = race(kim.new_call(removing(beans)), lee.new_call(rival))
    if removed.status() == 200 {
      expect other.status() != 200 and balance_of(kim) == 0 and balance_of(lee) == 0
    } else {
      expect other.status() == 200 and removed.contains("so it wasn't removed")
      expect balance_of(kim) == 9 and balance_of(lee) == -9
    }
  })
}

// ## Newcomers

test "of two keepers who press at once, just one decides" {
  play(() => {
    (kim, lee, _) = (keeper("kim"), keeper("lee"), joined("mal"))
    id = id_of(kim, "mal")
    (letting, turning) =
      race(kim.new_call(Server.people.let_in(id)), lee.new_call(Server.people.turn_away(id)))
    if letting.status() == 200 {
      expect turning.contains("has been let in")
      expect is_under_who_paid(kim, "mal") and not listed_person(kim, "mal").is_disabled
    } else {
      expect turning.status() == 200 and letting.contains("has been turned away")
      expect not is_under_who_paid(kim, "mal") and listed_person(kim, "mal").is_disabled
    }
  })
}
