// What happens to a count in packs when a purchase changes, before or after it's saved.
import test_tabs { css }
import server/scenarios { wait }
import ./balances
import ./counts { books_seen_by, count, count_packs, in_packs, recount_packs, seen_by }
import ./cups { drink }
import ./history { charges_in }
import ./listed_purchases { Details }
import ./main { play }
import ./office { Office, after_counting_beans }
import ./people { keeper, member }
import ./purchases { buy, buy_packs, correct_purchase, newest_purchase, remove_purchase }
import ./screens { refusals_of, values_of }

with scenarios

test "a counted purchase's packs are valued afresh, so long as the count still fits"
    with test_tabs {
  play(() => {
    Office { kim, bo, .. } = after_counting_beans()
    correct_purchase(kim, newest_purchase(kim), it => Details { ..it, amount: 30 })
    report = kim.send(Server.history.report(1))
    expect report.costs.closing == 35 and books_seen_by(kim).opening == 35
    expect charges_in(1, kim) == [11.25, 3.75] and bo.send(Server.balances.mine()).balance == 18.75

    beans = newest_purchase(kim)
    for wrong in [
      Details { ..beans.details, packs: 1 },
      Details { ..beans.details, packs: none },
      Details { ..beans.details, description: "Decaf" },
    ] {
      expect correct_purchase(kim, beans, _ => wrong) fails e
        and e.message.starts_with("Beans: A count can't find more")
    }

    expect remove_purchase(kim, beans) fails e
      and e.message.starts_with("Beans: A count can't find more")
    expect kim.send(Server.history.report(1)) == report

    tab = kim.open_tab("/prices/1")
    tab.click("Correct the count")
    expect tab.value("Beans") == "3.50" and values_of(tab) == ["$35.00", "$35.00"]
    tab.type("Beans", "")
    tab.click("Save correction")
    expect refusals_of(tab)
      == ["Enter the packs of Beans that are left, from 0 to 5, with up to two decimals."]
    tab.type("Beans", "2")
    tab.click("Save correction")
    expect books_seen_by(kim).opening == 20 and charges_in(1, kim) == [22.50, 7.50]
  })
}

test "a counted purchase can be given packs once “Everything else” can spare it" with test_tabs {
  play(() => {
    (kim, ann) = (keeper("kim"), member("ann"))
    buy(ann, 4, "Sugar")
    drink(ann)
    count(kim, 1)
    sugar = newest_purchase(kim)
    expect correct_purchase(kim, sugar, it => Details { ..it, packs: 2 }) fails e
      and e.message.starts_with("Everything else: A count can't find more")

    tab = kim.open_tab("/prices/1")
    tab.click("Correct the count")
    tab.type("Value at the time of the count", "0")
    tab.click("Save correction")
    tab.click("Correct Sugar")
    tab.type("Packs", "2")
    tab.click("Save correction")
    expect charges_in(1, ann) == [4]

    tab.click("Correct the count")
    expect tab.value("Sugar") == "0.00" and tab.count(css("dialog input")) == 1
    tab.type("Sugar", "0.5")
    tab.click("Save correction")
    expect charges_in(1, ann) == [3]
  })
}

test "a purchase that's given packs later keeps its place in the order" {
  play(() => {
    (kim, ann) = (keeper("kim"), member("ann"))
    buy(ann, 10)
    first = newest_purchase(ann)
    buy_packs(ann, 1, "Beans", 30)
    correct_purchase(ann, first, it => Details { ..it, description: "BEANS", packs: 1 })
    expect kim.send(Server.counts.sheet()).stock.names.values() == ["Beans"]
    count_packs(kim, [("beans", 1)])
    expect books_seen_by(kim).opening == 30
  })
}

test "changing a period's packs leaves a trace even if no money moves, but a spelling doesn't" {
  play(() => {
    kim = keeper("kim")
    for description in ["Beans", "Tea", "milk"] { buy_packs(kim, 2, description, 10) }
    count_packs(kim, [("beans", 1), ("milk", 0), ("tea", 2)])
    (before, milk, change) = (
      kim.send(Server.history.report(1)),
      newest_purchase(kim),
      each("packs", "item", "rows", "spelling", "nothing"),
    )
    match change {
      "packs" => correct_purchase(kim, milk, it => Details { ..it, packs: 3 })
      "item" => correct_purchase(kim, milk, it => Details { ..it, description: "Cream" })
      "rows" => recount_packs(kim, 1, [("beans", 2), ("milk", 0), ("tea", 1)])
      "spelling" => correct_purchase(kim, milk, it => Details { ..it, description: "Milk" })
      else => recount_packs(kim, 1, [("tea", 2), ("beans", 1), ("milk", 0)])
    }

    // A later period's spelling doesn't reach back either.
    buy_packs(kim, 1, "MILK", 1)
    after = kim.send(Server.history.report(1))
    expect after.costs == before.costs
    expect (after.correction is none) == (change is "spelling" | "nothing")
    if change == "spelling" {
      expect after.stock.names.values() == ["Beans", "Milk", "Tea"]
    }
  })
}

test "a correction can still be saved after another keeper has taken away a row" with test_tabs {
  play(() => {
    (kim, lee) = (keeper("kim"), keeper("lee"))
    buy_packs(kim, 2, "Beans", 20)
    buy_packs(kim, 2, "Tea", 6)
    count_packs(kim, [("beans", 1), ("tea", 0)])
    (tab, tea) = (kim.open_tab("/prices/1"), newest_purchase(lee))
    tab.click("Correct the count")
    tab.type("Beans", "1.5")
    tab.type("Tea", "1")
    remove_purchase(lee, tea)
    wait(5s)
    tab.click("Save correction")
    expect books_seen_by(kim).opening == 10
    tab.click("Save correction")
    expect books_seen_by(kim).opening == 15
  })
}

// ## During a count

test "a count is refused if the packs have just changed, and what was typed stays" with test_tabs {
  play(() => {
    (kim, ann) = (keeper("kim"), member("ann"))
    buy_packs(ann, 2, "Beans", 20)
    tab = kim.open_tab("/count")
    tab.type("Beans", "1")
    expect values_of(tab) == ["$10.00", "$10.00"]
    correct_purchase(ann, newest_purchase(ann), it => Details { ..it, packs: 4 })
    wait(each(0s, 5s))  // The page may have heard of it, or not.
    tab.click("Save the count")
    expect tab.has_text(css("form"), "changed") and books_seen_by(kim).number == 1
    expect tab.value("Beans") == "1" and values_of(tab) == ["$5.00", "$5.00"]
    tab.click("Save the count")
    expect books_seen_by(kim).opening == 5
  })
}

test "a change that leaves every total as it was still stops a count, unless it's only a spelling" {
  play(() => {
    kim = keeper("kim")
    for description in ["Beans", "Tea"] { buy_packs(kim, 2, description, 10) }
    old_tea = newest_purchase(kim)
    drink(kim)  // So no cost is passed forward.
    count_packs(kim, [("beans", 1), ("tea", 2)])
    buy_packs(kim, 1, "Tea", 7)
    (new_tea, seen, change) =
      (newest_purchase(kim), seen_by(kim), each("item", "rows", "old packs", "spelling"))
    match change {
      "item" => correct_purchase(kim, new_tea, it => Details { ..it, description: "Beans" })
      "rows" => recount_packs(kim, 1, [("beans", 2), ("tea", 1)])
      "old packs" => correct_purchase(kim, old_tea, it => Details { ..it, packs: 4, amount: 20 })
      else =>
        correct_purchase(kim, each(old_tea, new_tea), it => Details { ..it, description: "TEA" })
    }

    expect books_seen_by(kim) == seen.value.books
    reply = kim.post_call(Server.counts.save(seen, in_packs([("beans", 1), ("tea", 1)])))
    expect if change == "spelling" {
      reply.status() == 200
    } else {
      reply.contains("changed while you were counting")
    }
  })
}
