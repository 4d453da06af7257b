// What someone is asked before a purchase is removed, and what happens if it's counted meanwhile.
import test_tabs { BrowserTab, css }
import server/scenarios { TestClient, wait }
import ../share/money { Money }
import ./balances { balance_of }
import ./counts { count }
import ./cups { drink }
import ./listed_purchases { Details }
import ./main { play }
import ./people { keeper, member }
import ./purchases { buy, correct_purchase, move_purchase, newest_purchase }
import ./history { charges_in }

with scenarios, test_tabs

// Returns the question.
fn ask_to_remove(tab: BrowserTab) -> Text {
  tab.click("Remove Beans")
  copy tab.texts(css("dialog"))[0]
}

test "a count stops a removal that's being asked about, and the next question tells of the charges" {
  play(() => {
    (kim, lee, ann, bo) = (keeper("kim"), keeper("lee"), member("ann"), member("bo"))
    buy(ann, 9)
    drink(ann, 3)
    drink(bo)
    tab = kim.open_tab("/supplies")
    expect not ask_to_remove(tab).contains("charges")
    count(lee, 0)
    wait(each(0s, 5s))  // The page may have heard of it, or not.
    tab.click("Remove")
    expect charges_in(1, kim) == [6.75, 2.25]
    expect tab.has_text(
      css("body"),
      "That purchase has just been counted in period 1, so it wasn't removed.",
    )

    expect ask_to_remove(tab).contains(
      "ann will no longer be credited with $9.00. It was counted in period 1, whose charges will be worked out afresh. Only its buyer could record it again."
    )
    tab.click("Remove")
    expect charges_in(1, kim) == [0, 0]
  })
}

// ## Anyone, on any screen, whatever happens meanwhile

// Ann bought the beans, and Kim is a keeper.
table Asker          | is_keeper: Bool | address: Str | has_seen_a_count: Bool {
  keeper             | true            | "/supplies"  | false
  buyer              | false           | "/supplies"  | false
  counter            | true            | "/count"     | false
  keeper_after_count | true            | "/supplies"  | true
  keeper_at_period   | true            | "/prices/2"  | true
}

type Meanwhile = cup | count | move

fn every_charge(kim: TestClient) -> List<List<Money>> {
  kim.send(Server.history.list()).map(period => charges_in(period.number, kim))
}

test "a removal only changes the charges of a period that its question named" {
  set_time_limit(5m)
  (asker, meanwhile) = (Asker.all[each(0..Asker.all.size)], each(Meanwhile.cup, :count, :move))
  if asker.has_seen_a_count and meanwhile is :move { return }
  play(() => {
    (kim, lee, ann) = (keeper("kim"), keeper("lee"), member("ann"))
    drink(lee)
    count(lee, 0)
    buy(ann, 9)
    drink(lee)
    if asker.has_seen_a_count { count(lee, 0) }

    tab = (if asker.is_keeper { kim } else { ann }).open_tab(asker.address)
    question = ask_to_remove(tab)
    match meanwhile {
      :cup => drink(lee)
      :count => count(lee, 0)
      :move => move_purchase(lee, newest_purchase(lee))
    }

    before = every_charge(kim)
    wait(each(0s, 5s))  // By the later time, its buttons or its row may have gone.
    tab.click("Remove")
    for i, charges in every_charge(kim) {
      expect (charges != before[i]) == (question.contains("period {i + 1}") and meanwhile is :cup)
    }

    // Only a count or a move stops it, and they're told which.
    expect balance_of(ann) == if meanwhile is :cup { 0 } else { 9 }
    if meanwhile is :cup { return }
    reason = match meanwhile {
      :move => "has just been moved to period 1"
      :count if asker.has_seen_a_count => "only until the next count"
      else => "has just been counted in period 2"
    }

    expect tab.has_text(css("body"), reason)
    tab.visit("/supplies")
    expect tab.is_visible("Remove Beans") == (asker.is_keeper and not asker.has_seen_a_count)
  })
}

test "a correction stops a removal once, and Cancel removes nothing" {
  play(() => {
    (kim, ann) = (keeper("kim"), member("ann"))
    buy(ann, 9)
    (tab, is_asked_first) = (kim.open_tab(each("/supplies", "/count")), each(true, false))
    if is_asked_first { _ = ask_to_remove(tab) }
    correct_purchase(ann, newest_purchase(ann), it => Details { ..it, amount: 8 })
    wait(each(0s, 5s))
    if not is_asked_first { _ = ask_to_remove(tab) }
    tab.click("Remove")
    expect tab.has_text(css("body"), "changed") and balance_of(ann) == 8

    expect ask_to_remove(tab).contains("$8.00")
    tab.click("Cancel")
    expect tab.count(css("dialog")) == 0 and balance_of(ann) == 8
    _ = ask_to_remove(tab)
    tab.click("Remove")
    expect balance_of(ann) == 0
  })
}
