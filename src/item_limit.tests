// A period may have up to 100 items.
import test_tabs { css }
import server/scenarios
import ../share/stock { Quantity }
import ./counts { books_seen_by, count_packs, recount_packs }
import ./listed_purchases { Details }
import ./main { play }
import ./people { keeper, member }
import ./purchases {
  buy, buy_items, buy_packs, check_move_refused, correct_purchase, move_purchase, newest_purchase,
}
import ./screens { ask_to_move, confirm_move, refusals_of, values_of }

with scenarios

// A count of `items` items, of which the first `unused` are left.
fn rows_for(items: Int, unused: Int) -> List<(Text, Quantity)> {
  List.filled_by(items, i => (Text("tea {i + 1}"), Quantity(if i < unused { 1 } else { 0 })))
}

const too_many = "A period can't have more than 100 items"

test "a 101st item is refused, but not without its packs, and nor is more of an old one"
    with test_tabs {
  set_time_limit(2m)
  play(() => {
    ann = member("ann")
    buy_items(ann, 100)
    tab = ann.open_tab("/")
    tab.click("Record a purchase")
    tab.type("What it is", "Cocoa")
    tab.type("Amount paid", "1")
    tab.type("Packs", "1")
    tab.click("Save purchase")
    expect refusals_of(tab)
      == ["{too_many}. Use the name of one that it has, or leave out the packs."]
    tab.type("Packs", "")
    tab.click("Save purchase")
    expect tab.texts(css(".balance")) == ["+$101.00"]
    expect correct_purchase(ann, newest_purchase(ann), it => Details { ..it, packs: 1 }) fails e
      and e.message.contains(too_many)

    buy_packs(ann, 1, "TEA  1", 1)
    expect correct_purchase(ann, newest_purchase(ann), it => Details {
      ..it,
      description: "Cocoa",
    }) fails e and e.message.contains(too_many)
  })
}

test "no correction gives a counted period, or the one after it, a 101st item" {
  set_time_limit(2m)
  play(() => {
    kim = keeper("kim")
    buy_items(kim, 100)
    buy(kim, 1, "Sugar")
    count_packs(kim, rows_for(100, 99), other: 0)
    expect correct_purchase(kim, newest_purchase(kim), it => Details { ..it, packs: 1 }) fails e
      and e.message.contains(too_many)

    // The item that was used up has made room for one, which can be renamed.
    buy_packs(kim, 1, "Coco", 1)
    correct_purchase(kim, newest_purchase(kim), it => Details { ..it, description: "Cocoa" })
    expect buy_packs(kim, 1, "Milk", 1) fails e and e.message.contains(too_many)
    expect recount_packs(kim, 1, rows_for(100, 100), other: 0) fails e
      and e.message.contains(too_many)
    expect books_seen_by(kim).opening == 99
  })
}

test "a 101st item can't be moved into a period, but more of an old one can" with test_tabs {
  set_time_limit(2m)
  play(() => {
    (kim, ann, bo) = (keeper("kim"), member("ann"), member("bo"))
    buy_items(ann, 100)
    count_packs(kim, rows_for(100, 0))
    buy_packs(bo, 1, "Cocoa", 1)
    check_move_refused(kim, too_many, () => move_purchase(kim, newest_purchase(kim)))
    tab = kim.open_tab("/count")
    ask_to_move(tab, "Cocoa")
    confirm_move(tab)
    expect tab.has_text(css("body"), too_many)

    buy_packs(bo, 1, "TEA 1", 1)
    move_purchase(kim, newest_purchase(kim))
    expect kim.send(Server.counts.sheet()).purchases.map(it => it.details.description) == ["Cocoa"]
  })
}

// This measures the page, so it runs in Chromium.
test "a keeper counts 100 items on a phone, without scrolling sideways" with test_tabs {
  set_time_limit(10m)
  play(() => {
    (kim, longest) = (keeper("kim"), "W".repeat(80))
    buy_items(kim, 99)
    buy_packs(kim, 999, longest, 10_000)
    buy(kim, 10_000, "A grinder")
    tab = kim.open_tab("/count")
    tab.resize(390, 800)
    for number in 1..=99 { tab.type("Tea {number}", "0.5") }
    tab.type("Everything else", "9999.99")
    tab.click("Save the count")
    expect refusals_of(tab).size == 1 and tab.is_focused(longest)
    expect not tab.overflows_horizontally(css("html, form, .count-row, .count-row *"))

    tab.type(longest, "998.99")
    expect values_of(tab).last() == "$20,049.39"
    expect not tab.overflows_horizontally(css("html, form, .count-row, .count-row *"))
    tab.click("Save the count")
    expect tab.address() == "/prices/1" and not tab.overflows_horizontally(css("html"))
    tab.click("Correct the count")
    expect not tab.overflows_horizontally(css("html, dialog, .count-row, .count-row *"))
  })
}
