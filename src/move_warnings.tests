// What a keeper is told about the count that a purchase is moved behind.
import test_tabs { css, role }
import server/scenarios { TestClient, wait }
import ../share/stock { Quantity }
import ./balances { balance_of }
import ./counts { count, count_packs }
import ./cups { drink }
import ./listed_purchases { Details }
import ./main { play }
import ./people { keeper, member }
import ./purchases { buy, buy_packs }
import ./history { charges_in }
import ./screens { ask_to_move, confirm_move, rows_of }

with scenarios, test_tabs

const count_stays =
  "The count stays as it was entered, and needs correcting if it left this purchase out."

const offer = "Correct period 1's count"

test "a keeper is warned that a new item's packs will be charged, and is led to correct the count" {
  play(() => {
    (kim, ann, bo) = (keeper("kim"), member("ann"), member("bo"))
    drink(ann, 10)
    count(kim, 0)
    buy_packs(bo, 2, "Tea", 60)
    tab = kim.open_tab(each("/count", "/supplies"))
    ask_to_move(tab, "Tea")
    expect tab.has_text(
      css("dialog"),
      "{count_stays} That count has no row for “Tea”, so both packs will be charged as used unless it's corrected.",
    )
    confirm_move(tab)
    expect balance_of(ann) == -60

    wait(1m)
    tab.click(role(:link, offer))
    expect tab.address() == "/prices/1" and not tab.is_visible(offer)
    tab.click("Correct the count")
    tab.type("Tea", "2")
    tab.click("Save correction")
    expect balance_of(ann) == 0 and balance_of(bo) == 60
    tab.click("Count")
    expect rows_of(tab) == ["Tea At most 2"] and not tab.is_visible(offer)
  })
}

test "the warning says how many packs, and whether the count has no row or none left" {
  play(() => {
    (kim, bo) = (keeper("kim"), member("bo"))
    count(kim, 0)
    buy_packs(bo, 1, "Tea", 6)
    tab = kim.open_tab("/count")
    ask_to_move(tab, "Tea")
    expect tab.texts(css("dialog p"))[0].ends_with(
      "That count has no row for “Tea”, so the whole pack will be charged as used unless it's corrected."
    )
    confirm_move(tab)

    buy_packs(bo, 3, "Tea", 18)
    wait(5s)
    ask_to_move(tab, "Tea")
    expect tab.texts(css("dialog p"))[0].ends_with(
      "That count has no “Tea” left, so all 3 packs will be charged as used unless it's corrected."
    )
  })
}

test "every move says that the count stays, and offers to correct it" {
  play(() => {
    (kim, ann, bo) = (keeper("kim"), member("ann"), member("bo"))
    buy_packs(ann, 2, "Beans", 20)
    drink(ann, 10)
    count_packs(kim, [("beans", 1.5)])
    buy_packs(bo, 3, "beans", 36)
    buy(bo, 4, "Milk")
    tab = kim.open_tab(each("/count", "/supplies"))
    for description in ["beans", "Milk"] {
      expect not tab.is_visible(offer)
      ask_to_move(tab, description)
      expect tab.has_text(css("dialog"), count_stays) and not tab.has_text(css("dialog"), "as used")
      confirm_move(tab)
      expect tab.is_visible(offer)
      tab.click("Dismiss the offer")
    }

    expect charges_in(1, ann) == [42]
  })
}

test "the offer outlasts a search, but not the screen" {
  play(() => {
    kim = keeper("kim")
    count(kim, 0)
    buy(kim, 30)
    tab = kim.open_tab("/supplies")
    ask_to_move(tab, "Beans")
    confirm_move(tab)
    tab.type("Search purchases", "tea")
    wait(1s)
    expect tab.address() == "/supplies?search=tea" and tab.is_visible(offer)
    tab.click("Count")
    expect not tab.is_visible(offer)
    tab.back()
    expect not tab.is_visible(offer)
  })
}

// This measures the page, so it runs in Chromium.
test "on a phone, the offer fits and is in sight, though the purchase was far down the list" {
  set_time_limit(5m)
  play(() => {
    kim = keeper("kim")
    count(kim, 0)
    buy_packs(kim, 2, "Tea", 60)
    for _ in 0..9 { buy(kim, 1, "Milk") }
    tab = kim.open_tab(each("/count", "/supplies"))
    tab.resize(390, 600)
    ask_to_move(tab, "Tea")
    confirm_move(tab)
    wait(1m)
    (box, bar) = (tab.bounding_box(css(".recount-offer")), tab.bounding_box(css(".shell > header")))
    expect 0.0 <= box.x <= 390.0 - box.width and max(0.0, bar.y + bar.height) <= box.y <= 300.0
    expect not tab.overflows_horizontally(css("html, .recount-offer, .recount-offer *"))
  })
}

// ## Any purchase, behind any count

table Goods   | item_id: Str | description: Str {
  tea         | "tea"        | "Tea"
  shouted_tea | "tea"        | "TEA"
  beans       | "beans"      | "Beans"
}

type FewPacks = Int where 1 <= it <= 3

// An item that was bought two counts ago, and whether each count found half a pack of it.
data OldStock { goods: Goods, is_found: [Bool; 2] }

fn count_twice(kim: TestClient, stock: OldStock?) {
  if stock is some(it) { buy_packs(kim, 1, it.goods.description, 5) }
  for i in 0..2 {
    items = copy kim.send(Server.counts.sheet()).stock.cupboard.items
    left: Quantity = if stock?.is_found[i] == true { 0.5 } else { 0 }
    count_packs(kim, items.map(item => (item.id, left)), other: 0)
  }
}

test "a keeper is warned by name just when a move leaves none of an item's packs on the books" (
  stock: OldStock?,
  late: [(Goods, FewPacks?); 3],
) {
  set_time_limit(5m)
  play(() => {
    kim = keeper("kim")
    count_twice(kim, stock)
    tab = kim.open_tab("/count")
    for (goods, packs) in late {
      kim.send(Server.purchases.add(Details { description: goods.description, amount: 6, packs }))
      wait(5s)
      ask_to_move(tab, goods.description)
      question = copy tab.texts(css("dialog"))[0]
      confirm_move(tab)

      items = copy kim.send(Server.history.report(2)).stock.cupboard.items
      is_all_used = packs is not none and items.any(it => it.id == goods.item_id and it.left() == 0)
      warning = question.cut_text(count_stays).1 else panic("no word of the count")
      expect warning.contains("will be charged as used") == is_all_used
      expect warning.contains("“{goods.description}”") == is_all_used
      expect tab.attribute("Correct period 2's count", "href") == "/prices/2"
    }
  })
}
