import calls { CallError, ExportCall }
import test_tabs { css }
import server/scenarios { TestClient, wait }
import ./counts
import ./history
import ./listed_purchases { Description }
import ./main { play }
import ./people { keeper, member }
import ./screens { column }
import ../share/money { Payment }
import ../share/stock { Packs }

with scenarios

pub fn buy(buyer: TestClient, amount: Payment, description: Description = "Beans") {
  buyer.send(Server.purchases.add(Details { description, amount }))
}

pub fn buy_packs(buyer: TestClient, packs: Packs, description: Description, amount: Payment) {
  buyer.send(Server.purchases.add(Details { description, amount, packs }))
}

// Buys a pack of "Tea 1", one of "Tea 2", and so on.
pub fn buy_items(buyer: TestClient, items: Int) {
  for number in 1..=items { buy_packs(buyer, 1, "Tea {number}", 1) }
}

// These three give the call that a page which shows `purchase` would make, to send later or race.
pub fn correcting(purchase: ListedPurchase, entered: Details) -> ExportCall<Details> {
  Server.purchases.correct(purchase.id, Edit.of(purchase.details, entered))
}

pub fn moving(purchase: ListedPurchase) -> ExportCall<()> {
  Server.purchases.move(purchase.id, Seen.of(purchase.details))
}

pub fn removing(purchase: ListedPurchase) -> ExportCall<()> {
  Server.purchases.remove(purchase.id, Seen.of(purchase.details), Seen.of(purchase.place))
}

pub fn correct_purchase(
  person: TestClient,
  purchase: ListedPurchase,
  change: fn(Details) -> Details,
) {
  _ = person.send(correcting(purchase, change(purchase.details)))
}

pub fn move_purchase(person: TestClient, purchase: ListedPurchase) { person.send(moving(purchase)) }

pub fn remove_purchase(person: TestClient, purchase: ListedPurchase) {
  person.send(removing(purchase))
}

pub fn newest_purchase(reader: TestClient) -> ListedPurchase {
  copy reader.send(Server.purchases.list(Query {})).rows[0]
}

// Expects a move to be refused with these words, and to leave every period as it was.
pub fn check_move_refused(kim: TestClient, words: Str, move: fn() fails CallError) {
  (sheet, periods) = (kim.send(Server.counts.sheet()), kim.send(Server.history.list()))
  expect move() fails e and e.message.contains(words)
  expect kim.send(Server.counts.sheet()) == sheet and kim.send(Server.history.list()) == periods
}

test "a member records a purchase, corrects it, and removes it" with test_tabs {
  play(() => {
    tab = member("ann").open_tab("/supplies")
    tab.click("Record a purchase")
    tab.type("What it is", "Oat milk")
    tab.type("Amount paid", "0")
    tab.click("Save purchase")
    expect tab.is_visible("Enter an amount from 0.01 to 10,000.")
    tab.type("Amount paid", "45")
    tab.click("Save purchase")
    expect tab.texts(css("tbody tr > *")) == ["Oat milk", "ann", "Mar 1, 2027", "$45.00", ""]

    tab.click("Correct Oat milk")
    tab.type("Amount paid", "4.5")
    tab.click("Save correction")
    expect column(tab, 4) == ["$4.50"]

    tab.click("Remove Oat milk")
    tab.click("Remove")
    expect tab.has_text(css("main"), "Nothing has been bought yet.")
  })
}

test "purchases are listed newest first, and can be sorted and searched" with test_tabs {
  play(() => {
    (ann, bo) = (member("ann"), member("bo"))
    buy(ann, 9, "Tea")
    buy(bo, 18, "Beans")
    buy(ann, 2.25, "Milk")
    tab = ann.open_tab("/supplies")
    expect column(tab, 1) == ["Milk", "Beans", "Tea"]
    expect tab.is_visible("Remove Tea") and not tab.is_visible("Remove Beans")
    tab.click("Amount")
    expect column(tab, 4) == ["$2.25", "$9.00", "$18.00"]
    tab.type("Search purchases", "ann")
    wait(1s)
    expect column(tab, 1) == ["Milk", "Tea"]
  })
}

test "equal amounts go by when they were recorded, and a search needs every word" with test_tabs {
  play(() => {
    (ann, bo) = (member("ann"), member("bo"))
    buy(ann, 5, "Green tea")
    buy(bo, 5, "Tea")
    buy(ann, 2, "Milk")
    expect column(ann.open_tab("/supplies?sort=at"), 1) == ["Green tea", "Tea", "Milk"]
    expect column(ann.open_tab("/supplies?sort=details.amount"), 1) == ["Milk", "Green tea", "Tea"]
    expect column(ann.open_tab("/supplies?sort=-details.amount"), 1) == ["Tea", "Green tea", "Milk"]
    expect column(ann.open_tab("/supplies?search=ann%20tea"), 1) == ["Green tea"]
  })
}

test "the second page starts where the first one ends" with test_tabs {
  play(() => {
    ann = member("ann")
    for number in 1..=12 { buy(ann, 1, "Bag {number}") }
    expect column(ann.open_tab("/supplies?page=2"), 1) == ["Bag 2", "Bag 1"]
  })
}

test "only its buyer or a keeper can change a purchase" {
  play(() => {
    (ann, bo) = (member("ann"), member("bo"))
    buy(ann, 18)
    beans = newest_purchase(bo)
    correction = correcting(beans, Details { ..beans.details, amount: 8 })
    expect bo.send(correction) fails e and e.message.contains("Only its buyer or a keeper")
    expect remove_purchase(bo, beans) fails e and e.kind is :forbidden

    _ = keeper("kim").send(correction)
    expect newest_purchase(bo).details.amount == 8 and newest_purchase(bo).buyer == "ann"
  })
}

test "a purchase can't be changed from a screen that's out of date" {
  play(() => {
    ann = member("ann")
    buy(ann, 18)
    shown = newest_purchase(ann)
    correct_purchase(ann, shown, it => Details { ..it, amount: 8 })

    expect correct_purchase(ann, shown, it => Details { ..it, amount: 9 }) fails e
      and e.code == "changed_elsewhere"
    expect remove_purchase(ann, shown) fails e and e.code == "changed_elsewhere"
  })
}

test "a correction closes when its row leaves the page, and doesn't come back with it"
    with test_tabs {
  play(() => {
    ann = member("ann")
    buy(ann, 18)
    buy_items(ann, 9)
    tab = ann.open_tab("/supplies")
    tab.click("Correct Beans")
    expect tab.is_visible("Save correction")
    buy(ann, 2, "Milk")
    wait(5s)
    expect not tab.is_visible("Save correction")
    remove_purchase(ann, newest_purchase(ann))
    wait(5s)
    expect tab.is_visible("Correct Beans") and not tab.is_visible("Save correction")
  })
}

// ## Packs

test "a purchase has from 1 to 999 whole packs, which can be changed or cleared" with test_tabs {
  play(() => {
    tab = member("ann").open_tab("/supplies")
    tab.click("Record a purchase")
    tab.type("What it is", "Beans")
    tab.type("Amount paid", "20")
    for packs in ["0", "1.5", "1000", "1,000"] {
      tab.type("Packs", packs)
      tab.click("Save purchase")
      expect tab.attribute("Packs", "aria-invalid") == "true"
      expect tab.has_text(css("main"), "Nothing has been bought yet.")
    }

    tab.type("Packs", "999")
    tab.click("Save purchase")
    expect column(tab, 1) == ["Beans (999 packs)"]
    for (packs, shown) in [("", "Beans"), ("1", "Beans (1 pack)")] {
      tab.click("Correct Beans")
      tab.type("Packs", packs)
      tab.click("Save correction")
      expect column(tab, 1) == [shown] and column(tab, 4) == ["$20.00"]
    }
  })
}

test "a period's purchases and a statement show the packs" with test_tabs {
  play(() => {
    kim = keeper("kim")
    buy_packs(kim, 2, "Beans", 20)
    tab = kim.open_tab("/count")
    expect tab.texts(css(".purchases li")) == ["Beans (2 packs) kim, Mar 1 $20.00"]
    tab.click("Balance")
    expect column(tab, 1) == ["Bought: Beans (2 packs)"] and column(tab, 3) == ["+$20.00"]
  })
}
