import calls { ExportCall }
import test_tabs { css }
import server/scenarios { TestClient, wait }
import ../share/money { Value }
import ../share/stock { Quantity, Row }
import ./listed_purchases { Details }
import ./main { play }
import ./office { after_three_counts }
import ./people { keeper, member }
import ./purchases { buy, correct_purchase, newest_purchase, remove_purchase, removing }
import ./cups { drink }
import ./history

with scenarios

pub fn books_seen_by(counter: TestClient) -> Books {
  copy counter.send(Server.counts.sheet()).basis.books
}

// What a keeper's page would send with a count, if they opened it now.
pub fn seen_by(counter: TestClient) -> Seen<Basis> {
  Seen.of(counter.send(Server.counts.sheet()).basis)
}

// A count of a cupboard that has no items.
pub fn worth(closing: Value) -> Count { Count { other: closing } }

pub fn in_packs(rows: [(Text, Quantity)], other: Value? = none) -> Count {
  Count { rows: rows.map(((item_id, left)) => Row { item_id, left }), other }
}

// These two give the call that a keeper's page would make, to send later or race.
pub fn counting(counter: TestClient, entered: Count) -> ExportCall<()> {
  Server.counts.save(seen_by(counter), entered)
}

pub fn recounting(number: Int, shown: Count, entered: Count) -> ExportCall<Count> {
  Server.counts.correct(number, Edit.of(shown, entered))
}

pub fn count(counter: TestClient, closing: Value) {
  counter.send(counting(counter, worth(closing)))
}

pub fn count_packs(counter: TestClient, rows: [(Text, Quantity)], other: Value? = none) {
  counter.send(counting(counter, in_packs(rows, other: other)))
}

pub fn recount_packs(
  counter: TestClient,
  number: Int,
  rows: [(Text, Quantity)],
  other: Value? = none,
) {
  shown = counter.send(Server.history.report(number)).stock.cupboard.count()
  _ = counter.send(recounting(number, shown, in_packs(rows, other: other)))
}

test "a cost is passed forward until a period has cups" {
  play(() => {
    kim = keeper("kim")
    buy(kim, 30)
    count(kim, 26)
    count(kim, 25)
    expect books_seen_by(kim) == Books { number: 3, opening: 25, bought: 0, carried_in: 5 }
    drink(kim)
    count(kim, 24)
    expect books_seen_by(kim) == Books { number: 4, opening: 24, bought: 0, carried_in: 0 }
  })
}

test "a count can't find more than the last count plus purchases" {
  play(() => {
    kim = keeper("kim")
    buy(kim, 30)
    expect count(kim, 30.01) fails e and e.message.contains("can't find more")
    count(kim, 30)
  })
}

test "only a keeper can count" {
  play(() => {
    (ann, seen) = (member("ann"), seen_by(keeper("kim")))
    expect ann.send(Server.counts.save(seen, worth(0))) fails e
      and e.message.contains("Only a keeper")
  })
}

test "a count is refused if a purchase or another count has come first" {
  play(() => {
    (kim, lee) = (keeper("kim"), keeper("lee"))
    saving = counting(kim, worth(0))
    buy(lee, 12)
    expect kim.send(saving) fails e and e.message.contains("changed while you were counting")
    count(lee, 0)
    expect kim.send(saving) fails e and e.message.contains("Someone else has just counted")
  })
}

test "a count is refused if one purchase has replaced another of the same amount" {
  play(() => {
    (kim, ann) = (keeper("kim"), member("ann"))
    buy(ann, 12)
    (saving, mistake) = (counting(kim, worth(0)), newest_purchase(ann))
    remove_purchase(ann, mistake)
    buy(member("bo"), 12, "Tea")
    expect kim.send(saving) fails e and e.message.contains("changed while you were counting")
  })
}

type Meanwhile = tap | buy_more | remove_oldest | remove_newest | raise_oldest | lower_newest

fn Meanwhile.happen(self, kim: TestClient) {
  listed = copy kim.send(Server.counts.sheet()).purchases
  row = if self is :remove_oldest | :raise_oldest { listed[listed.size - 1] } else { listed[0] }
  match self {
    :tap => drink(kim)
    :buy_more => buy(kim, 5)
    :remove_oldest | :remove_newest => remove_purchase(kim, row)
    :raise_oldest | :lower_newest => {
      amount = if self is :raise_oldest { row.details.amount + 1 } else { row.details.amount - 1 }
      correct_purchase(kim, row, it => Details { ..it, amount })
    }
  }
}

test "whichever two things happen during a count, it's saved just if the purchases are as seen" {
  set_time_limit(2m)
  play(() => {
    kim = keeper("kim")
    for _ in 0..2 { buy(kim, 5) }
    (shown, saving) = (kim.send(Server.counts.sheet()), counting(kim, worth(0)))
    for _ in 0..2 { Meanwhile.all[each(0..Meanwhile.all.size)].happen(kim) }
    are_as_seen = kim.send(Server.counts.sheet()).purchases == shown.purchases
    expect (kim.post_call(saving).status() == 200) == are_as_seen
  })
}

// ## Through the page

test "a keeper sees the price as they type, and then saves the count" with test_tabs {
  play(() => {
    staff = after_three_counts()
    buy(staff.ann, 7.50, "Tea")
    drink(staff.bo, 4)
    tab = staff.kim.open_tab("/count")
    expect tab.texts(css(".purchases li")) == ["Tea ann, Mar 4 $7.50"]
    expect tab.texts(css(".receipt dd")) == ["$18.00", "$7.50", "…", "…", "4", "…"]

    tab.type("Value of what's left", "235")
    expect tab.is_visible("That's more than the $25.50 that could be there.")
    tab.click("Save the count")
    expect tab.has_text(css("main"), "A count can't find more")
    tab.type("Value of what's left", "-1")
    tab.click("Save the count")
    expect tab.is_visible("Enter an amount of zero or more.")

    tab.type("Value of what's left", "23.5")
    expect tab.is_visible("That makes a cup $0.50.")
    expected: List<Text> = ["$18.00", "$7.50", "$23.50", "$2.00", "4", "$0.50"]
    expect tab.texts(css(".receipt dd")) == expected
    tab.click("Save the count")
    expect tab.address() == "/prices/4" and tab.texts(css(".receipt dd")) == expected
  })
}

test "a keeper is told the whole cost that a count without cups would pass forward" with test_tabs {
  play(() => {
    kim = keeper("kim")
    buy(kim, 30)
    count(kim, 26)
    tab = kim.open_tab("/count")
    tab.type("Value of what's left", "25")
    expect tab.is_visible("There are no cups yet, so $5.00 would be passed forward.")
    expect tab.texts(css(".receipt .total > *")) == ["Passed forward", "$5.00"]
  })
}

test "a purchase that appears during a count stops the first press, and a cup doesn't"
    with test_tabs {
  play(() => {
    (kim, ann) = (keeper("kim"), member("ann"))
    tab = kim.open_tab("/count")
    tab.type("Value of what's left", "0")
    buy(ann, 12)
    wait(5s)
    tab.click("Save the count")
    expect tab.has_text(css("main"), "changed") and books_seen_by(kim).number == 1

    drink(ann)
    wait(5s)
    tab.click("Save the count")
    expect tab.texts(css(".charges li")) == ["ann 1 of 1 cup $12.00"]
  })
}

test "what was typed for one period isn't offered as the next one's count" with test_tabs {
  play(() => {
    (kim, lee) = (keeper("kim"), keeper("lee"))
    buy(kim, 30)
    tab = kim.open_tab("/count")
    tab.type("Value of what's left", "20")
    count(lee, 21)
    wait(5s)
    for _ in 0..2 { tab.click("Save the count") }
    expect books_seen_by(lee).number == 2
  })
}

test "a count that hasn't been saved stays in its field for just as long as its period is open"
    with test_tabs {
  play(() => {
    kim = keeper("kim")
    buy(kim, 30)
    tab = kim.open_tab("/count")
    tab.type("Value of what's left", "20")

    (goes_away, is_counted) = (each(true, false), each(true, false))
    if goes_away { tab.click("Supplies") }
    if is_counted { count(kim, 21) } else { buy(kim, 4) }
    wait(5s)
    if goes_away { tab.click("Count") }
    expect tab.value("Value of what's left") == if is_counted { "" } else { "20" }
  })
}

test "a keeper is shown their saved count, even if its reply is lost" with test_tabs {
  play(() => {
    tab = after_three_counts().kim.open_tab("/count")
    tab.type("Value of what's left", "17")
    tab.set_network(:lost_reply(3), only: "/_calls/counts/save")
    tab.click("Save the count")
    wait(45s)
    expect tab.address() == "/prices/4" and not tab.screen().contains("may not have been saved")
  })
}

test "a member isn't offered the count, and is told why if they go there" with test_tabs {
  play(() => {
    tab = member("ann").open_tab("/")
    expect not tab.is_visible("Count")
    tab.visit("/count")
    expect tab.is_visible("Only a keeper can count the cupboard.")
  })
}

// ## Corrections

test "correcting the latest count charges the same cups afresh" with test_tabs {
  play(() => {
    staff = after_three_counts()
    drink(staff.ann, 2)
    expect not staff.bo.open_tab("/prices/3").is_visible("Correct the count")
    tab = staff.kim.open_tab("/prices/3")
    tab.click("Correct the count")
    tab.type("Value at the time of the count", "21")
    tab.click("Save correction")
    expect tab.texts(css(".charges li")) == ["bo 6 of 7 cups $6.00", "kim 1 of 7 cups $1.00"]
    expect tab.has_text(css("main"), "Corrected by kim on Mar 4")
    expect books_seen_by(staff.kim).opening == 21 and staff.ann.send(Server.cups.mine()).count == 2
  })
}

test "a keeper corrects a purchase that has just been counted" with test_tabs {
  play(() => {
    tab = after_three_counts().kim.open_tab("/prices/3")
    tab.click("Correct Milk")
    tab.type("Amount paid", "8")
    tab.click("Save correction")
    expect tab.texts(css(".charges .number")) == ["$12.00", "$2.00"]
    tab.click("Remove Milk")
    tab.click("Remove")
    expect tab.texts(css(".charges .number")) == ["$5.14", "$0.86"]
  })
}

test "a member can't correct a period, and nor can a keeper after the next count" {
  play(() => {
    staff = after_three_counts()
    milk = newest_purchase(staff.bo)
    (removal, recount) = (removing(milk), recounting(3, worth(18), worth(17)))
    expect not milk.may_change
    expect staff.bo.send(removal) fails e and e.message.contains("has been counted")
    expect staff.bo.send(recount) fails e and e.kind is :forbidden

    count(staff.kim, 18)
    expect not staff.kim.send(Server.history.report(3)).may_correct
    expect staff.kim.send(removal) fails e and e.message.contains("only until the next count")
    expect staff.kim.send(recount) fails e and e.message.contains("that count is final")
  })
}

test "a correction that would leave stock unexplained is refused, and changes nothing" {
  play(() => {
    kim = keeper("kim")
    buy(kim, 30)
    count(kim, 20)
    beans = newest_purchase(kim)
    expect remove_purchase(kim, beans) fails e and e.message.contains("can't find more")
    expect kim.send(recounting(1, worth(20), worth(31))) fails e and e.kind is :invalid
    expect newest_purchase(kim) == beans and books_seen_by(kim).opening == 20
  })
}
