import test_tabs { css }
import server/scenarios { TestClient, wait }
import ./main { play }
import ./office { after_three_counts }
import ./people { keeper, member }
import ./purchases { buy }
import ./cups { drink }

with scenarios

pub fn books_seen_by(counter: TestClient) -> Books {
  copy counter.send(Server.counts.sheet()).books
}

pub fn count(counter: TestClient, closing: Value) {
  counter.send(Server.counts.save(Seen.of(books_seen_by(counter)), closing))
}

test "a cost is passed forward until a period has cups" {
  play(() => {
    kim = keeper("kim")
    buy(kim, 30)
    count(kim, 26)
    count(kim, 25)
    expect books_seen_by(kim) == Books { number: 3, opening: 25, bought: 0, carried_in: 5 }
    drink(kim)
    count(kim, 24)
    expect books_seen_by(kim) == Books { number: 4, opening: 24, bought: 0, carried_in: 0 }
  })
}

test "a count can't find more than the last count plus purchases" {
  play(() => {
    kim = keeper("kim")
    buy(kim, 30)
    expect count(kim, 30.01) fails e and e.message.contains("can't hold more")
    count(kim, 30)
  })
}

test "only a keeper can count" {
  play(() => {
    (ann, seen) = (member("ann"), Seen.of(books_seen_by(keeper("kim"))))
    expect ann.send(Server.counts.save(seen, 0)) fails e and e.message.contains("Only a keeper")
  })
}

test "a count is refused if a purchase or another count has come first" {
  play(() => {
    (kim, lee) = (keeper("kim"), keeper("lee"))
    saving = Server.counts.save(Seen.of(books_seen_by(kim)), 0)
    buy(lee, 12)
    expect kim.send(saving) fails e and e.message.contains("changed while you were counting")
    count(lee, 0)
    expect kim.send(saving) fails e and e.message.contains("Someone else has just counted")
  })
}

// ## Through the page

test "a keeper sees the price as they type, and then saves the count" with test_tabs {
  play(() => {
    staff = after_three_counts()
    buy(staff.ann, 7.50, "Tea")
    drink(staff.bo, 4)
    tab = staff.kim.open_tab("/count")
    expect tab.texts(css(".purchases li")) == ["Tea ann, Mar 4 $7.50"]
    expect tab.texts(css(".receipt dd")) == ["$18.00", "$7.50", "…", "…", "4", "…"]

    tab.type("Value of what's left", "235")
    expect tab.is_visible("That's more than the $25.50 that could be there.")
    tab.click("Save the count")
    expect tab.has_text(css("main"), "The cupboard can't hold more")
    tab.type("Value of what's left", "-1")
    tab.click("Save the count")
    expect tab.is_visible("Enter an amount of zero or more.")

    tab.type("Value of what's left", "23.5")
    expected: List<Text> = ["$18.00", "$7.50", "$23.50", "$2.00", "4", "$0.50"]
    expect tab.texts(css(".receipt dd")) == expected
    tab.click("Save the count")
    expect tab.address() == "/prices/4" and tab.texts(css(".receipt dd")) == expected
  })
}

test "a purchase that appears during a count stops the first press, and a cup doesn't"
    with test_tabs {
  play(() => {
    (kim, ann) = (keeper("kim"), member("ann"))
    tab = kim.open_tab("/count")
    tab.type("Value of what's left", "0")
    buy(ann, 12)
    wait(5s)
    tab.click("Save the count")
    expect tab.has_text(css("main"), "changed") and books_seen_by(kim).number == 1

    drink(ann)
    wait(5s)
    tab.click("Save the count")
    expect tab.texts(css(".charges li")) == ["ann 1 of 1 cup $12.00"]
  })
}

test "a member isn't offered the count, and is told why if they go there" with test_tabs {
  play(() => {
    tab = member("ann").open_tab("/")
    expect not tab.is_visible("Count")
    tab.visit("/count")
    expect tab.is_visible("Only a keeper can count the cupboard.")
  })
}
