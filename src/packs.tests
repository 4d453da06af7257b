// Counting the cupboard in packs. The figures were worked out by hand.
import test_tabs { css }
import server/scenarios { wait }
import ../share/money { Value }
import ../share/stock { Count, Quantity }
import ./counts { books_seen_by, count_packs }
import ./cups { drink }
import ./history { charges_in }
import ./listed_purchases { Details }
import ./main { play }
import ./office { Office, after_counting_beans, with_five_packs }
import ./people { keeper, member }
import ./purchases { buy, buy_packs, newest_purchase, remove_purchase }
import ./screens { refusals_of, rows_of, values_of }

with scenarios

test "a keeper enters the packs left, and sees their value and the price" with test_tabs {
  play(() => {
    tab = with_five_packs().kim.open_tab("/count")
    expect rows_of(tab) == ["Beans At most 5"] and values_of(tab) == ["…", "$0.00"]
    tab.type("Beans", "3.5")
    expect values_of(tab) == ["$41.00", "$41.00"] and tab.is_visible("That makes a cup $0.38.")
    expect tab.texts(css(".receipt dd")) == ["$0.00", "$56.00", "$41.00", "$15.00", "40", "$0.38"]
    tab.click("Save the count")
    expect tab.texts(css(".charges li")) == ["bo 30 of 40 cups $11.25", "ann 10 of 40 cups $3.75"]
  })
}

test "a row that's blank or can't be right is refused by name" with test_tabs {
  play(() => {
    Office { kim, ann, .. } = after_counting_beans()
    buy_packs(ann, 1, "Beans", 15)
    buy(ann, 4, "Sugar")
    drink(ann, 10)
    tab = kim.open_tab("/count")
    expect rows_of(tab) == ["Beans At most 4.5", "Everything else At most $4.00"]

    for_beans = "Enter the packs of Beans that are left, from 0 to 4.5, with up to two decimals."
    tab.type("Everything else", "3")
    for typed in ["4.51", "1.255", "-1", "−1", ""] {
      tab.type("Beans", typed)
      tab.click("Save the count")
      expect refusals_of(tab) == [for_beans] and values_of(tab) == ["…", "$3.00", "$3.00"]
    }

    tab.type("Beans", "1.25")
    for typed in ["4.01", "1.255", "-1", ""] {
      tab.type("Everything else", typed)
      tab.click("Save the count")
      expect refusals_of(tab) == ["Enter the value of “Everything else”, from $0.00 to $4.00."]
    }

    // The server doesn't rely on the page for any of that.
    misfits: List<List<(Text, Quantity)>> = [[("beans", 4.51)], [("beans", -1)], [("tea", 1)], []]
    for rows in misfits {
      expect count_packs(kim, rows, other: 3) fails e and e.message == for_beans
    }

    for other in [some(Value(4.01)), none] {
      expect count_packs(kim, [("beans", 1.25)], other: other) fails e
        and e.message.starts_with("Everything else: ")
    }

    tab.type("Everything else", "3")
    expect values_of(tab) == ["$18.00", "$3.00", "$21.00"]
    tab.click("Save the count")
    expect tab.texts(css(".charges li")) == ["ann 10 of 10 cups $39.00"]
  })
}

test "packs that weren't used cost nothing, and an item goes once it's used up" with test_tabs {
  play(() => {
    (kim, ann, bo) = (keeper("kim"), member("ann"), member("bo"))
    buy_packs(ann, 3, "Tea", 10)
    buy_packs(ann, 1, "Milk", 1.01)
    tab = kim.open_tab("/count")
    for _ in 0..2 {
      expect tab.value("Milk") == "" and tab.value("Tea") == ""
      tab.type("Milk", "0.5")
      expect tab.texts(css(".count-total")) == ["So far $0.51"]
      tab.type("Tea", "2")
      expect values_of(tab) == ["$0.51", "$6.67", "$7.18"]
        and tab.has_text(css(".count-total"), "Closing stock")
      tab.click("Save the count")
      expect tab.texts(css(".receipt .total > *")) == ["Passed forward", "$3.83"]
      tab.click("Count")
    }

    drink(bo)
    tab.type("Milk", "0")
    tab.type("Tea", "1")
    expect values_of(tab) == ["$0.00", "$3.33", "$3.33"]
    tab.click("Save the count")
    expect tab.texts(css(".charges li")) == ["bo 1 of 1 cup $7.68"]
    tab.click("Count")
    expect rows_of(tab) == ["Tea At most 1"]
  })
}

test "descriptions match as names do, and items are listed alphabetically" with test_tabs {
  play(() => {
    kim = keeper("kim")
    for description in [
      "tea",
      "Pods 10",
      " OAT\u{a0} milk",
      "Éclairs",
      "Pods 2",
      "Oat milk",
      "e\u{301}clairs",
    ] {
      buy_packs(kim, 1, description, 1)
    }

    buy(kim, 1, "TEA")
    expect rows_of(kim.open_tab("/count")) == [
      "e\u{301}clairs At most 2",
      "Oat milk At most 2",
      "Pods 2 At most 1",
      "Pods 10 At most 1",
      "tea At most 1",
      "Everything else At most $1.00",
    ]
  })
}

test "any description makes an item that can be counted" with test_tabs {
  play(() => {
    kim = keeper("kim")
    buy_packs(kim, 2, each("🫘", "Everything else", "a.b[0] \"c\"\n"), 10)
    tab = kim.open_tab("/count")
    tab.type(css(".count-row input"), "1")
    tab.click("Save the count")
    expect books_seen_by(kim).opening == 5
  })
}

test "what was typed stays with its item, while other rows come and go" with test_tabs {
  play(() => {
    kim = keeper("kim")
    buy_packs(kim, 2, "Beans", 20)
    buy_packs(kim, 2, "Tea", 6)
    buy(kim, 4, "Sugar")
    (tab, for_the_rest) = (kim.open_tab("/count"), each("2", "x"))
    tab.type("Beans", "1.5")
    tab.type("Tea", for_the_rest)
    tab.type("Everything else", for_the_rest)
    for _ in 0..2 {
      mistake = newest_purchase(kim)
      remove_purchase(kim, mistake)
    }

    buy_packs(kim, 4, "Apples", 4)
    wait(5s)
    expect rows_of(tab) == ["Apples At most 4", "Beans At most 2"] and tab.value("Apples") == ""
    tab.type("Apples", "1")
    tab.click("Save the count")
    expect refusals_of(tab).size == 1
      and refusals_of(tab)[0].contains("changed")
      and not tab.is_visible("Keep mine")
    expect values_of(tab) == ["$1.00", "$15.00", "$16.00"]
    tab.click("Save the count")
    expect books_seen_by(kim).opening == 16
  })
}

test "a value that was typed becomes “Everything else” when the first packs arrive" with test_tabs {
  play(() => {
    (kim, bo) = (keeper("kim"), member("bo"))
    buy(bo, 4, "Sugar")
    drink(bo, 2)
    tab = kim.open_tab("/count")
    tab.type("Value of what's left", "3")
    buy_packs(bo, 2, "Beans", 20)
    wait(5s)
    expect tab.value("Everything else") == "3"
    tab.type("Beans", "1")
    expect tab.texts(css(".count-total")) == ["Closing stock $13.00"]
    expect tab.is_visible("That makes a cup $5.50.")

    tab.click("Save the count")
    expect refusals_of(tab).size == 1 and books_seen_by(kim).number == 1
    expect tab.value("Beans") == "1" and tab.value("Everything else") == "3"
    tab.click("Save the count")
    expect charges_in(1, bo) == [11]
  })
}

test "what was typed survives a look elsewhere or a reload, unless another keeper counted first"
    with test_tabs {
  play(() => {
    (kim, lee) = (keeper("kim"), keeper("lee"))
    buy_packs(kim, 2, "Beans", 20)
    (tab, way, is_counted) =
      (kim.open_tab("/count"), each("stay", "link", "reload"), each(true, false))
    tab.type("Beans", "1.5")
    if way == "link" { tab.click("Supplies") }
    if is_counted { count_packs(lee, [("beans", 1.75)]) } else { buy_packs(lee, 1, "Beans", 9) }
    wait(5s)
    if way == "link" { tab.click("Count") }
    if way == "reload" { tab.reload() }
    expect tab.value("Beans") == if is_counted { "" } else { "1.5" }
  })
}

test "the form suggests the open period's items, and still takes anything else" with test_tabs {
  play(() => {
    (kim, ann) = (keeper("kim"), member("ann"))
    for description in ["Tea", "Decaf"] { buy_packs(kim, 1, description, 5) }
    count_packs(kim, [("decaf", 0), ("tea", 1)])
    buy_packs(kim, 1, "Beans", 5)
    buy(kim, 1, "Sweetener")

    tab = ann.open_tab("/supplies")
    tab.click("Record a purchase")
    tab.press_in("What it is", "down")
    expect tab.texts(css("[role=option]")) == ["Beans", "Tea"]
    tab.type("What it is", "x".repeat(81))
    tab.type("Amount paid", "3")
    tab.click("Save purchase")
    expect tab.texts(css(".field-error")) == ["Say what it is, in up to 80 characters."]

    tab.type("What it is", "TE")
    tab.click(css("[role=option]"))
    tab.click("Save purchase")
    expect newest_purchase(ann).details == Details { description: "Tea", amount: 3 }
  })
}
