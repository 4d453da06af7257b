import test_tabs { BrowserTab, css }
import server/scenarios { TestClient }
import ./counts { count, count_packs }
import ./cups { drink }
import ./main { play }
import ./office { after_counting_beans, after_three_counts }
import ./people { keeper, member }
import ./purchases { buy, buy_packs }
import ./screens { column }

with scenarios

pub fn charges_in(number: Int, reader: TestClient) -> List<Money> {
  reader.send(Server.history.report(number)).shares.map(share => share.charge)
}

test "each period is listed with its cups, cost and price, newest first" with test_tabs {
  set_time_limit(2m)
  play(() => {
    expect member("cy").open_tab("/prices").is_visible("The cupboard hasn't been counted yet.")
    tab = after_three_counts().ann.open_tab("/prices")
    expect column(tab, 2) == ["Mar 4, 2027", "Mar 3, 2027", "Mar 2, 2027"]
    expect column(tab, 3) == ["7", "0", "8"]
    expect column(tab, 4) == ["$10.00", "$1.00", "$6.00"]
    expect column(tab, 5) == ["$1.43", "Passed forward", "$0.75"]
    tab.click("Period 2")
    expect tab.texts(css(".receipt .total > *")) == ["Passed forward", "$1.00"]
  })
}

test "a period's receipt shows the whole sum, and a keeper sees every charge" with test_tabs {
  play(() => {
    tab = after_three_counts().kim.open_tab("/prices/3")
    expect tab.texts(css("h1")) == ["Mar 3 to Mar 4, 2027"]
    expect tab.texts(css(".receipt dd"))
      == ["$23.00", "$4.00", "$18.00", "$1.00", "$10.00", "7", "$1.43"]
    expect tab.texts(css(".charges li")) == ["bo 6 of 7 cups $8.57", "kim 1 of 7 cups $1.43"]
    expect tab.texts(css(".purchases li")) == ["Milk bo, Mar 3 $4.00"]
  })
}

test "a member is sent only their own share" {
  play(() => {
    staff = after_three_counts()
    expect staff.bo.send(Server.history.report(3)).shares.map(share => share.name) == ["bo"]
    expect staff.ann.send(Server.history.report(3)).shares.is_empty()
    for number in [0, 4, Int.min_value()] {
      expect staff.ann.send(Server.history.report(number)) fails e and e.kind is :not_found
    }
  })
}

test "a member who wasn't charged is told why" with test_tabs {
  play(() => {
    tab = after_three_counts().ann.open_tab("/prices/3")
    expect tab.is_visible("You had no cups, so you weren't charged.")
    tab.visit("/prices/2")
    expect tab.is_visible("Nobody recorded a cup, so the next period's cups cover this cost.")
  })
}

test "the chart's bars are to scale, and its average counts each cost once" with test_tabs {
  play(() => {
    tab = after_three_counts().bo.open_tab(each("/", "/prices"))
    expect tab.texts(css(".price-chart .figure")) == ["$0.75", "No cups", "$1.43"]
    expect tab.texts(css(".price-chart small")) == ["Mar 2", "Mar 3", "Mar 4"]
    expect tab.attribute(css("li:first-child .bar"), "style") == "height: 52%;"
    expect tab.attribute(css("li:last-child .bar"), "style") == "height: 100%;"
    expect tab.is_visible("On average $1.07, over 3 counts.")  // That's $16 for 15 cups.
    tab.click("Mar 2: 8 cups for $6.00, or $0.75 each")
    expect tab.address() == "/prices/1"
  })
}

test "the first screen charts the last twelve periods, even if every cup was free" with test_tabs {
  play(() => {
    kim = keeper("kim")
    for _ in 0..13 {
      drink(kim)
      count(kim, 0)
    }

    tab = kim.open_tab("/")
    expect tab.texts(css(".price-chart .figure")) == List.filled(12, Text("$0.00"))
    expect tab.attribute(css(".price-chart li:first-child a"), "href") == "/prices/2"
  })
}

// ## The cupboard

fn item_cells(tab: BrowserTab, row: Int) -> List<Text> {
  tab.texts(css(".items tbody tr:nth-child({row}) > *"))
}

test "every member sees what became of each item, and of everything else" with test_tabs {
  play(() => {
    staff = after_counting_beans()
    buy(staff.ann, 4, "Sugar")
    count_packs(staff.kim, [("beans", 3.5)], other: 3)
    buy_packs(staff.ann, 10, "BEANS", 150)
    buy(staff.ann, 2, "Filters")
    count_packs(staff.kim, [("beans", 10.25)], other: 0.50)

    tab = staff.ann.open_tab("/prices/1")
    expect item_cells(tab, 1) == ["Beans", "0", "5", "1.5", "3.5", "$15.00", "$41.00"]
    expect item_cells(tab, 2).is_empty()
    tab.visit("/prices/2")
    expect item_cells(tab, 1) == ["Beans", "3.5", "0", "0", "3.5", "$0.00", "$41.00"]
    tab.visit("/prices/3")
    expect item_cells(tab, 1) == ["BEANS", "3.5", "10", "3.25", "10.25", "$38.00", "$153.00"]
    expect item_cells(tab, 2) == ["Everything else", "$3.00", "$2.00", "—", "—", "$4.50", "$0.50"]
  })
}

test "a period without items is all everything else" with test_tabs {
  play(() => {
    tab = after_three_counts().ann.open_tab("/prices/3")
    expect item_cells(tab, 1) == ["Everything else", "$23.00", "$4.00", "—", "—", "$9.00", "$18.00"]
  })
}
