import test_tabs { css }
import server/scenarios { TestClient }
import ./counts { count }
import ./cups { drink }
import ./main { play }
import ./office { after_three_counts }
import ./people { id_of, member }
import ./purchases { buy }
import ./screens { column }

with scenarios

pub fn balance_of(person: TestClient) -> Money { person.send(Server.balances.mine()).balance }

pub fn newest_line(reader: TestClient) -> Line {
  reader.send(Server.balances.statement(none)).lines.last() else panic("the statement is empty")
}

test "a new member is all square, and has no estimate until there's a price" with test_tabs {
  play(() => {
    tab = member("ann").open_tab("/")
    tab.click("I had a cup")
    expect tab.texts(css(".balance")) == ["$0.00"] and tab.is_visible("All square")
    expect tab.is_visible("1 cup will be charged at the next count.")
    tab.click("Statement")
    expect tab.is_visible("No purchases or charges yet.")
  })
}

test "new cups are estimated at the latest price, and aren't in the balance yet" with test_tabs {
  play(() => {
    staff = after_three_counts()
    count(staff.kim, 17)  // This period has no cups, and so no price.
    drink(staff.bo, 2)
    drink(staff.ann)
    tab = staff.bo.open_tab("/")
    expect tab.texts(css(".balance")) == ["−$8.32"] and tab.is_visible("Behind")
    expect tab.is_visible(
      "2 cups will be charged at the next count. At the latest price, that's about $2.86."
    )
  })
}

test "a statement has a running balance, newest first" with test_tabs {
  play(() => {
    staff = after_three_counts()
    buy(staff.bo, 10, "Tea")
    tab = staff.bo.open_tab("/balance")
    expect column(tab, 1)
      == ["Bought: Tea", "6 cups in period 3", "Bought: Milk", "5 cups in period 1"]
    expect column(tab, 2) == ["Mar 4, 2027", "Mar 4, 2027", "Mar 3, 2027", "Mar 2, 2027"]
    expect column(tab, 3) == ["+$10.00", "−$8.57", "+$4.00", "−$3.75"]
    expect column(tab, 4) == ["$1.68", "−$8.32", "$0.25", "−$3.75"]
    expect tab.texts(css(".balance")) == ["+$1.68"] and tab.is_visible("Ahead")
  })
}

test "a keeper sees everyone's balance, lowest first, and can open their statements"
    with test_tabs {
  play(() => {
    staff = after_three_counts()
    drink(staff.ann, 2)
    tab = staff.kim.open_tab("/people")
    expect tab.texts(css("tbody a")) == ["bo", "kim", "Admin", "ann"]
    expect column(tab, 3) == ["0", "0", "0", "2"]
    expect column(tab, 4) == ["−$8.32", "−$1.43", "$0.00", "+$27.75"]
    tab.click("ann")
    expect column(tab, 3) == ["−$2.25", "+$30.00"] and tab.texts(css(".balance")) == ["+$27.75"]
  })
}

test "a member can't read someone else's statement" {
  play(() => {
    staff = after_three_counts()
    reading = Server.balances.statement(id_of(staff.kim, "ann"))
    expect staff.bo.send(reading) fails e
      and e.message == "Only a keeper can see someone else's balance."
  })
}
