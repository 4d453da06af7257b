// People may share a name, and are then told apart by their addresses.
import test_tabs { css }
import server/scenarios { TestClient, becomes_true, wait }
import ../share/money { Money }
import ./account { change_name, joined }
import ./balances
import ./counts { count }
import ./cups { drink }
import ./main { play }
import ./people { id_of, known_as }
import ./purchases { buy, column, newest_purchase }

with scenarios

const sam_lee = "Sam (sam.lee@example.com)"
const sam_roy = "Sam (sam.roy@example.com)"

data Office { kim: TestClient, ann: TestClient, bo: TestClient, lee: TestClient, roy: TestClient }

fn with_two_sams() -> Office {
  Office {
    kim: known_as("Kim", "kim", :keeper),
    ann: known_as("Ann", "ann"),
    bo: known_as("Bo", "bo"),
    lee: known_as("Sam", "sam.lee"),
    roy: known_as("Sam", "sam.roy"),
  }
}

fn after_the_sams_are_charged() -> Office {
  staff = with_two_sams()
  buy(staff.lee, 12)
  drink(staff.lee)
  drink(staff.roy, 3)
  count(staff.kim, 8)
  staff
}

fn balance_of(person: TestClient) -> Money { person.send(Server.balances.mine()).balance }

test "a repayment is credited to the Sam who was chosen" with test_tabs {
  play(() => {
    staff = with_two_sams()
    tab = staff.ann.open_tab("/balance")
    tab.click("I was paid back")
    tab.press_in("Who paid", "down")
    expect tab.texts(css("[role=option]")) == [
      "Admin (admin@example.com)",
      "Kim (kim@example.com)",
      "Bo (bo@example.com)",
      sam_lee,
      sam_roy,
    ]

    tab.type("Who paid", "roy")
    expect tab.texts(css("[role=option]")) == [sam_roy]
    tab.click(css("[role=option]"))
    tab.type("Amount paid", "5")
    tab.click("Save repayment")
    expect [staff.roy, staff.lee, staff.ann].map(balance_of) == [5, 0, -5]
    expect column(tab, 1) == ["Paid back by {sam_roy}"]
  })
}

test "the shopper, a buyer and each charge say which Sam is meant" with test_tabs {
  play(() => {
    staff = after_the_sams_are_charged()
    tab = staff.ann.open_tab("/")
    expect tab.texts(css(".shopper strong")) == ["It's {sam_roy}'s turn"]
    tab.click("Supplies")
    expect column(tab, 2) == [sam_lee]
    tab.visit("/prices/1")
    expect tab.has_text(css("main"), "Counted by Kim on")
    expect staff.kim.open_tab("/prices/1").texts(css(".charges li"))
      == ["{sam_roy} 3 of 4 cups $3.00", "{sam_lee} 1 of 4 cups $1.00"]
  })
}

test "once one Sam takes another name, neither needs an address" with test_tabs {
  play(() => {
    staff = after_the_sams_are_charged()
    change_name(staff.roy, "Sam Roy")
    tab = staff.ann.open_tab("/")
    expect tab.texts(css(".shopper strong")) == ["It's Sam Roy's turn"]
    tab.click("Supplies")
    expect column(tab, 2) == ["Sam"]
    expect [staff.roy, staff.lee].map(balance_of) == [-3, 11]
  })
}

test "capitals and spaces don't make a name different, and a search matches the buyer as shown"
    with test_tabs {
  play(() => {
    staff = with_two_sams()
    buy(staff.ann, 3, "Tea")
    buy(staff.bo, 2, "Milk")
    expect not staff.ann.open_tab("/supplies?search=bo@").is_visible("Milk")

    tab = staff.ann.open_tab("/supplies")
    change_name(staff.bo, "ANN ")
    expect becomes_true(
      3s,
      () => column(tab, 2) == ["ANN (bo@example.com)", "Ann (ann@example.com)"],
    )
    tab.type("Search purchases", "bo@")
    wait(1s)
    expect column(tab, 1) == ["Milk"]
  })
}

test "a newcomer's name counts once they're let in, and still does once they're disabled" {
  play(() => {
    Office { kim, ann, .. } = with_two_sams()
    buy(ann, 3, "Tea")
    change_name(joined("new"), "Ann")
    expect newest_purchase(ann).buyer == "Ann"
    kim.send(Server.people.let_in(id_of(kim, "new")))
    expect newest_purchase(ann).buyer == "Ann (ann@example.com)"
    kim.send(Server.people.set_disabled(id_of(kim, "new"), true))
    expect newest_purchase(ann).buyer == "Ann (ann@example.com)"
  })
}
