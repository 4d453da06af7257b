// People may share a name, and are then told apart by their addresses.
import test_tabs { css }
import unicode
import extra/data_table { Query }
import server/scenarios { TestClient, becomes_true, wait }
import ./account { change_name, joined, signed_in }
import ./balances { balance_of }
import ./counts { count, recounting, worth }
import ./cups { drink }
import ./history
import ./main { play }
import ./people { id_of, invited, known_as }
import ./purchases { buy, newest_purchase }
import ./repayments
import ./screens { column, follow_every_link }
import ./shopping

with scenarios

const sam_lee = "Sam (sam.lee@example.com)"
const sam_roy = "Sam (sam.roy@example.com)"

data OfficeWithSams {
  kim: TestClient,
  ann: TestClient,
  bo: TestClient,
  lee: TestClient,
  roy: TestClient,
}

fn with_two_sams() -> OfficeWithSams {
  OfficeWithSams {
    kim: known_as("Kim", "kim", :keeper),
    ann: known_as("Ann", "ann"),
    bo: known_as("Bo", "bo"),
    lee: known_as("Sam", "sam.lee"),
    roy: known_as("Sam", "sam.roy"),
  }
}

fn after_the_sams_are_charged() -> OfficeWithSams {
  staff = with_two_sams()
  buy(staff.lee, 12)
  drink(staff.lee)
  drink(staff.roy, 3)
  count(staff.kim, 8)
  staff
}

test "a repayment is credited to the Sam who was chosen" with test_tabs {
  play(() => {
    staff = with_two_sams()
    tab = staff.ann.open_tab("/balance")
    tab.click("I was paid back")
    tab.press_in("Who paid", "down")
    expect tab.texts(css("[role=option]")) == [
      "Admin (admin@example.com)",
      "Kim (kim@example.com)",
      "Bo (bo@example.com)",
      sam_lee,
      sam_roy,
    ]

    tab.type("Who paid", "roy")
    expect tab.texts(css("[role=option]")) == [sam_roy]
    tab.click(css("[role=option]"))
    tab.type("Amount paid", "5")
    tab.click("Save repayment")
    expect [staff.roy, staff.lee, staff.ann].map(balance_of) == [5, 0, -5]
    expect column(tab, 1) == ["Paid back by {sam_roy}"]
  })
}

test "the choice holds, however alike the names and addresses are" with test_tabs {
  set_time_limit(2m)
  play(() => {
    (ann, _) = (known_as("Ann", "ann"), known_as("Sam", "sam.lee"))
    (name, mailbox) = each(
      (sam_lee, "mal"),
      (" sam  ", "sam.le"),
      ("Sam", "a.sam.lee"),
      ("Sam", "sám.lee"),
      ("Sam\nx", "x"),
    )
    payer = known_as(name, mailbox)
    tab = ann.open_tab("/balance")
    tab.click("I was paid back")
    tab.type("Who paid", "sam")
    expect Set.of(tab.texts(css("[role=option]"))).size == 2
    tab.click(css("[role=option]:last-child"))
    tab.type("Amount paid", "5")
    tab.click("Save repayment")
    expect [payer, ann].map(balance_of) == [5, -5]
  })
}

// The proof that no two choices read the same takes this for granted.
test "no account can have another's address, or one with a parenthesis" {
  play(() => {
    (admin, address) = (
      signed_in("admin"),
      each("ADMIN@example.com", "a(b@example.com", "a@ex(ample.com", "\"a(b\"@example.com"),
    )
    expect admin.send(Server.people.invite("Sam", address, :member)) fails _
    expect admin.send(Server.people.list()).size == 1
  })
}

test "a name that changes after it's chosen doesn't send the money to someone else" with test_tabs {
  play(() => {
    staff = with_two_sams()
    tab = staff.ann.open_tab("/balance")
    tab.click("I was paid back")
    tab.type("Who paid", "bo")
    tab.click(css("[role=option]"))
    change_name(staff.bo, "Bob")
    change_name(staff.lee, each("Bo", "Bo (bo@example.com)"))
    wait(5s)
    tab.type("Amount paid", "5")
    tab.click("Save repayment")
    expect [staff.bo, staff.lee].map(balance_of) == [5, 0]
  })
}

test "the shopper, a buyer and each charge say which Sam is meant" with test_tabs {
  play(() => {
    staff = after_the_sams_are_charged()
    tab = staff.ann.open_tab("/")
    expect tab.texts(css(".shopper strong")) == ["It's {sam_roy}'s turn"]
    expect tab.texts(css(".shopper > :first-child")) == ["S"]  // The address adds no initial.
    tab.click("Supplies")
    expect column(tab, 2) == [sam_lee]
    tab.visit("/prices/1")
    expect tab.has_text(css("main"), "Counted by Kim on")
    expect staff.kim.open_tab("/prices/1").texts(css(".charges li"))
      == ["{sam_roy} 3 of 4 cups $3.00", "{sam_lee} 1 of 4 cups $1.00"]
  })
}

test "once one Sam takes another name, neither needs an address" with test_tabs {
  play(() => {
    staff = after_the_sams_are_charged()
    change_name(staff.roy, "Sam Roy")
    tab = staff.ann.open_tab("/")
    expect tab.texts(css(".shopper strong")) == ["It's Sam Roy's turn"]
    tab.click("Supplies")
    expect column(tab, 2) == ["Sam"]
    expect [staff.roy, staff.lee].map(balance_of) == [-3, 11]
  })
}

test "capitals and spaces don't make a name different, and a search matches the buyer as shown"
    with test_tabs {
  play(() => {
    staff = with_two_sams()
    buy(staff.ann, 3, "Tea")
    buy(staff.bo, 2, "Milk")
    expect not staff.ann.open_tab("/supplies?search=bo@").is_visible("Milk")

    tab = staff.ann.open_tab("/supplies")
    change_name(staff.bo, "ANN ")
    expect becomes_true(
      3s,
      () => column(tab, 2) == ["ANN (bo@example.com)", "Ann (ann@example.com)"],
    )
    tab.type("Search purchases", "bo@")
    wait(1s)
    expect column(tab, 1) == ["Milk"]
  })
}

test "a name that spells out a coworker's address is shown as typed" {
  play(() => {
    OfficeWithSams { ann, bo, .. } = with_two_sams()
    buy(bo, 3, "Tea")
    change_name(bo, sam_lee)
    expect newest_purchase(ann).buyer == sam_lee
  })
}

test "a newcomer's name counts once they're let in, and still does once they're disabled" {
  play(() => {
    OfficeWithSams { kim, ann, .. } = with_two_sams()
    buy(ann, 3, "Tea")
    change_name(joined("new"), "Ann")
    expect newest_purchase(ann).buyer == "Ann"
    kim.send(Server.people.let_in(id_of(kim, "new")))
    expect newest_purchase(ann).buyer == "Ann (ann@example.com)"
    kim.send(Server.people.set_disabled(id_of(kim, "new"), true))
    expect newest_purchase(ann).buyer == "Ann (ann@example.com)"
  })
}

test "someone who is disabled stops seeing the names on a screen that they had open"
    with test_tabs {
  play(() => {
    staff = with_two_sams()
    tab = staff.ann.open_tab("/balance")
    tab.click("I was paid back")
    tab.type("Who paid", "roy")
    expect tab.screen().contains(sam_roy)
    staff.kim.send(Server.people.set_disabled(id_of(staff.kim, "ann"), true))
    expect becomes_true(15s, () => not tab.screen().contains("Sam"))
  })
}

// ## Any names, anywhere

// Two people have the same name just if they have the same `Name`, however each has typed it.
table Name | words: Str {
  sam      | "Sam"
  sam_roy  | "Sam Roy"
  samroy   | "SamRoy"
  accented | "Sám Roy"
}

type Typing = plain | capitals | padded | spaced_out
type Status = active | disabled | demoted
type Newcomer = waiting | turned_away | invited

data Alias { name: Name, typing: Typing }

fn Alias.text(self) -> Text {
  match @typing {
    :plain => @name.words
    :capitals => unicode.upper(@name.words)
    :padded => "  {@name.words} "
    :spaced_out => @name.words.replace(" ", " \u{a0} ")
  }
}

// Each of the three buys something, drinks, and is paid by the next. The first counts, the second
// corrects that, and the third is furthest behind.
fn use_the_fund(keepers: [(TestClient, Text)]) {
  for i, (person, id) in keepers {
    buy(person, 10)
    drink(person, i + 1)
    person.send(Server.repayments.add(id, keepers[(i + 1) % 3].1, 1))
  }

  count(keepers[0].0, 0)
  _ = keepers[1].0.send(recounting(1, worth(0), worth(6)))
  for (person, _) in keepers { buy(person, 1) }
}

fn Newcomer.arrive(self, admin: TestClient, name: Str) {
  if self is :invited {
    admin.send(Server.people.invite(name, "new@example.com", :member))
  } else {
    change_name(joined("new"), name)
    if self is :turned_away { admin.send(Server.people.turn_away(id_of(admin, "new"))) }
  }
}

fn check_every_reply(people: [(Alias, Status); 3], newcomer: (Alias, Newcomer)) {
  (typed, in_fund) = (people.map(it => it.0.text()), [0, 1, 2].filter(i => people[i].1 != :demoted))
  full = List.filled_by(3, i => Text("{typed[i]} (p{i}@example.com)"))
  shown = List.filled_by(3, i => {
    if in_fund.any(j => j != i and people[j].0.name == people[i].0.name) {
      full[i]
    } else {
      typed[i]
    }
  })

  play(() => {
    (admin, keepers) = (signed_in("admin"), List.filled_by(3, i => invited("p{i}", :keeper)))
    use_the_fund(keepers)
    newcomer.1.arrive(admin, newcomer.0.text())
    for i, (person, id) in keepers {
      change_name(person, typed[i])
      match people[i].1 {
        :active => {}
        :disabled => admin.send(Server.people.set_disabled(id, true))
        :demoted => admin.send(Server.people.set_role(id, :waiting))
      }
    }

    expect admin.send(Server.repayments.coworkers())[1..].map(it => (it.id, it.name))
      == in_fund.map(i => (keepers[i].1, full[i]))
    expect admin.send(Server.shopping.next_shopper())?.name
      == people.find_last_where(it => it.1 == :active).map(i => shown[i])
    expect admin.send(Server.purchases.list(Query {})).rows.map(it => it.buyer)
      == (shown + shown).reversed()
    expect admin.send(Server.counts.sheet()).purchases.map(it => it.buyer) == shown.reversed()
    expect admin.send(Server.people.list())[1..4].map(it => it.name) == typed

    report = admin.send(Server.history.report(1))
    expect report.counted_by == shown[0] and report.correction?.keeper == shown[1]
    expect report.shares.map(it => it.name) == shown.reversed()
    expect report.purchases.map(it => it.buyer) == shown.reversed()

    for i, (_, id) in keepers {
      statement = admin.send(Server.balances.statement(id))
      expect statement.name == shown[i] and statement.standing.balance.units == 700 - 400 * i
      lines = statement.lines.map(it => it.text)
      expect lines.has("Paid back by {shown[(i + 1) % 3]}")
        and lines.has("Paid {shown[(i + 2) % 3]}")
    }
  })
}

test "every reply adds an address just when someone else in the fund has that name today" (
  people: [(Alias, Status); 3],
  newcomer: (Alias, Newcomer),
) {
  set_time_limit(5m)
  check_every_reply(people, newcomer)
}

test "someone outside the fund gives nobody else an address" {
  set_time_limit(2m)
  (sam, other) = (Alias { name: :sam, typing: :plain }, Alias { name: :samroy, typing: :plain })
  check_every_reply(
    [(sam, :active), (sam, :demoted), (other, :disabled)],
    (sam, each(:waiting, :turned_away, :invited)),
  )
}

// This covers a screen that's added later, too.
test "no screen but the People list names a Sam without an address" with test_tabs {
  set_time_limit(5m)
  play(() => {
    keepers = List.filled_by(3, i => invited("p{i}", :keeper))
    use_the_fund(keepers)
    for i, name in ["Sam", "SAM", "sam"] { change_name(keepers[i].0, name) }
    tab = signed_in("admin").open_tab("/")
    var seen = 0
    _ = follow_every_link(tab, () => {
      if tab.address() == "/people" { return }
      for after_name in tab.texts(css("main"))[0].lower_ascii().split_text("sam").list()[1..] {
        expect [0, 1, 2].any(i => after_name.starts_with(" (p{i}@example.com)"))
        seen += 1
      }
    })

    expect seen > 0
  })
}
