import test_tabs { BrowserTab, css }
import server/scenarios { becomes_true }
import ./account { signed_in }
import ./cups { drink }
import ./main { play }
import ./office { after_three_counts }
import ./people { id_of, member }
import ./purchases { buy }

with scenarios

fn comes_to_say(tab: BrowserTab, headline: Text) -> Bool {
  becomes_true(10s, () => tab.texts(css(".shopper strong")) == [headline])
}

test "the person furthest behind is asked to shop, until they have" with test_tabs {
  play(() => {
    staff = after_three_counts()
    (ann, bo) = (staff.ann.open_tab("/"), staff.bo.open_tab("/"))
    expect comes_to_say(ann, "It's bo's turn") and comes_to_say(bo, "It's your turn")
    buy(staff.bo, 10)
    expect comes_to_say(bo, "It's kim's turn")

    // The admin's balance of zero is now the lowest, but they've never had a cup.
    buy(staff.kim, 10)
    expect comes_to_say(ann, "It's bo's turn")
  })
}

test "nobody is asked until someone has had a cup" {
  play(() => {
    (ann, bo) = (member("ann"), member("bo"))
    expect ann.send(Server.shopping.next_shopper()) is none
    drink(bo, 2)
    expect ann.send(Server.shopping.next_shopper())?.name == "bo"
    drink(ann)  // They're tied, and she joined first.
    expect ann.send(Server.shopping.next_shopper())?.name == "ann"
  })
}

test "someone who has left isn't asked to shop" {
  play(() => {
    (staff, admin) = (after_three_counts(), signed_in("admin"))
    bo_id = id_of(admin, "bo")
    admin.send(
      each(Server.people.set_disabled(bo_id, true), Server.people.set_role(bo_id, :waiting))
    )
    expect staff.ann.send(Server.shopping.next_shopper())?.name == "kim"
  })
}

test "people share a shopping list, which has each thing once" with test_tabs {
  play(() => {
    (ann, bo) = (member("ann").open_tab("/"), member("bo").open_tab("/"))
    for description in ["Oat milk", "Filters", "oat MILK"] {
      ann.type("What's running low?", description)
      ann.click("Add")
    }

    expect becomes_true(5s, () => bo.texts(css(".needs li")) == ["Oat milk", "Filters"])
    bo.click("Cross off Oat milk")
    expect becomes_true(5s, () => ann.texts(css(".needs li")) == ["Filters"])
  })
}

test "a full shopping list says so" {
  play(() => {
    ann = member("ann")
    for number in 1..=30 { ann.send(Server.shopping.add_need("Syrup {number}")) }
    expect ann.send(Server.shopping.add_need("Tea")) fails e and e.message.contains("list is full")
  })
}

test "spaces between words make another thing, and a full list takes one that it has" {
  play(() => {
    ann = member("ann")
    for description in ["Oat milk", "OAT MILK", "Oat  milk"] {
      ann.send(Server.shopping.add_need(description))
    }

    expect ann.send(Server.shopping.needs()).map(it => it.description) == ["Oat milk", "Oat  milk"]
    for number in 1..=28 { ann.send(Server.shopping.add_need("Syrup {number}")) }
    ann.send(Server.shopping.add_need("oat milk"))
    expect ann.send(Server.shopping.needs()).size == 30
    expect ann.send(Server.shopping.add_need("Tea")) fails e and e.message.contains("list is full")
  })
}
