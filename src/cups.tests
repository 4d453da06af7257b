import test_tabs { css }
import server/scenarios { TestClient, wait }
import ./counts { count }
import ./main { play }
import ./people { keeper, member }

with scenarios

pub fn drink(drinker: TestClient, cups: Int = 1) {
  for _ in 0..cups { drinker.send(Server.cups.add()) }
}

pub fn newest_cup_id(drinker: TestClient) -> Text {
  drinker.send(Server.cups.mine()).newest?.id else panic("they have no cups")
}

test "each tap adds a mark to your own tally, and a slip can be taken back" with test_tabs {
  play(() => {
    drink(member("bo"), 2)
    tab = member("ann").open_tab("/")
    expect tab.is_visible("0 cups") and not tab.is_visible("Take it back")
    for _ in 0..7 { tab.click("I had a cup") }
    wait(10m)
    tab.click("I had a cup")
    tab.click("Take it back")
    expect tab.is_visible("7 cups") and tab.is_visible("Yours so far. The whole office has had 9.")
    expect tab.count(css(".marks svg")) == 2 and tab.count(css(".marks line")) == 7
    expect tab.texts(css(".tally time")) == ["10 minutes ago"]
  })
}

test "a count starts a new tally on a screen that's open" with test_tabs {
  play(() => {
    tab = member("ann").open_tab("/")
    tab.click("I had a cup")
    count(keeper("kim"), 0)
    wait(5s)
    expect tab.is_visible("0 cups")
      and tab.is_visible("Yours since Mar 1. The whole office has had 0.")
  })
}

test "a cup can't be taken back by someone else, or once it has been counted" {
  play(() => {
    (kim, ann) = (keeper("kim"), member("ann"))
    drink(ann)
    taking_back = Server.cups.take_back(newest_cup_id(ann))
    expect kim.send(taking_back) fails e and e.kind is :not_found
    count(kim, 0)
    expect ann.send(taking_back) fails e and e.message.contains("has been charged in a count")
  })
}
