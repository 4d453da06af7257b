import test_tabs { css }
import server/scenarios { TestClient }
import ./main { play }
import ./people { member }

pub fn drink(drinker: TestClient, cups: Int = 1) {
  for _ in 0..cups { _ = drinker.send(Server.cups.add()) }
}

test "each tap adds a cup to your own tally" with scenarios, test_tabs {
  play(() => {
    drink(member("bo"))
    tab = member("ann").open_tab("/")
    for _ in 0..2 { tab.click("I had a cup") }
    expect tab.texts(css(".cup-count")) == ["2 cups"]
  })
}
