import test_tabs { css }
import server/scenarios
import ./main { play }
import ./people { member }

test "each tap adds a cup to your own tally" with scenarios, test_tabs {
  play(() => {
    _ = member("bo").send(Server.cups.add())
    tab = member("ann").open_tab("/")
    for _ in 0..2 { tab.click("I had a cup") }
    expect tab.texts(css(".cup-count")) == ["2 cups"]
  })
}
