import test_tabs { css, open_tab }
import server/scenarios
import ./account { join_by_form, joined }
import ./main { play }

test "each tap adds a cup to your own tally" with scenarios, test_tabs {
  play(() => {
    _ = joined("bo").send(Server.cups.add())
    tab = open_tab("/")
    join_by_form(tab, "ann")
    for _ in 0..2 { tab.click("I had a cup") }
    expect tab.texts(css(".cup-count")) == ["2 cups"]
  })
}
