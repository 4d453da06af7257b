// Getting from one screen to another.
import test_tabs { css }
import server/scenarios
import ./main { play }
import ./office { after_three_counts }
import ./people { member }
import ./screens { follow_every_link }

with scenarios

test "the menu leads back to the button for a cup" with test_tabs {
  play(() => {
    tab = member("ann").open_tab("/supplies")
    tab.click("Coffee")
    expect tab.address() == "/" and tab.is_visible("I had a cup")
    expect tab.attribute("Coffee", "aria-current") == "page"
  })
}

test "every link that someone is shown leads to a screen that they may open" with test_tabs {
  set_time_limit(5m)
  play(() => {
    staff = after_three_counts()
    tab = each(staff.kim, staff.bo).open_tab("/")
    pressed = follow_every_link(tab, () => {
      expect tab.count(css("h1")) == 1 and tab.count(css(".notice-page")) == 0
    })

    expect pressed.has("Period 1")  // That's two screens deep.
  })
}
