// Getting from one screen to another.
import test_tabs
import server/scenarios
import ./main { play }
import ./people { member }

with scenarios

test "the menu leads back to the button for a cup" with test_tabs {
  play(() => {
    tab = member("ann").open_tab("/supplies")
    tab.click("Coffee")
    expect tab.address() == "/" and tab.is_visible("I had a cup")
    expect tab.attribute("Coffee", "aria-current") == "page"
  })
}
