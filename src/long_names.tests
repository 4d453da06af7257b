// A long name has to wrap. These tests measure the page, so they run in Chromium.
import test_tabs { BrowserTab, css, role }
import server/scenarios { TestClient }
import ./account { change_name, joined, signed_in }
import ./counts { count, recounting, worth }
import ./cups { drink }
import ./main { play }
import ./people { id_of, invited, keeper, known_as }
import ./purchases { buy }
import ./repayments
import ./screens { column, follow_every_link }

with scenarios

test "a long name fits in its statement's heading on a phone" with test_tabs {
  set_time_limit(2m)
  play(() => {
    (kim, _) = (keeper("kim"), known_as("samantha.featherstonehaugh@example.com", "sam"))
    tab = kim.open_tab("/people/{id_of(kim, "sam")}")
    tab.resize(390, 800)
    expect tab.texts(css("h1")) == ["samantha.featherstonehaugh@example.com"]
    expect not tab.overflows_horizontally(css("html, h1"))
  })
}

const longest_name = "W".repeat(100)
const lee_in_full = "{longest_name} (sam.lee@example.com)"

// Both Sams take the longest name, and one buys beans, has a cup and pays Ann. Returns Kim and Ann.
fn with_the_longest_names() -> (TestClient, TestClient) {
  (kim, (ann, ann_id)) = (keeper("kim"), invited("ann"))
  (lee, _) = (known_as(longest_name, "sam.lee"), known_as(longest_name, "sam.roy"))
  buy(lee, 12)
  drink(lee)
  ann.send(Server.repayments.add(ann_id, id_of(kim, "sam.lee"), 1))
  (kim, ann)
}

// No name spills out of a box that it's in, is cut off, or has to be scrolled to. A data table's
// buttons overhang its rows and its layout even with short names, so it's measured by its cells and
// by the box that would scroll.
fn check_fits(tab: BrowserTab, width: Int) {
  expect not tab.overflows_horizontally(css("html"))
  around_a_name = css(":not(.columns, .stack, table, tbody, tr)", showing: "WWW")
  if tab.count(around_a_name) == 0 { return }
  expect not tab.overflows_horizontally(around_a_name)
  expect tab.bounding_boxes(around_a_name).all(it => 0.0 <= it.x <= F64(width) - it.width)
}

test "a member's screens and dialogs fit the longest name, with its address" with test_tabs {
  set_time_limit(5m)
  play(() => {
    ((kim, ann), width) = (with_the_longest_names(), each(390, 1280))
    tab = ann.open_tab("/")
    tab.resize(width, 800)
    for link in ["Coffee", "Supplies", "Balance"] {
      tab.click(role(:link, link))
      check_fits(tab, width)
    }

    expect column(tab, 1) == ["Paid back by {lee_in_full}"]
    tab.click("I was paid back")
    tab.type("Who paid", "sam")
    expect tab.count(css("[role=option]")) == 2
    check_fits(tab, width)

    // The field has one line, which can't show both the name and the address.
    tab.click(css("[role=option]", text: lee_in_full))
    check_fits(tab, width)
    expect tab.has_text(css("dialog"), lee_in_full)

    office = kim.open_tab("/people/{id_of(kim, "sam.lee")}")
    office.resize(width, 800)
    expect office.texts(css("h1")) == [lee_in_full]
    check_fits(office, width)
    office.click("Supplies")
    office.click("Remove Beans")
    expect office.has_text(css("dialog"), lee_in_full)
    check_fits(office, width)
  })
}

// This covers a screen that's added later, too.
test "every screen fits the longest name, with a long address" with test_tabs {
  set_time_limit(10m)
  play(() => {
    ((kim, _), width) = (with_the_longest_names(), each(390, 800, 1280))

    // These are all the same name, but a link can only be pressed if its label is its own.
    change_name(signed_in("sam.roy"), "w" + "W".repeat(99))
    shopper = known_as("W".repeat(99) + "w", "m".repeat(64), :keeper)
    change_name(joined("w".repeat(64)), longest_name)

    drink(shopper, 9)
    count(shopper, 8)
    _ = shopper.send(recounting(1, worth(8), worth(7)))
    buy(shopper, 2, "Milk")
    tab = kim.open_tab("/")
    tab.resize(width, 800)
    expect tab.has_text(css(".shopper"), "WWW")
    _ = follow_every_link(tab, () => check_fits(tab, width))
  })
}
