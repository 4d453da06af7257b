// A long name has to wrap. These tests measure the page, so they run in Chromium.
import test_tabs { BrowserTab, css }
import server/scenarios
import ./main { play }
import ./people { id_of, keeper, known_as }

with scenarios

test "a long name fits in its statement's heading on a phone" with test_tabs {
  set_time_limit(2m)
  play(() => {
    (kim, _) = (keeper("kim"), known_as("samantha.featherstonehaugh@example.com", "sam"))
    tab = kim.open_tab("/people/{id_of(kim, "sam")}")
    tab.resize(390, 800)
    expect tab.texts(css("h1")) == ["samantha.featherstonehaugh@example.com"]
    expect not tab.overflows_horizontally(css("html, h1"))
  })
}
