// Two keepers who decide on the same newcomer.
import test_tabs { css }
import server/scenarios { TestClient, wait }
import ./account { joined }
import ./cups { drink }
import ./main { play }
import ./people { keeper }
import ./repayments

with scenarios, test_tabs

fn is_under_who_paid(reader: TestClient, name: Str) -> Bool {
  reader.send(Server.repayments.coworkers()).any(it => it.name == "{name} ({name}@example.com)")
}

test "the first keeper to press decides, and the second is told" {
  play(() => {
    (kim, lee, _, cy) = (keeper("kim"), keeper("lee"), joined("mal"), joined("cy"))
    (kims, lees) = (kim.open_tab("/people"), lee.open_tab("/people"))
    kims.set_network(:late_request(3s), only: "/_calls/people/let_in")
    kims.click("Let mal@example.com in")
    lees.click("Turn mal@example.com away")
    wait(10s)
    expect not is_under_who_paid(kim, "mal")
    expect kims.has_text(css("body"), "mal has been turned away")

    kims.set_network(:ok)
    lees.set_network(:late_request(3s), only: "/_calls/people/turn_away")
    lees.click("Turn cy@example.com away")
    kims.click("Let cy@example.com in")
    wait(10s)
    expect lees.has_text(css("body"), "cy has been let in")
    drink(cy)

    kims.click("Manage mal@example.com")
    kims.click("Enable")
    expect not is_under_who_paid(kim, "mal")
    kims.click("Let mal@example.com in")
    expect is_under_who_paid(kim, "mal")
  })
}
