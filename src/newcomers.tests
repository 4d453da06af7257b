// Two keepers who decide on the same newcomer.
import test_tabs { css }
import server/scenarios { Call, TestClient, anonymous, wait }
import ./account { joined, signed_in }
import ./cups { drink }
import ./main { play }
import ./people { id_of, keeper, listed_person }
import ./repayments { is_under_who_paid }

with scenarios, test_tabs

test "the first keeper to press decides, and the second is told" {
  play(() => {
    (kim, lee, _, cy) = (keeper("kim"), keeper("lee"), joined("mal"), joined("cy"))
    (kims, lees) = (kim.open_tab("/people"), lee.open_tab("/people"))
    kims.set_network(:late_request(3s), only: "/_calls/people/let_in")
    kims.click("Let mal@example.com in")
    lees.click("Turn mal@example.com away")
    wait(10s)
    expect not is_under_who_paid(kim, "mal")
    expect kims.has_text(css("body"), "mal (mal@example.com) has been turned away")

    kims.set_network(:ok)
    lees.set_network(:late_request(3s), only: "/_calls/people/turn_away")
    lees.click("Turn cy@example.com away")
    kims.click("Let cy@example.com in")
    wait(10s)
    expect lees.has_text(css("body"), "cy (cy@example.com) has been let in")
    drink(cy)

    kims.click("Manage mal@example.com")
    kims.click("Enable")
    expect not is_under_who_paid(kim, "mal")
    kims.click("Let mal@example.com in")
    expect is_under_who_paid(kim, "mal")
  })
}

test "an admin can make a member of someone who was turned away, who is still disabled" {
  play(() => {
    (kim, _) = (keeper("kim"), joined("mal"))
    kim.open_tab("/people").click("Turn mal@example.com away")
    expect not is_under_who_paid(kim, "mal")

    tab = signed_in("admin").open_tab("/people")
    tab.click("Manage mal@example.com")
    tab.click("Make member")
    expect is_under_who_paid(kim, "mal") and listed_person(kim, "mal").is_disabled
    expect anonymous().send(Server.account.sign_in("mal@example.com", "a-password")) fails _
  })
}

// ## Any presses, in any order

type Standing = waiting | turned_away | member | disabled_member
type Press = let_in | turn_away | disable | enable

// Gives none if the press is refused.
table after_press(standing: Standing, press: Press) -> Standing? {
  :waiting                    | :let_in                => :member
  :turned_away                | :let_in                => none
  :member or :disabled_member | :let_in                => standing
  :waiting or :turned_away    | :turn_away or :disable => :turned_away
  :member or :disabled_member | :turn_away             => none
  :member or :disabled_member | :disable               => :disabled_member
  :waiting or :turned_away    | :enable                => :waiting
  :member or :disabled_member | :enable                => :member
}

fn Press.call(self, presser: TestClient, id: Str) -> Call {
  presser.new_call(match self {
    :let_in => Server.people.let_in(id)
    :turn_away => Server.people.turn_away(id)
    :disable => Server.people.set_disabled(id, true)
    :enable => Server.people.set_disabled(id, false)
  })
}

fn standing_of_mal(kim: TestClient) -> Standing {
  is_disabled = listed_person(kim, "mal").is_disabled
  if is_under_who_paid(kim, "mal") {
    if is_disabled { :disabled_member } else { :member }
  } else {
    if is_disabled { :turned_away } else { :waiting }
  }
}

test "whatever keepers press, someone only joins the fund while they're waiting" {
  set_time_limit(5m)
  play(() => {
    (kim, lee, _) = (keeper("kim"), keeper("lee"), joined("mal"))
    id = id_of(kim, "mal")
    var standing = Standing.waiting

    // Two presses reach every standing, and the third is then tried on each.
    for presser in [copy kim, copy lee, copy kim] {
      press = Press.all[each(0..Press.all.size)]
      (reply, expected) = (press.call(presser, id).send(), after_press(standing, press))
      standing = expected else standing
      expect standing_of_mal(kim) == standing
      expect reply.status() == if expected is none { 400 } else { 200 }
    }
  })
}
