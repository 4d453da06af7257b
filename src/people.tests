import test_tabs { css, open_tab }
import server/scenarios { TestClient, anonymous, becomes_true, checkpoint }
import ./account { change_name, joined, mailed_code, signed_in }
import ./main { play }
import ./people
import ./repayments { is_under_who_paid }
import ./reset
import ./roles { Role }
import ./screens { column, join_by_form }

// Returns someone whom the admin has invited, and their account's id.
pub fn invited(name: Str, role: Role = :member) -> (TestClient, Text) {
  (admin, since) = (signed_in("admin"), checkpoint())
  admin.send(Server.people.invite(name, "{name}@example.com", role))
  anonymous().send(Server.reset.set_password(mailed_code(name, since), "a-password"))
  (signed_in(name), id_of(admin, name))
}

pub fn member(name: Str) -> TestClient { invited(name).0 }
pub fn keeper(name: Str) -> TestClient { invited(name, :keeper).0 }

// Returns someone whose address starts with `mailbox`, and who goes by another name.
pub fn known_as(name: UserName, mailbox: Str, role: Role = :member) -> TestClient {
  (person, _) = invited(mailbox, role)
  change_name(person, name)
  person
}

pub fn listed_person(staff: TestClient, name: Str) -> Person {
  everyone = staff.send(Server.people.list())
  copy (everyone.first_where(it => it.email == "{name}@example.com") else panic("not listed"))
}

pub fn id_of(staff: TestClient, name: Str) -> Text { copy listed_person(staff, name).id }

test "a newcomer waits until a keeper lets them in" with scenarios, test_tabs {
  play(() => {
    (kim, newcomer) = (keeper("kim"), open_tab("/"))
    join_by_form(newcomer, "ann")
    expect newcomer.has_text(css("main"), "when the fund's keeper lets you in")
    office = kim.open_tab("/")
    office.click("1 person is waiting to be let in.")
    office.click("Let ann@example.com in")
    expect becomes_true(15s, () => newcomer.is_visible("I had a cup"))
  })
}

test "someone who is turned away is signed out, and no longer waiting" with scenarios, test_tabs {
  play(() => {
    (kim, stranger) = (keeper("kim"), joined("mal"))
    kim.open_tab("/people").click("Turn mal@example.com away")
    expect kim.send(Server.people.waiting_count()) == 0
    expect stranger.send(Server.account.me()) fails e and e.kind is :signed_out
  })
}

test "only a keeper lets someone in, and a late press doesn't demote them" with scenarios {
  play(() => {
    (admin, ann) = (signed_in("admin"), joined("ann"))
    ann_id = id_of(admin, "ann")
    for caller in [copy ann, member("bo")] {
      expect caller.send(Server.people.let_in(ann_id)) fails e and e.kind is :forbidden
    }

    admin.send(Server.people.set_role(ann_id, :keeper))
    admin.send(Server.people.let_in(ann_id))
    expect ann.send(Server.account.me()).is_keeper
  })
}

test "an admin invites someone as a keeper, demotes them, and disables them"
    with scenarios, test_tabs {
  play(() => {
    (office, since) = (signed_in("admin").open_tab("/account"), checkpoint())
    office.click("People")
    office.click("Invite someone")
    office.type("Their name", "ann")
    office.type("Their email", "ann@example.com")
    office.type("Their role", "keeper")
    office.click("Invite")
    anonymous().send(Server.reset.set_password(mailed_code("ann", since), "a-password"))

    ann = signed_in("ann")
    expect ann.send(Server.people.list()).size == 2
    office.click("Manage ann@example.com")
    office.click("Make member")
    expect ann.send(Server.people.list()) fails e and e.kind is :forbidden
    office.click("Manage ann@example.com")
    office.click("Disable")
    expect ann.send(Server.people.list()) fails e and e.kind is :signed_out
  })
}

test "keepers can't give a role, or change their equals or an admin" with scenarios {
  play(() => {
    (ann, _) = (keeper("ann"), keeper("bo"))
    inviting = Server.people.invite("cy", "cy@example.com", :keeper)
    expect ann.send(inviting) fails e and e.kind is :forbidden
    for person in ann.send(Server.people.list()) {
      expect ann.send(Server.people.set_disabled(person.id, true)) fails e and e.kind is :forbidden
    }
  })
}

test "an admin can disable another, even the first, but not themselves" with scenarios {
  play(() => {
    ((ann, ann_id), first) = (invited("ann", :admin), signed_in("admin"))
    ann.send(Server.people.set_disabled(id_of(ann, "admin"), true))
    expect first.send(Server.people.list()) fails e and e.kind is :signed_out
    expect ann.send(Server.people.set_disabled(ann_id, true)) fails e and e.kind is :forbidden
  })
}

test "someone who is invited isn't in the fund until they accept, and can be invited afresh"
    with scenarios, test_tabs {
  play(() => {
    (kim, inviting) = (keeper("kim"), Server.people.invite("cy", "cy@example.com", :member))
    first = checkpoint()
    kim.send(inviting)
    withdrawn_code = mailed_code("cy", first)
    tab = kim.open_tab("/people")
    expect column(tab, 2) == ["admin", "keeper", "member, invited"]
    expect not is_under_who_paid(kim, "cy") and kim.send(Server.people.waiting_count()) == 0

    tab.click("Manage cy@example.com")
    tab.click("Withdraw the invitation")
    expect tab.texts(css("tbody a")) == ["Admin", "kim"]
    expect anonymous().send(Server.reset.set_password(withdrawn_code, "a-password")) fails _

    second = checkpoint()
    kim.send(inviting)
    anonymous().send(Server.reset.set_password(mailed_code("cy", second), "a-password"))
    expect is_under_who_paid(kim, "cy")
  })
}

test "a keeper has a menu for members, and an admin for everyone else" with scenarios, test_tabs {
  play(() => {
    (kim, _, _, _) = (keeper("kim"), keeper("lee"), member("ann"), member("bo"))
    (kims, admins) = (kim.open_tab("/people"), signed_in("admin").open_tab("/people"))
    for name in ["admin", "kim", "lee", "ann", "bo"] {
      expect kims.is_visible("Manage {name}@example.com") == (name is "ann" | "bo")
      expect admins.is_visible("Manage {name}@example.com") == (name != "admin")
    }

    kims.click("Manage ann@example.com")
    expect kims.texts(css("[role=menuitem]")) == ["Disable"]
  })
}
