import test_tabs { css }
import server/scenarios { TestClient, start }
import ./account { joined, signed_in }
import ./balances { balance_of, newest_line }
import ./counts { count }
import ./main { play }
import ./office { after_three_counts }
import ./people { id_of, invited, keeper }
import ./screens { column }

with scenarios

pub fn is_under_who_paid(reader: TestClient, name: Str) -> Bool {
  reader.send(Server.repayments.coworkers()).any(it => it.name == "{name} ({name}@example.com)")
}

test "whoever is paid back records it, which moves both balances" with test_tabs {
  play(() => {
    staff = after_three_counts()
    tab = staff.ann.open_tab("/balance")
    tab.click("I was paid back")
    tab.type("Who paid", "b")
    expect tab.texts(css("[role=option]")) == ["bo (bo@example.com)"]
    tab.click(css("[role=option]", text: "bo (bo@example.com)"))
    tab.type("Amount paid", "5")
    tab.click("Save repayment")
    expect column(tab, 1)[0] == "Paid back by bo" and tab.texts(css(".balance")) == ["+$22.75"]
    expect newest_line(staff.bo).text == "Paid ann" and newest_line(staff.bo).balance == -3.32

    tab.click("Remove “Paid back by bo”")
    tab.click("Remove")
    expect tab.texts(css(".balance")) == ["+$27.75"] and newest_line(staff.bo).balance == -8.32
  })
}

test "whoever is in the field is spelled out below it, and nobody else" with test_tabs {
  play(() => {
    tab = after_three_counts().ann.open_tab("/balance")
    tab.click("I was paid back")
    tab.type("Who paid", "b")
    expect tab.count(css(".chosen-payer")) == 0
    tab.click(css("[role=option]"))
    expect tab.texts(css(".chosen-payer")) == ["Paid by bo (bo@example.com)"]
    tab.type("Who paid", "k")
    expect tab.count(css(".chosen-payer")) == 0
    tab.type("Who paid", "kim (kim@example.com)")
    expect tab.texts(css(".chosen-payer")) == ["Paid by kim (kim@example.com)"]

    // The first closes the list, and the second takes back what was typed.
    for _ in 0..2 { tab.press("escape") }
    expect tab.texts(css(".chosen-payer")) == ["Paid by {tab.value("Who paid")}"]
  })
}

test "a keeper settles up for someone who has left" with test_tabs {
  play(() => {
    staff = after_three_counts()
    ann_id = id_of(staff.kim, "ann")
    staff.kim.send(Server.people.set_disabled(ann_id, true))
    tab = staff.kim.open_tab("/people/{ann_id}")
    tab.click("They were paid back")
    tab.type("Who paid", "b")
    tab.click(css("[role=option]", text: "bo (bo@example.com)"))
    tab.type("Amount paid", "27.75")
    tab.click("Save repayment")
    expect tab.is_visible("All square") and newest_line(staff.bo).balance == 19.43
  })
}

test "the payer can't record or remove a repayment, and a count makes it final" {
  play(() => {
    ((ann, ann_id), (bo, bo_id)) = (invited("ann"), invited("bo"))
    recording = Server.repayments.add(ann_id, bo_id, 5)
    expect bo.send(recording) fails e and e.message.contains("Only the person who got the money")
    ann.send(recording)

    removing = Server.repayments.remove(newest_line(ann).removable_repayment else never)
    expect newest_line(bo).removable_repayment is none
    expect bo.send(removing) fails e and e.kind is :not_found
    count(keeper("kim"), 0)
    expect newest_line(ann).removable_repayment is none
    expect ann.send(removing) fails e and e.message.contains("so it's final")
  })
}

test "a repayment is between two people who are in the fund" {
  play(() => {
    ((kim, kim_id), _) = (invited("kim", :keeper), joined("new"))
    kim.send(Server.people.invite("guest", "guest@example.com", :member))
    for payer_id in [copy kim_id, id_of(kim, "new"), id_of(kim, "guest"), "nobody"] {
      expect kim.send(Server.repayments.add(kim_id, payer_id, 5)) fails e and e.kind is :invalid
    }
  })
}

test "whoever was paid can remove only the repayments that they recorded" with test_tabs {
  play(() => {
    ((kim, kim_id), lee) = (invited("kim", :keeper), keeper("lee"))
    ((ann, ann_id), (bo, bo_id)) = (invited("ann"), invited("bo"))
    kim.send(Server.repayments.add(ann_id, bo_id, 50))
    ann.send(Server.repayments.add(ann_id, bo_id, 10))
    lines = copy kim.send(Server.balances.statement(ann_id)).lines
    removing = Server.repayments.remove(lines[0].removable_repayment else never)

    admin = signed_in("admin")
    for step in 0..4 {
      if step == 1 { admin.send(Server.people.set_role(kim_id, :member)) }
      if step == 2 { admin.send(Server.people.set_disabled(kim_id, true)) }
      if step == 3 { start([]) }
      expect ann.send(removing) fails e and e.message.contains("only a keeper can remove")
    }

    tab = ann.open_tab("/balance")
    expect column(tab, 3) == ["−$10.00", "−$50.00"] and tab.count(css("tbody button")) == 1
    tab.click("Remove “Paid back by bo”")
    tab.click("Remove")
    expect balance_of(ann) == -50 and balance_of(bo) == 50 and tab.count(css("tbody button")) == 0

    office = lee.open_tab("/people/{ann_id}")
    office.click("Remove “Paid back by bo”")
    office.click("Remove")
    expect balance_of(ann) == 0 and balance_of(bo) == 0
  })
}

test "a keeper who is demoted can remove only what they recorded as paid to themselves" {
  play(() => {
    ((kim, kim_id), (ann, ann_id), (bo, bo_id)) =
      (invited("kim", :keeper), invited("ann"), invited("bo"))
    kim.send(Server.repayments.add(kim_id, bo_id, 5))
    kim.send(Server.repayments.add(ann_id, bo_id, 7))
    to_ann = kim.send(Server.balances.statement(ann_id)).lines[0].removable_repayment else never
    signed_in("admin").send(Server.people.set_role(kim_id, :member))

    expect kim.send(Server.repayments.remove(to_ann)) fails e
      and e.message == "That repayment has been removed, or isn't yours to remove."
    kim.send(Server.repayments.remove(newest_line(kim).removable_repayment else never))
    expect [kim, ann, bo].map(balance_of) == [0, -7, 7]
  })
}
