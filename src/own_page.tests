// Calls that a browser sends for a page, with the cookie of whoever opened it.
import test_tabs
import server/scenarios { TestClient, start }
import ./account { signed_in }
import ./cups
import ./main { play }
import ./people { invited }
import ./purchases { Details }
import ./repayments

with scenarios

// Any page can have a browser send plain text, without the server's leave.
fn on_page(person: TestClient, origin: Str, host: Str) -> TestClient {
  person
    .with_header("host", host)
    .with_header("origin", origin)
    .with_header("content-type", "text/plain")
}

test "a page on another port can't record anything as a member, or use an admin's role"
    with test_tabs {
  play(() => {
    (admin, (ann, ann_id), (_, bo_id)) = (signed_in("admin"), invited("ann"), invited("bo"))
    start(["HOSTS=nas.lan", "STET_BEHIND_PROXY=none"])
    origin = each("http://nas.lan:5000", "http://nas.lan")
    (as_ann, as_admin) =
      (on_page(ann, origin, "nas.lan:8080"), on_page(admin, origin, "nas.lan:8080"))
    replies = [
      as_ann.post_call(Server.cups.add()),
      as_ann.post_call(Server.purchases.add(Details { description: "Beans", amount: 9 })),
      as_ann.post_call(Server.repayments.add(ann_id, bo_id, 100)),
      as_admin.post_call(Server.people.set_role(bo_id, :admin)),
    ]
    expect replies.map(reply => reply.status()) == [403, 403, 403, 403]
    expect admin.send(Server.people.list()).map(it => (it.role, it.open_cups, it.balance))
      == [(:admin, 0, 0), (:member, 0, 0), (:member, 0, 0)]

    ann.open_tab("/").click("I had a cup")
    expect ann.send(Server.cups.mine()).count == 1
  })
}
