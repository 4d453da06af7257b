// Calls that a browser sends for a page, with the cookie of whoever opened it.
import test_tabs
import server/scenarios { TestClient, start }
import ./account { signed_in }
import ./cups
import ./listed_purchases { Details }
import ./main { play }
import ./people { invited }
import ./repayments
import ./purchases

with scenarios

// Any page can have a browser send plain text, without the server's leave.
fn on_page(person: TestClient, origin: Str, host: Str) -> TestClient {
  person
    .with_header("host", host)
    .with_header("origin", origin)
    .with_header("content-type", "text/plain")
}

test "a page on another port can't record anything as a member, or use an admin's role"
    with test_tabs {
  play(() => {
    (admin, (ann, ann_id), (_, bo_id)) = (signed_in("admin"), invited("ann"), invited("bo"))
    start(["HOSTS=nas.lan", "STET_BEHIND_PROXY=none"])
    origin = each("http://nas.lan:5000", "http://nas.lan")
    (as_ann, as_admin) =
      (on_page(ann, origin, "nas.lan:8080"), on_page(admin, origin, "nas.lan:8080"))
    replies = [
      as_ann.post_call(Server.cups.add()),
      as_ann.post_call(Server.purchases.add(Details { description: "Beans", amount: 9 })),
      as_ann.post_call(Server.repayments.add(ann_id, bo_id, 100)),
      as_admin.post_call(Server.people.set_role(bo_id, :admin)),
    ]
    expect replies.map(reply => reply.status()) == [403, 403, 403, 403]
    expect admin.send(Server.people.list()).map(it => (it.role, it.open_cups, it.balance))
      == [(:admin, 0, 0), (:member, 0, 0), (:member, 0, 0)]

    ann.open_tab("/").click("I had a cup")
    expect ann.send(Server.cups.mine()).count == 1
  })
}

// ## Any page, and any way of serving the app

// A proxy may put its own address for the server in Host.
table Setup     | behind_proxy: Str | scheme: Str | port: Str | proxy_host: Str? {
  direct        | "none"            | "http"      | ":8080"   | none
  usual_port    | "none"            | "http"      | ""        | none
  plain_proxy   | "http"            | "http"      | ":8443"   | none
  tls           | "https"           | "https"     | ""        | none
  tls_odd_port  | "https"           | "https"     | ":8443"   | none
  tls_rewritten | "https"           | "https"     | ":8443"   | "127.0.0.1:8080"
  tls_portless  | "https"           | "https"     | ":8443"   | "nas.lan"
}

// A page that hides its address has the origin "null".
fn every_origin() -> List<Text> {
  var origins: List<Text> = ["null"]
  for scheme in ["http", "https"] {
    for name in ["nas.lan", "coffee.lan", "wiki.nas.lan", "nas.lan.example.com", "127.0.0.1"] {
      for port in ["", ":808", ":8080", ":8443"] { origins.push("{scheme}://{name}{port}") }
    }
  }

  origins
}

// Browsers only send Sec-Fetch-Site over TLS, and old ones never do.
fn Setup.sending(self, person: TestClient, name: Str, origin: Str, is_old: Bool) -> TestClient {
  host: Text = "{name}{@port}"
  sender = on_page(person, origin, @proxy_host else host)
  if @scheme == "http" or is_old { return sender }
  is_own = origin == "{@scheme}://{host}"
  sender.with_header("sec-fetch-site", if is_own { "same-origin" } else { "same-site" })
}

test "only the page at the very address that's called can change anything" {
  set_time_limit(2m)
  play(() => {
    (setup, is_old) = (Setup.all[each(0..Setup.all.size)], each(false, true))
    if is_old and setup.proxy_host is not none { return }  // Nothing says what was called.

    start(["HOSTS=nas.lan,coffee.lan", "STET_BEHIND_PROXY={setup.behind_proxy}"])
    admin = signed_in("admin")
    for name in ["nas.lan", "coffee.lan"] {
      for origin in every_origin() {
        sender = setup.sending(admin, name, origin, is_old)
        if origin == "{setup.scheme}://{name}{setup.port}" {
          sender.send(Server.cups.add())
          continue
        }

        // These take a member, a keeper, a session and nobody.
        replies = [
          sender.post_call(Server.cups.add()),
          sender.post_call(Server.people.invite("Mal", "mal@example.com", :admin)),
          sender.post("/_calls/sign_out", ""),
          sender.post_call(Server.account.sign_in("admin@example.com", "a-password")),
        ]
        expect (origin, replies.map(reply => reply.status())) == (origin, [403, 403, 403, 403])
      }
    }

    expect admin.send(Server.people.list()).map(it => it.open_cups) == [2]
  })
}

test "a link on another page still opens the app" {
  play(() => {
    reader =
      signed_in("admin").with_header("sec-fetch-site", each("cross-site", "same-site", "none"))
    expect reader.get("/").status() == 200
  })
}
