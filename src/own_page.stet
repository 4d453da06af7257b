// Only the app's own page may make a change. The server library would trust a page on any port of a
// name in HOSTS, and a browser sends the cookie for each of those.
import error
import server/http { Order }

pub type OwnPageOnly { scheme: Literal }

pub fn OwnPageOnly.new() -> OwnPageOnly {
  has_tls = Env.get("STET_BEHIND_PROXY") is some(proxy) and proxy.starts_with("https")
  OwnPageOnly { scheme: if has_tls { "https" } else { "http" } }
}

pub OwnPageOnly is Order<Text> {
  fn answer(self, edit arrived: http.Arrived<Text>, steps: http.OrderSteps<Text>) -> http.Response {
    if arrived.request().may_write() and @is_from_another_page(arrived.request()) {
      fail error.forbidden(
        "That didn't come from this app's own page. If it did, its proxy has to pass on the Host header unchanged."
      )
    }

    http.UsualOrder {}.answer(edit arrived, steps)
  }
}

// No page can set these headers.
fn OwnPageOnly.is_from_another_page(self, request: http.Request) -> Bool {
  // A browser only sends this over TLS or to its own machine. It's right whatever a proxy does.
  if request.header("sec-fetch-site") is some(site) { return site != "same-origin" }

  origin = request.header("origin") else return false  // No page sent it.
  host = request.header("host") else return true
  origin != "{@scheme}://{host}"
}
