import server/access_test { Customer }
import server/scenarios { anonymous }
import server/two_worlds
import ./account { joined, signed_in }
import ./main { play }
import ./people { invited, member }

// This fails if a user can see or change what's another's, or use what's only for keepers. It finds
// each export by itself. What the whole office is meant to share is listed here.
test "each route keeps users apart" with scenarios {
  set_time_limit(5m)
  access_test.run(play, set_up_users, [
    :shared("/_calls/account/join"),
    :shared("/_calls/reset/*"),
    :shared("/_calls/history/*"),
    :shared("/_calls/purchases/list"),
    :shared("/_calls/repayments/coworkers"),
    :shared_input("/_calls/repayments/add", "payer_id"),
    :shared("/_calls/shopping/*"),
    :shared_reply("/_calls/cups/mine"),  // It has the office's total.
  ])
}

// The test above lets a `:shared` route send anything. This one plays a scene twice, changing only
// a secret, and fails if any route then sends an outsider something different.
test "only keepers can tell what a member's email address is" with scenarios {
  set_time_limit(5m)
  two_worlds.run(play, worlds => {
    (admin, (bo, _)) = (signed_in("admin"), invited("bo"))
    _ = worlds.secretly_either(
      owner: admin,
      outsiders: [bo, anonymous()],
      () => admin.post_call(Server.people.invite("Ann", "ann@example.com", :member)),
      () => admin.post_call(Server.people.invite("Ann", "amy@example.com", :member)),
    )
  })
}

// List what a lower role may use after `except`, so that a route that's added later is refused too.
const only_for_admins = """
  /_calls/people/* except /_calls/people/list /_calls/people/invite /_calls/people/withdraw
  /_calls/people/set_disabled /_calls/people/let_in
  """

const only_for_members = """
  /_calls/* except /_calls/account/* /_calls/reset/* /_calls/session /_calls/sign_out
  """

// This is called for each of two users, on one server. If the test can't make an export work, it
// prints a line to add here, and a release waits for that.
fn set_up_users(name: Str) -> Customer {
  (user, signed_out, admin) = (member(name), joined("old-{name}"), signed_in("admin"))
  expect signed_out.post("/_calls/sign_out", "").status() == 204
  ((keeper, _), (leaver, leaver_id)) =
    (invited("keeper-{name}", :keeper), invited("left-{name}", :keeper))
  Customer {
    people: [user],
    staff: [copy admin, copy keeper],  // They may see every user's data.
    staff_only: ["/_calls/people/*", "/_calls/counts/*"],
    refused: [
      (signed_out, "/_calls/account/me"),
      (keeper, only_for_admins),
      (joined("new-{name}"), only_for_members),
    ],
    leavers: [(leaver, admin.new_call(Server.people.set_disabled(leaver_id, true)))],
  }
}
