import calls { Edit }
import server/access_test { Customer }
import server/scenarios { TestClient, anonymous }
import server/two_worlds
import ./account { UserName, joined, signed_in }
import ./balances { newest_line }
import ./counts { count, counting, worth }
import ./cups { drink, newest_cup_id }
import ./main { play }
import ./people { id_of, invited, member }
import ./purchases { buy }
import ./repayments

// This fails if a user can see or change what's another's, or use what's only for keepers. It finds
// each export by itself. What the whole office is meant to share is listed here.
test "each route keeps users apart" with scenarios {
  set_time_limit(5m)
  access_test.run(play_after_a_count, set_up_users, [
    :shared("/_calls/account/join"),
    :shared("/_calls/reset/*"),
    :shared("/_calls/history/*"),
    :shared("/_calls/purchases/item_names"),
    :shared("/_calls/purchases/list"),
    :shared("/_calls/repayments/coworkers"),
    :shared_input("/_calls/repayments/add", "payer_id"),
    :shared("/_calls/shopping/*"),
    :shared_reply("/_calls/cups/mine"),  // It has the office's total.
  ])
}

// The test above lets a `:shared` route send anything. This one plays a scene twice, changing only
// a secret, and fails if any route then sends an outsider something different.
test "only keepers can tell the address of someone who hasn't accepted an invitation"
    with scenarios {
  set_time_limit(5m)
  two_worlds.run(play, worlds => {
    (admin, (bo, bo_id)) = (signed_in("admin"), invited("bo"))
    _ = worlds.secretly_either(
      owner: admin,
      outsiders: [bo, anonymous()],
      () => admin.post_call(Server.people.invite("Ann", "ann@example.com", :member)),
      () => admin.post_call(Server.people.invite("Ann", "amy@example.com", :member)),
    )
    try_hard_writes(bo, bo_id)
  })
}

// Ann's address is shown with her name in just one of the worlds, so this covers both.
test "a visitor, or someone who is waiting or disabled, can't tell what a member is called"
    with scenarios {
  set_time_limit(5m)
  two_worlds.run(play, worlds => {
    (admin, ann, (leaver, leaver_id)) = (signed_in("admin"), member("ann"), invited("left"))
    (demoted, demoted_id) = invited("bo")
    buy(ann, 10)
    drink(ann)
    for (payee, id) in [(copy leaver, copy leaver_id), (copy demoted, copy demoted_id)] {
      payee.send(Server.repayments.add(id, id_of(admin, "ann"), 1))
    }

    count(admin, 0)
    admin.send(Server.people.set_disabled(leaver_id, true))
    admin.send(Server.people.set_role(demoted_id, :waiting))
    _ = worlds.secretly_either(
      owner: admin,
      outsiders: [anonymous(), joined("new"), demoted, leaver],
      () => ann.post_call(Server.account.rename(Edit<UserName>.of("ann", "Amy"))),
      () => ann.post_call(Server.account.rename(Edit<UserName>.of("ann", "Admin"))),
    )
  })
}

test "a member can't tell which of two coworkers drank more" with scenarios {
  set_time_limit(5m)
  two_worlds.run(play, worlds => {
    (admin, ann, cy, (bo, bo_id)) = (signed_in("admin"), member("ann"), member("cy"), invited("bo"))
    buy(admin, 9_000)

    // The next shopper's name is meant to be public, so that's Di in both worlds.
    drink(member("di"), 9)
    _ = worlds.secretly_either(
      owner: admin,
      outsiders: [copy bo, anonymous()],
      () => ann.post_call(Server.cups.add()),
      () => cy.post_call(Server.cups.add()),
    )
    count(admin, 20)
    try_hard_writes(bo, bo_id)
  })
}

test "a member can't tell whose cups are waiting to be charged" with scenarios {
  set_time_limit(5m)
  two_worlds.run(play, worlds => {
    (admin, ann, cy, (bo, bo_id)) = (signed_in("admin"), member("ann"), member("cy"), invited("bo"))

    // They're tied for the next shop, and both can be asked once they've had a cup.
    drink(ann)
    drink(cy)
    _ = worlds.secretly_either(
      owner: admin,
      outsiders: [copy bo, anonymous()],
      () => ann.post_call(Server.cups.add()),
      () => cy.post_call(Server.cups.add()),
    )
    try_hard_writes(bo, bo_id)
  })
}

test "a member can't tell how much one coworker has paid another" with scenarios {
  set_time_limit(5m)
  two_worlds.run(play, worlds => {
    ((ann, ann_id), (_, cy_id), (bo, bo_id)) = (invited("ann"), invited("cy"), invited("bo"))
    _ = worlds.secretly_either(
      owner: ann,
      outsiders: [copy bo, anonymous()],
      () => ann.post_call(Server.repayments.add(ann_id, cy_id, 5)),
      () => ann.post_call(Server.repayments.add(ann_id, cy_id, 6)),
    )
    try_hard_writes(bo, bo_id)
  })
}

// Has an outsider send the writes whose arguments two_worlds can't guess.
fn try_hard_writes(outsider: TestClient, outsider_id: Str) {
  admin = signed_in("admin")
  outsider.send(Server.repayments.add(outsider_id, id_of(admin, "admin"), 1))
  _ = outsider.post_call(counting(admin, worth(0)))
}

// A purchase can only be moved once there's a period before.
fn play_after_a_count(scene: fn()) {
  play(() => {
    count(signed_in("admin"), 0)
    scene()
  })
}

// List what a lower role may use after `except`, so that a route that's added later is refused too.
const only_for_admins = """
  /_calls/people/* except /_calls/people/list /_calls/people/invite /_calls/people/withdraw
  /_calls/people/set_disabled /_calls/people/let_in /_calls/people/turn_away
  /_calls/people/waiting_count
  """

const only_for_members = """
  /_calls/* except /_calls/account/* /_calls/reset/* /_calls/session /_calls/sign_out
  """

// This is called for each of two users, on one server. If the test can't make an export work, it
// prints a line to add here, and a release waits for that.
fn set_up_users(name: Str) -> Customer {
  ((invitee, user_id), signed_out, admin) =
    (invited(name), joined("old-{name}"), signed_in("admin"))
  changing_password = Server.account.change_password("a-password", "a-password")
  user = invitee.with_login(invitee.post_call(changing_password))
  expect signed_out.post("/_calls/sign_out", "").status() == 204
  ((keeper, _), (leaver, leaver_id)) =
    (invited("keeper-{name}", :keeper), invited("left-{name}", :keeper))
  use_the_fund(user, user_id, leaver_id)
  Customer {
    people: [user],
    staff: [copy admin, copy keeper],  // They may see every user's data.
    staff_only: ["/_calls/people/*", "/_calls/counts/*", "/_calls/purchases/move"],
    refused: [
      (signed_out, "/_calls/account/me"),
      (keeper, only_for_admins),
      (joined("new-{name}"), only_for_members),
    ],
    leavers: [(leaver, admin.new_call(Server.people.set_disabled(leaver_id, true)))],
  }
}

// Sends the calls that need a real id, and leaves a cup and a repayment for others to try to reach.
fn use_the_fund(user: TestClient, user_id: Str, payer_id: Str) {
  drink(user, 3)
  user.send(Server.cups.take_back(newest_cup_id(user)))
  for _ in 0..3 { user.send(Server.repayments.add(user_id, payer_id, 2)) }
  user.send(Server.repayments.remove(newest_line(user).removable_repayment else never))
  _ = user.send(Server.balances.statement(user_id))
}
