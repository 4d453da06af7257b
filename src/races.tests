// What happens when people act at once, or when the network or the server fails under them.
import calls { Seen }
import tasks
import test_tabs { css }
import server/scenarios { TestClient, kill, start, wait }
import ./balances
import ./counts { books_seen_by, count }
import ./cups { drink, newest_cup_id }
import ./history
import ./main { play }
import ./office { after_three_counts }
import ./people { keeper, member }
import ./purchases { buy }

with scenarios

// How many of a member's cups the first period charged for, and how many are still open.
fn cups_of(drinker: TestClient) -> (Int, Int) {
  charged = drinker.send(Server.history.report(1)).shares.sum(share => share.cups)
  (charged, drinker.send(Server.cups.mine()).count)
}

test "cups that race a count each land in exactly one period" {
  play(() => {
    kim = keeper("kim")
    drinkers = ["ann", "bo", "cy"].map(name => member(name))
    buy(kim, 10)
    drink(kim)
    saving = Server.counts.save(Seen.of(books_seen_by(kim)), 3)
    simulate(only: [], () => {
      _ = tasks.map_index(4, i => if i == 3 { kim.send(saving) } else { drink(drinkers[i], 3) })
    })

    for drinker in drinkers {
      (charged, open) = cups_of(drinker)
      expect charged + open == 3
    }

    expect kim.send(Server.history.report(1)).shares.sum(share => share.charge) == 7
  })
}

test "a cup that's taken back during a count is either charged or gone" {
  play(() => {
    (kim, ann) = (keeper("kim"), member("ann"))
    drink(ann)
    racing = [
      ann.new_call(Server.cups.take_back(newest_cup_id(ann))),
      kim.new_call(Server.counts.save(Seen.of(books_seen_by(kim)), 0)),
    ]
    replies = simulate(only: [], () => tasks.map_index(2, i => racing[i].send()))
    expect cups_of(ann) == if replies[0].status() == 200 { (0, 0) } else { (1, 0) }
  })
}

test "two keepers who save at once close one period" {
  play(() => {
    keepers = [keeper("kim"), keeper("lee")]
    saving = Server.counts.save(Seen.of(books_seen_by(keepers[0])), 0)
    replies = simulate(only: [], () => tasks.map_index(2, i => keepers[i].post_call(saving)))
    expect replies.count(reply => reply.status() == 200) == 1
    expect books_seen_by(keepers[0]).number == 2
  })
}

test "a tap that's still on its way during a count is recorded once" with test_tabs {
  play(() => {
    (kim, ann) = (keeper("kim"), member("ann"))
    tab = ann.open_tab("/")
    arrives_first = each(true, false)
    tab.set_network(
      if arrives_first { each(:lost_reply(1), :repeat(5s)) } else { :late_request(5s) },
      only: "/_calls/cups/add",
    )
    tab.click("I had a cup")
    count(kim, 0)
    wait(45s)
    expect cups_of(ann) == if arrives_first { (1, 0) } else { (0, 1) }
  })
}

test "a tap that's sent again after a count and a restart isn't a second cup" {
  play(() => {
    (kim, ann) = (keeper("kim"), member("ann"))
    same_tap = ann.with_header("idempotency-key", "first-cup")
    drink(same_tap)
    count(kim, 0)
    kill()
    start([])
    drink(same_tap)
    expect cups_of(ann) == (1, 0)
  })
}

test "a count is saved once and whole, even if the server crashes or its disk fails" {
  set_time_limit(2m)
  play(() => {
    (kim, ann) = (keeper("kim"), member("ann"))
    buy(kim, 10)
    drink(ann)
    saving = Server.counts.save(Seen.of(books_seen_by(kim)), 3)
    same_press = kim.with_header("idempotency-key", "first-count")
    _ = simulate(() => same_press.post_call(saving))
    same_press.send(saving)
    expect books_seen_by(kim).number == 2 and ann.send(Server.balances.mine()).balance == -7
  })
}

test "a purchase is credited once, whatever the network does" with test_tabs {
  play(() => {
    tab = after_three_counts().bo.open_tab("/")
    tab.click("Record a purchase")
    tab.type("What it is", "Filters")
    tab.type("Amount paid", "3")
    tab.set_network(
      each(:lost_request(1), :lost_reply(1), :repeat(5s)),
      only: "/_calls/purchases/add",
    )
    tab.click("Save purchase")
    wait(45s)
    expect tab.texts(css(".balance")) == ["−$5.32"]
  })
}

test "a tap that can't be saved says so, and adds no mark" with test_tabs {
  play(() => {
    tab = member("ann").open_tab("/")
    tab.set_network(:offline)
    tab.click("I had a cup")
    wait(1m)
    expect tab.is_visible("0 cups") and tab.has_text(css("body"), "The server can't be reached")
  })
}
