import server/scenarios { TestClient }
import ./main { play }
import ./people { keeper, member }
import ./purchases { buy }
import ./cups { drink }

with scenarios

pub fn books_seen_by(counter: TestClient) -> Books {
  copy counter.send(Server.counts.sheet()).books
}

pub fn count(counter: TestClient, closing: Value) {
  counter.send(Server.counts.save(Seen.of(books_seen_by(counter)), closing))
}

test "a cost is passed forward until a period has cups" {
  play(() => {
    kim = keeper("kim")
    buy(kim, 30)
    count(kim, 26)
    count(kim, 25)
    expect books_seen_by(kim) == Books { number: 3, opening: 25, bought: 0, carried_in: 5 }
    drink(kim)
    count(kim, 24)
    expect books_seen_by(kim) == Books { number: 4, opening: 24, bought: 0, carried_in: 0 }
  })
}

test "a count can't find more than the last count plus purchases" {
  play(() => {
    kim = keeper("kim")
    buy(kim, 30)
    expect count(kim, 30.01) fails e and e.message.contains("can't hold more")
    count(kim, 30)
  })
}

test "only a keeper can count" {
  play(() => {
    (ann, seen) = (member("ann"), Seen.of(books_seen_by(keeper("kim"))))
    expect ann.send(Server.counts.save(seen, 0)) fails e and e.message.contains("Only a keeper")
  })
}

test "a count is refused if a purchase or another count has come first" {
  play(() => {
    (kim, lee) = (keeper("kim"), keeper("lee"))
    saving = Server.counts.save(Seen.of(books_seen_by(kim)), 0)
    buy(lee, 12)
    expect kim.send(saving) fails e and e.message.contains("changed while you were counting")
    count(lee, 0)
    expect kim.send(saving) fails e and e.message.contains("Someone else has just counted")
  })
}
